# Notes

## Open questions
None.

## Rules that must always hold
1. Every byte of my page is in exactly one span.
2. Resuming from a checkpoint gives me the same spans, with the same styles, as starting from the top.
3. A closing marker inside a string ends the embedded language only when that language's description says it does.
4. The colors and the styles don't depend on where I cut the page into chunks.
5. A comment or a block ends at its own closing marker, and not at an inner comment's or one with another author's marker.
6. No page, however odd, crashes or hangs my server, or makes the checkpoints large. Nor does an edit crash it, whatever its range, and a refused one changes nothing.
7. Text that a delimiter only looks at keeps its own colors.
8. A description that I wrote before, or that uses none of the later settings, such as styles or a byte order mark, gives the spans and checkpoints that it did before those, as fast.
9. Styles never change any byte's label or language, whatever an author leaves unclosed.
10. Where my page's language allows a byte order mark, putting one in front of a page that doesn't begin with one changes no label, language or style of that page's bytes.

## Other rules
- A byte that's part of no UTF-8 character counts as a character by itself.
- The delimiter that starts first wins. At one position, a closer comes before an escape and an escape before an opener. The innermost closer wins, unless it's a string's that has `closes_last`. The longest opener wins.
- Delimiters are found even inside a word, unless they have a `word_edge`.
- A string or a comment starts right after its opener, even a heredoc.
- An escape hides its string's closer, but not that of a language which ends inside strings.
- For an embed that ends with its line, the line break is a closing marker, so a string can hold it open.
- An embed's delimiters are labeled with the language around it.
- Whatever is still open at the end of the page just runs to the end.
- Languages' names ignore ASCII case. An author's marker has to be repeated exactly, even in a language that ignores case.
- A number is a word that begins with a digit, with at most one fraction. A sign isn't part of it, even in an exponent.
- `nests` has no effect on a comment that has no closer. It counts only that rule's own opener, so a `/*` doesn't nest in a `/**` that's described separately.
- For an embed that has `brackets`, a closing one with no pair is ordinary code. If the embed ends with its line, an open bracket holds it open.
- A style's delimiter is matched against the whole line, and then counts only if all that it takes is code. So a run that goes on into a comment isn't cut short, and a shorter delimiter can win in its place.
- The break that ends a one-line comment, string or embed is code of the language around that. So it ends that language's styles that reach to the line's end.
- `max_styles` counts each opening, in all the embeds together, even of a style that's already on.
- An opener beyond `max_styles` still wins over a shorter delimiter, or one that's listed later. It gets no style of its own, and the closer that was meant for it ends an earlier opening of its rule.
- Where a page's language allows a byte order mark, its first line's checkpoint is unlike any other line's, even if the page has no mark. Only a mark that's pushed right after that checkpoint is the page's.
- In the Rust caller, a fence closes only at exactly as many backticks as opened it, unlike Markdown's. Blanks may follow them.
- In the Rust caller, a line with another backtick after its opening run isn't a fence, unless that's over `max_run` bytes past the run and the language's name.
- A checkpoint has a checksum and no signature. One that's forged to fit the grammar is accepted, and can only give wrong colors.
