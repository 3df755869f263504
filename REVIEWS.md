# Reviews

## 2027-01-09, of 745c37f

Four bugs, none of which loses data or panics. The first three are seen in the Rust caller's preview. ⏎ is a line break. Pages use the caller's descriptions and the default limits, and start in wiki, unless it says otherwise.

### Bugs, worst first

1. **A name that only begins with `script` or `lua` opens a block, which takes the rest of the page.**
   - Input: `Save it as mods/<script-name>.js⏎== Usage ==⏎{{Stub}}`
   - Right: the first line is wiki text, the second a heading and the third a template. `<script-name>` is an ordinary placeholder on a modding wiki, and isn't a `script` tag. `<script_name>` gives that answer.
   - Seen: `<script-name>` is a delimiter, and all after it is JavaScript. `Needs <lua-version> or later` and `Mail <lua@example.org>` turn the rest of the page to Lua.

2. **`<syntaxhighlight` takes the `lang=` of a later tag, and the rest of the page turns plain.**
   - Input: `Use the <syntaxhighlight tag, or <span lang="fr">oui</span>⏎== After ==`
   - Right: all is wiki, and the second line is a heading. README.md says that if the line has a `<` after the name, "the tag is ordinary text". It is with `id=` in place of `lang=`, and with `<lua` in place of `<syntaxhighlight`.
   - Seen: `<syntaxhighlight tag, or <span lang="fr">` is one delimiter, and all after it is plain.

3. **An attribute whose name ends in `lang` chooses the sample's language.**
   - Input: `<syntaxhighlight xml:lang="en" lang="lua">s = "</syntaxhighlight>"</syntaxhighlight>`
   - Right: the sample is Lua, as its `lang` says, so the string hides the first closing tag.
   - Seen: the sample is plain, and ends inside the string. With `data-lang="js"` in front, it's JavaScript.

4. **A marker longer than `max_run` puts the page over the limit, if its opener begins with the marker.**
   - Input: a language with one string, which opens with a `Marker` of one or more backticks, and closes with `SameMarker` or its line. The page is `a `, 300 backticks, and ` b⏎after`.
   - Right: all is text. README.md says that such a marker isn't "taken for a delimiter at all", and gets no `OverLimit` label. NOTES.md says that it's ordinary text.
   - Seen: 44 backticks are text, and all from the 45th on is `OverLimit`. With 257, it starts at the second. None of the caller's openers begins with its marker.

### For the owner to decide

Each of these was seen, and all but the last two miscolor the rest of the page. They follow from the rules or the descriptions as they stand.

Not written down anywhere:
- A settings string with an unmatched `{{`, as in `tip = "type {{ to open"`, doesn't end at its quote or its line. It then hides its sample's closing fence or tag. Should a one-line string end with its line, even with a template open in it?
- `<nowiki >` and `<pre>` are ordinary text, so an unmatched `{{` inside one opens a template. So does the one in `<math>\frac{{a}+1}{b}</math>`.
- A closing fence isn't seen if it's indented, or if the `}}` of a template around it follows on its line.
- JavaScript has no regular expressions, so a backtick in one opens a string. The closing fence is then missed.

Already in README.md or NOTES.md:
- The guesses miss `{{#if:x|{{{!}}}}`, and prose that ends a line with `<script`.
- A tag with over 256 bytes of attributes, such as a long `src`, is text with no warning, and an unmatched `{{` in its sample opens a template. A Lua string with 257 `=` isn't a string, so a `</lua>` in it ends Lua.
- An unclosed `<!--` in a template hides the fence around it. An unclosed quote in `<lua>x = 'a</lua>` hides the closing tag.
- A line of 129 to 256 backticks puts the page over the limit.
- Nothing limits a line's length, even in the streaming preview. One line of `a=` repeated took 140 MB at 2 MiB, and 1.1 GB at 16 MiB.
- NOTES.md says that limits "can be raised to any size", but `Grammar::new` refuses any over 2^56, such as `usize::MAX`. Its error says so.

### What was tried, and held

- Byte order marks before a heading, a fence, a table and a broken tag, with CR LF, doubled, alone, and on a second line. Random pages kept every label, language and style behind a mark.
- 300,000 random edits of a `Page`, with marks and lone CRs, at the default limits and at tiny ones. Each matched coloring from the top in chunks of 1 to 9 bytes.
- 100,000 pages built from a known answer, with all six languages nested up to five deep, and false closers in strings and comments.
- 400,000 forged checkpoints with good checksums, of which 36,380 were accepted and resumed. None panicked or took memory. Fourteen grammars that differ in one piece had fourteen different checkpoints.
- Limits of 0, 1 and up to 2^53. Highlighters that outlive their grammar and move between threads, with no growth in memory.
- A line of 4 MiB pushed a byte at a time took 0.5 s. Nine hostile pages of 2 MiB took at most 2.7 s.
- The preview gave back its input's text for an empty page, the sample twice over, README.md and its own output.
