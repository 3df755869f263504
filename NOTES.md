# Notes

## Open questions
- **How small is a "small" saved state?** SPEC.md gives no size, and a page's author decides how deep a page nests and how long its markers are. So the caller sets `Limits`, which have defaults and can be raised to any size.
- **Whose description counts when a closing marker would end several languages at once,** as a fence does around HTML with an unclosed script? Inside a string, every language around that string which would end has to allow it.
- **What about a closing marker inside a comment?** SPEC.md only speaks of strings. A description says that too, and the default is that the language ends.

## Rules that must always hold
1. Every byte of my page is in exactly one span.
2. Resuming from a checkpoint gives me the same spans as starting from the top.
3. A closing marker inside a string ends the embedded language only when that language's description says it does.
4. The colors don't depend on where I cut the page into chunks.
5. A comment or a block ends at its own closing marker, and not at an inner comment's or one with another author's marker.
6. No page, however odd, crashes or hangs my server, or makes the checkpoints large.
