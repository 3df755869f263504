# Reviews

## 2027-01-09, of 745c37f

Four bugs, none of which loses data or panics. The first three are seen in the Rust caller's preview. ⏎ is a line break. Pages use the caller's descriptions and the default limits, and start in wiki, unless it says otherwise.

### Bugs, worst first

1. **A name that only begins with `script` or `lua` opens a block, which takes the rest of the page.**
   - Input: `Save it as mods/<script-name>.js⏎== Usage ==⏎{{Stub}}`
   - Right: the first line is wiki text, the second a heading and the third a template. `<script-name>` is an ordinary placeholder on a modding wiki, and isn't a `script` tag. `<script_name>` gives that answer.
   - Seen: `<script-name>` is a delimiter, and all after it is JavaScript. `Needs <lua-version> or later` and `Mail <lua@example.org>` turn the rest of the page to Lua.

2. **`<syntaxhighlight` takes the `lang=` of a later tag, and the rest of the page turns plain.**
   - Input: `Use the <syntaxhighlight tag, or <span lang="fr">oui</span>⏎== After ==`
   - Right: all is wiki, and the second line is a heading. README.md says that if the line has a `<` after the name, "the tag is ordinary text". It is with `id=` in place of `lang=`, and with `<lua` in place of `<syntaxhighlight`.
   - Seen: `<syntaxhighlight tag, or <span lang="fr">` is one delimiter, and all after it is plain.

3. **An attribute whose name ends in `lang` chooses the sample's language.**
   - Input: `<syntaxhighlight xml:lang="en" lang="lua">s = "</syntaxhighlight>"</syntaxhighlight>`
   - Right: the sample is Lua, as its `lang` says, so the string hides the first closing tag.
   - Seen: the sample is plain, and ends inside the string. With `data-lang="js"` in front, it's JavaScript.

4. **A marker longer than `max_run` puts the page over the limit, if its opener begins with the marker.**
   - Input: a language with one string, which opens with a `Marker` of one or more backticks, and closes with `SameMarker` or its line. The page is `a `, 300 backticks, and ` b⏎after`.
   - Right: all is text. README.md says that such a marker isn't "taken for a delimiter at all", and gets no `OverLimit` label. NOTES.md says that it's ordinary text.
   - Seen: 44 backticks are text, and all from the 45th on is `OverLimit`. With 257, it starts at the second. None of the caller's openers begins with its marker.

### For the owner to decide

Each of these was seen, and all but the last two miscolor the rest of the page. They follow from the rules or the descriptions as they stand.

Not written down anywhere:
- A settings string with an unmatched `{{`, as in `tip = "type {{ to open"`, doesn't end at its quote or its line. It then hides its sample's closing fence or tag. Should a one-line string end with its line, even with a template open in it?
- `<nowiki >` and `<pre>` are ordinary text, so an unmatched `{{` inside one opens a template. So does the one in `<math>\frac{{a}+1}{b}</math>`.
- A closing fence isn't seen if it's indented, or if the `}}` of a template around it follows on its line.
- JavaScript has no regular expressions, so a backtick in one opens a string. The closing fence is then missed.

Already in README.md or NOTES.md:
- The guesses miss `{{#if:x|{{{!}}}}`, and prose that ends a line with `<script`.
- A tag with over 256 bytes of attributes, such as a long `src`, is text with no warning, and an unmatched `{{` in its sample opens a template. A Lua string with 257 `=` isn't a string, so a `</lua>` in it ends Lua.
- An unclosed `<!--` in a template hides the fence around it. An unclosed quote in `<lua>x = 'a</lua>` hides the closing tag.
- A line of 129 to 256 backticks puts the page over the limit.
- Nothing limits a line's length, even in the streaming preview. One line of `a=` repeated took 140 MB at 2 MiB, and 1.1 GB at 16 MiB.
- NOTES.md says that limits "can be raised to any size", but `Grammar::new` refuses any over 2^56, such as `usize::MAX`. Its error says so.

### What was tried, and held

- Byte order marks before a heading, a fence, a table and a broken tag, with CR LF, doubled, alone, and on a second line. Random pages kept every label, language and style behind a mark.
- 300,000 random edits of a `Page`, with marks and lone CRs, at the default limits and at tiny ones. Each matched coloring from the top in chunks of 1 to 9 bytes.
- 100,000 pages built from a known answer, with all six languages nested up to five deep, and false closers in strings and comments.
- 400,000 forged checkpoints with good checksums, of which 36,380 were accepted and resumed. None panicked or took memory. Fourteen grammars that differ in one piece had fourteen different checkpoints.
- Limits of 0, 1 and up to 2^53. Highlighters that outlive their grammar and move between threads, with no growth in memory.
- A line of 4 MiB pushed a byte at a time took 0.5 s. Nine hostile pages of 2 MiB took at most 2.7 s.
- The preview gave back its input's text for an empty page, the sample twice over, README.md and its own output.

## 2027-01-09, a second review, of 6e8c06a

The code is as it was for the review above, so that one's four bugs stand. This one found two more, both in the Rust caller, and none in the library. Neither loses data or panics. Pages are written as above.

### Bugs, worst first

1. **Valid JavaScript with one template literal inside another loses its closing fence, and takes the rest of the page.**
   - Input:

         ```js
         const html = `
           ${names.map(n => `<li>${n}'s blade</li>`).join("")}
         `;
         ```
         == After ==

   - Right: the sample is valid and every string in it is closed, so the fence ends it and the last line is a wiki heading. It is without the `'s`.
   - Seen: `<li>` is code, and `'s` opens a string. The backtick that should end the outer literal opens one. The closing fence is labeled as a string, and all after it is JavaScript. An address in the inner literal, as in `https://wiki/${n}`, does the same.

2. **A blank beside the `=` of `lang=` loses the sample's language.**
   - Input: `<syntaxhighlight lang = "lua">s = "</syntaxhighlight> {{"</syntaxhighlight>⏎== After ==`
   - Right: the sample is Lua, since a tag's attribute may have blanks around its `=`. So the string hides the first closing tag, and the second line is a heading. `lang="lua"` gives that answer.
   - Seen: the sample is plain and ends inside the string, and the rest of the page is a template. With `lang ="lua"` and `lang= "lua"` it's plain too.

### For the owner to decide

Each of these was seen, and follows from the rules or the descriptions as they stand.

These miscolor the rest of the page:
- In settings, `mask = 1<<FROST` opens a heredoc, which hides the closing fence. So does a real heredoc whose `END` has a blank after it. One that ends `END</syntaxhighlight>` hides that tag.
- A heredoc's name is only letters. After `<<END_TEXT` the text is read as settings, so a fence in it ends the sample.
- JavaScript ends inside strings, but a fence doesn't end a sample that's cut short inside a template literal. The string takes the fence's first backtick. README.md gives the exception, as "unless the string's closer is at the same place".
- Lua's `\z` doesn't carry a string on to the next line. In `<lua>s = "a\z⏎  b"</lua>`, the last quote opens a string that hides the tag.
- NOTES.md says that a tag ends at a `>` in quotes. In `<syntaxhighlight lang="lua" title="a > b">return</syntaxhighlight>`, the attribute's last quote then hides the closing tag.
- An indented `|}` doesn't end its table, so the rest of the page has that style.

These stay inside their sample:
- In settings, `at = init.lua:12` and `[lua:hooks]` open a Lua hook. `files = mods/*.lua` makes the rest of the sample a comment.
- What follows a fence's language on its line is read as the sample's code, so `mods/*.ini` there makes a whole settings sample a comment.
- A fence with a blank before its language is plain, and so is `lang="javascript"`. But a name is cut at its first non-letter, so `wiki-log` is wiki and `lang="ini-x"` is settings.
- In a settings string, the parameter `{{{1}}}` is a template that holds `{1`, and its last brace is string.

These are for whoever writes the server:
- `Page::edit` panics if its range is backward, past the end or inside a character, though it returns a `Result`. A range from a browser could be any of those.
- README.md doesn't say that raising `max_marker_bytes` costs time too. At 10,240, a page of 40 long fences and 2 MiB of blank lines took 23 s. With `max_depth` out of reach, 20,000 lines of `{{a`, which are 80 KB, took 5 s, and twice the lines take four times as long.

### What was tried, and held

- 60,000 random grammars, with every piece, styles, odd characters and tiny limits, passed in from Rust. On 1.2 million pages, each byte's label, language and styles matched a model written for this review. Each page resumed alike in a grammar that was made again.
- One more random rule in each of those grammars. The 45,127 bad ones were refused, naming their language, and the good ones outdated the checkpoints.
- The libraries from before looking ahead, before styles and before byte order marks, each against today's with the descriptions of its time. Spans and checkpoints were the same on 200,000 pages. Times were within 11%.
- 6,804 hostile pages at the default limits. The slowest, at 2 MiB, took 4.6 s.
- A million keywords, 10,000 languages, a line of over 4 GiB, and 200,000 highlighters at once.
- 500 threads at once on one grammar. Memory didn't grow over 30,000 short threads, 15,000 grammars or 600 MB through one highlighter. Too small a stack or a limit on memory gives an error, and no crash.
- The preview gave back its input's text for the sample with CR LF, cut short at every byte, and for UTF-16, NUL and HTML. README.md's two programs run.
