# nestlight

nestlight colors wiki pages in which markup, templates, scripts and settings are embedded inside one another. It's a library, written in Stet, for a preview server in Rust to call.

You describe each language, and push a page's bytes as they arrive. For each line you get labeled spans, and a checkpoint of a few bytes. After an edit you resume from that checkpoint, so you don't have to color the whole page again. You keep the page, the colors and the rendering.

## Coloring a page

Build the crate with this command, and add `stet_nestlight = { path = "dist/rust" }` to your dependencies.

```sh
stet release --lib rust nestlight.stet -o dist/rust
```

This program describes two small languages, colors a page, and then resumes after an edit.

```rust
use stet_nestlight::{EmbedRule, Grammar, Highlighter, Label, Language, Limits, Piece, StringRule};

fn main() -> Result<(), Box<dyn std::error::Error>> {
    let text = |text: &str| vec![Piece::Text(text.into())];

    let mut wiki = Language::with_defaults("wiki".into());
    let tag = EmbedRule::with_defaults(text("<lua>"), "lua".into());
    wiki.embeds.push(EmbedRule { close: text("</lua>"), closes_inner: true, ..tag });

    let mut lua = Language::with_defaults("lua".into());
    lua.keywords.push("return".into());
    lua.strings.push(StringRule { close: text("'"), ..StringRule::with_defaults(text("'")) });

    let grammar = Grammar::new(&[wiki, lua], &Limits::with_defaults())?;
    let mut highlighter = Highlighter::new(&grammar, "wiki")?;
    let mut lines = highlighter.push(b"<lua>\nreturn '</l")?;
    lines.extend(highlighter.push(b"ua>'\n</lua>")?);
    lines.push(highlighter.finish()?);

    // The string hides the first closing tag, since Lua doesn't say `ends_inside_strings`.
    let string = lines[1].spans[2];
    assert_eq!((string.start, string.end, string.label), (7, 15, Label::String));

    // After an edit to the second line, start again from there.
    let mut resumed = Highlighter::resume(&grammar, &lines[1].checkpoint)?;
    let edited = resumed.push(b"return 'edited'\n")?;
    assert_eq!(edited[0].spans[0].label, Label::Keyword);

    // The next line starts as it did before, so the rest of the page keeps its colors.
    assert_eq!(resumed.checkpoint()?, lines[2].checkpoint);
    Ok(())
}
```

A `Grammar` holds your descriptions. Make it once, and share it among pages and threads. A `Highlighter` colors one page. A chunk can end anywhere, and `push` returns the lines that it completes, while `finish` returns the last one. A line ends with LF or CR LF, and a lone CR is ordinary text.

Each span has a label, a language and any styles. It counts bytes from the start of its line, and its language is a position in your list of descriptions.

### Resuming after an edit

1. Call `Highlighter::resume` with the checkpoint of the first line that changed.
2. Push the new text from the start of that line, a line at a time.
3. Once you're past the edit, compare `checkpoint()` with the one that you kept for the next line. If they're equal, stop, since the rest of the page keeps its colors.

You can store a checkpoint's bytes, and use them with any grammar that's made from the same descriptions and limits. If those have changed or the bytes are damaged, `resume` returns the error `BadCheckpoint`, and you start again from the top.

## Describing a language

A `Language` has keywords, punctuation, comments, strings, embeds and styles. An embed is a part of the page that's in another language, such as a script between two tags. src/description.stet explains each field, and so does `cargo doc`.

Comments, strings and embeds each have an opener, and usually a closer. Both are delimiters, which you write as lists of pieces. A marker is a piece whose text the page's author chooses, and has to repeat in the closer.

| For | `open` | `close` |
|-|-|-|
| A comment to the end of the line | Text `--` | none |
| Lua's `[==[ … ]==]` | Text `[`, Marker of `=`, Text `[` | Text `]`, SameMarker, Text `]` |
| A heredoc | Text `<<`, Marker of letters | LineStart, SameMarker, LineEnd |
| A fence, as in `~~~~lua` | LineStart, Marker of 3 or more `~`, LanguageName of letters | LineStart, SameMarker, LineEnd |
| A tag with attributes | Text `<script`, BeforeOrEnd a blank or `>`, Through `>` | Text `</script>` |
| A tag that names its language, as in `<code lang = lua>` | Text `<code`, Attribute `lang` short of `>`, Run of blanks, LanguageName of letters, Through `>` | Text `</code>` |
| A tag that doesn't close itself | Text `<b`, BeforeOrEnd a blank or `>`, NotThrough `/>` short of `>`, Through `>` | Text `</b>` |
| Math, if it ends on its line | Text `$`, LookAhead, Through `$` | Text `$` |

A delimiter is within one line, and so is all that it looks at. So a closing tag can't be broken across lines.

BeforeOrEnd, NotBefore, NotThrough and the pieces after a LookAhead only look at text. That text keeps its own colors, and doesn't count toward the longest opener. UpTo is a run of anything but its characters, so LookAhead, UpTo `>`, LineEnd says that the rest of the line has no `>`.

A closer can take a part of a longer marker, as with `END` in `BACKEND`. For only the exact marker to close, put the line's edge, or text that can't be part of a marker, on both sides of SameMarker.

A language's closer doesn't end it inside a string, unless you set `ends_inside_strings`. It does inside a comment, unless you turn off `ends_inside_comments`. With `closes_inner`, one closer can end several languages at once, as a fence does around HTML with an unclosed script. Inside a string or a comment, each language that would end has to allow it.

### Code inside a string

A string can have embeds of its own, as JavaScript's template literal has `${…}`. Give such an embed `brackets`, and those pair up in its code, where they keep their labels and count toward no limit. Its closer then counts only in that code, and outside every pair. The closer of a tag or a fence around it works as usual.

Where a string's closer is at the same place as its language's, as a backtick is at a closing fence, the string's wins. Set the string's `closes_last` for the language's to win, if that has `ends_inside_strings`.

### A byte order mark

Some editors save a file with the bytes EF BB BF at its start. Set `allows_byte_order_mark` if a page in that language may begin with them. It's off by default, and only the page's own language decides.

The mark is then text with no style, and joins its neighbor as any text does. Offsets and the line's size count its three bytes. The first line is read as though it started just after the mark, so no delimiter takes it or sees it. A second mark, one anywhere else in the page and a part of one are letters, like any other bytes outside ASCII.

Changing the setting outdates the stored checkpoints of pages in that language, and of no others.

### Styles

A style, such as bold or a link, is laid over the colors and never changes them. You name it, and give it an opener and a reach:

| `Reach` | The style covers | `close` |
|-|-|-|
| `Opener` | The opener alone | None |
| `Line` | Through its closer, or up to the line's end | Optional |
| `AnyLine` | Through its closer, on any line | Needed |

```rust
use stet_nestlight::{Grammar, Highlighter, Language, Limits, Piece, Reach, StyleRule};

fn main() -> Result<(), Box<dyn std::error::Error>> {
    let text = |text: &str| vec![Piece::Text(text.into())];

    let mut wiki = Language::with_defaults("wiki".into());
    wiki.styles = vec![
        StyleRule { name: "bold".into(), open: text("**"), close: text("**"), reach: Reach::Line },
        StyleRule { name: "link".into(), open: text("[["), close: text("]]"), reach: Reach::Line },
    ];

    let grammar = Grammar::new(&[wiki], &Limits::with_defaults())?;
    let lines = Highlighter::new(&grammar, "wiki")?.push(b"**a [[b]]** c\n")?;

    // Bit `i` of a span's `styles` stands for the name at position `i`.
    let names = grammar.style_names()?;
    let span = lines[0].spans[1];
    let bits = (0..names.len()).filter(|bit| span.styles & (1 << bit) != 0);
    assert_eq!((span.start, span.end), (4, 9));
    assert_eq!(bits.map(|bit| &names[bit]).collect::<Vec<_>>(), ["bold", "link"]);
    Ok(())
}
```

Rules with exactly the same name share a style, even across languages. A name can't be empty. The delimiters take any piece but Marker, SameMarker and LanguageName, and follow their language on case.

1. A style's delimiter counts only where every byte that it takes is its own language's code: text, keyword, number or punctuation. It may look ahead at anything.
2. The delimiter that starts first wins, and then the longest. A tie goes to a closer, latest opened first, and then to the first opener listed. Matching goes on after it.
3. A style covers its opener, its closer and all between, including comments, strings and embeds.
4. A closer ends only its own opening, so styles can overlap. A rule can open again inside itself.
5. A style belongs to the embed, or the page, where it opened. Its closer isn't seen in a deeper embed, even of the same language. It ends when its embed does, before that closing marker.
6. A `Line` style stops before the first line break in its own embed's code. A break inside a comment, a string or a deeper embed doesn't end it.

## What's proved

Stet's prover shows that these rules hold for every grammar and every page, of any size, whether or not it's UTF-8.

**Coverage.** Lines end at the line breaks and nowhere else, no byte is lost, and each line's spans cover its bytes exactly once, in order.

**Chunks and resuming** (src/whole_pages.stet). A whole page gives the same lines, spans, styles and checkpoints wherever it's cut into chunks. The same grammar accepts each line's checkpoint, and resuming from it gives the lines that starting from the top does, even if the text from that line on has been edited.

**A byte order mark** (src/whole_pages.stet). Where the page's language allows one, putting it in front of a page that doesn't begin with one changes no label, language or style of that page's bytes. The mark is text in the page's language, with no style.

**Colors.** src/reading.stet is a plain statement of how to read a line, one delimiter or byte at a time. Every line from `push` and `finish` agrees with it on each byte's language, on whether the byte is code, a string, an escape, a comment, a delimiter or over the limit, and on which languages, strings and comments are open afterward. Which code is a keyword, a number or punctuation is only tested.

**Styles.** A style never opens or ends a language, a string or a comment. Laying styles over a line's spans keeps every byte's label and language. Text that's over the limit has no styles. Where a style begins and ends is only tested.

**What ends a language, a string or a comment** (src/endings.stet). Once a page is over the limits, nothing more opens or ends. Until then:
- A language never ends while a string is open inside it, unless it has `ends_inside_strings`. The same goes for comments and `ends_inside_comments`, but that one is on by default.
- A language that has `ends_inside_strings` does end at its closer in one of its own strings, unless the string's closer is at the same place and it doesn't have `closes_last`. An embed that has `brackets` is the exception.
- An embed that has `closes_inner` and no `brackets` ends at its closer whatever is open inside it, if the languages allow that as above. Only an inner closer at the same place comes first, and not that of a string with `closes_last`.
- In an embed's own code, each of its `brackets` adds one to a count or takes one away, unless another delimiter is at the same place. It stays code, and doesn't put the page over the limit. While the count is above zero, or a string, a comment or another embed is open inside, the embed only ends along with something around it. Nothing in those changes the count.
- Anything that's open ends only at its own closer, at its line's end if it's that kind, or along with something around it.
- In a comment that nests, each repeat of its own opener, with the same marker, calls for one more closer, unless a closer is at the same place. Each closer ends one comment, innermost first.
- Where a language doesn't end inside strings, a string that can span lines stays open through any line that lacks its closer, and so does everything around it.

**Authors' markers** (src/markers.stet). An opener's marker never stops short of the end of its run, and `SameMarker` matches exactly those bytes. A closer doesn't take a marker for another that begins the same way, such as `END` for `ENDS`. That's proved where the very next piece after `SameMarker` is `LineEnd`, or text whose first byte is in neither marker, and both come before any `LookAhead`. So it covers the Rust caller's heredocs and Lua's long brackets. The caller's fence allows blanks after its marker, and is only tested. Nothing is proved of what comes before the marker, as in `BACKEND`.

**Hostile pages.** No call of a `Highlighter` panics, unless memory runs out, and coloring and resuming always come to an end. The state never goes over `max_depth`, `max_marker_bytes` or `max_styles`. All of that holds after resuming from a forged checkpoint too. How long a page takes is only tested.

### Where the proofs stop

`Grammar.new` turns your descriptions into tables, and the proofs are about those tables. They're proved to keep your limits, `ends_inside_strings`, `ends_inside_comments` and `allows_byte_order_mark`. It's only tested that they have the rest of your descriptions right, and that adding styles changes nothing else in them.

The rules above say what happens once an opener or a closer is found, and not that the right ones are found. Which text a delimiter matches is only tested, apart from what's said of markers. So is finding a language by its name.

## What's only tested

The colors and the styles are compared with those of a slow, plain highlighter that works straight from the descriptions. That's the check on the tables, the pieces, which code is a keyword, a number or punctuation, and which bytes have a style. It runs on random descriptions and pages, including long ones and ones that aren't UTF-8.

These are tested too:
- Spans don't split a character, and neighbors with the same label, language and styles are joined.
- Descriptions give each byte the same label and language with their styles as without. Those that have no styles give the checkpoints that they did before there were any.
- A page whose language doesn't allow a byte order mark has the checkpoints that it did before any could, whatever the other languages allow.
- The Rust caller's descriptions from before there were `brackets` give the spans and checkpoints that they did.
- Text that a delimiter only looks at keeps its own colors.
- A language that ignores case is colored the same in either case.
- Bad descriptions, and damaged or outdated checkpoints, are refused. A checkpoint works with a grammar that's made again from the same descriptions.
- Checkpoints stay within the sizes that are given under Limits, and hostile pages of 2 MiB finish in time.
- Threads can share a grammar, and the two programs on this page run.

All of the Rust caller is only tested. That includes its descriptions, its styles, its guesses, its check of an edit's range and its limit on lines.

## The Rust caller

hosts/rust is a small caller of the library. It describes wiki text, templates, Lua, JavaScript and a settings format (src/languages.rs), and has a `Page` that colors again only what an edit changed (src/page.rs). Once the crate is built, this command previews a page:

```sh
cargo run --release --manifest-path hosts/rust/Cargo.toml < hosts/rust/sample.wiki > dist/sample.html
```

`Page::edit` refuses a range that's backward, goes past the page's end or has either end inside a character. The error is `BadRange`, which holds the range. The page stays as it was.

Only wiki allows a byte order mark, so a page that starts in a template doesn't.

The caller has the styles bold, italic, link and bullet in wiki text and templates, heading and table in wiki text, and section and key in settings. Blanks and colons may come before a table's `{|` on its line, and blanks before its `|}`. Table covers those too, and the colons aren't bullet. The preview gives a span a class for each style, such as `style-bold`.

### Tags

`<lua`, `<script` and `<syntaxhighlight` begin a tag only where a blank, `>` or the line's end comes next, so the placeholder `<script-name>` is ordinary text. A blank is a space or a tab.

A sample's language comes from the first `lang` in its `<syntaxhighlight>` tag, in any case, that has a blank before it and `=` after it. Blanks may be on either side of the `=`, and other attributes' quotes hide nothing. The name is the letters that come next, after any quotes. The sample is plain if there's no such `lang`, or no such language. A tag that ends in `/>`, or has a `<` before its `>`, is ordinary text.

### JavaScript

In a template literal, an unescaped `${` opens code up to its matching `}`, and those two are delimiters. Braces in that code pair up and stay punctuation. One in a string or a comment pairs with nothing. A sample ends at its own closing fence or tag whatever is open in it, unless the page is already over the limit.

### What the caller guesses

In two places the caller has to guess, from the next `max_run` bytes of the line.

**A run of three to five opening braces,** in wiki text or a template, is split by the next brace or `<` on its line. If that begins exactly two closing braces, the run's last two open a template. Otherwise its last three open a parameter. Of the braces before those, two open a template, three open a parameter, and one is text. In a longer run the first three open a parameter, and the rest are a run of their own.

**A tag that goes on to the next line** has no `>` or `<` after its name on its line. If it begins with `<lua`, `<script` or `<syntaxhighlight`, that much is the delimiter, and everything from there to its closing tag is plain. If the line has a `<` or goes on for over `max_run` bytes after the name, the tag is ordinary text, and its sample is read as wiki.

## Limits

`Limits` keeps checkpoints small and coloring fast, whatever a page's author writes.

| Limit | Default | What it bounds | What happens beyond it |
|-|-|-|-|
| `max_depth` | 40 | The languages, strings and comments that are open at once | The page is labeled `OverLimit` from that opener on |
| `max_marker_bytes` | 128 | The total size of the markers that are open at once | The page is labeled `OverLimit` from that opener on |
| `max_run` | 256 | The bytes in one run of a delimiter, and how far one piece looks | No delimiter begins there |
| `max_styles` | 8 | The styles that are open at once | The opener is passed over whole, and opens nothing |

You can change each of these, but `Grammar::new` refuses one over 2^56 with an error. If you raise any of the four, a hostile page's time grows in step with it.

A marker, a tag's attributes or a table's indent of more than `max_run` bytes is usually ordinary text, with no `OverLimit` label. So a Lua string with 129 `=` is over the limit, but one with 257 isn't a string at all. The exception is an opener that begins with its marker, where the last `max_run` bytes of a longer run are taken for one. With the default limits, that puts the page over `max_marker_bytes`.

An embed's brackets count toward no limit. Styles count only toward `max_styles`, and an `Opener` rule always applies. Text that's labeled `OverLimit` has no styles. A grammar can have 32 names of styles.

### A checkpoint's size

A checkpoint takes 8 bytes, and about 5 more and the author's marker for each language, string or comment that's open. If the grammar has styles it takes one more, and about 4 for each style that's open. With the default `Limits` and descriptions like the caller's, it stays under 450, and under 400 while no style is open. A count of open brackets adds up to 4 bytes to its embed in a page of under 4 GiB, so braces left open in 19 nested template literals can take it as far as 500.

### Time and memory

Called from Rust on one core, 2 MiB of prose took 7 ms, and 2 MiB of dense code took 37 ms. The caller's styles bring prose with a link in each sentence to 12 ms. With the caller's descriptions, the slowest hostile page that we found, two million blank lines inside the largest state, took 3.5 s. Closers that begin with `Run` or `Through` can be about five times slower.

Push a stranger's page in chunks, and drop the lines that you don't need. That hostile page took 25 MB in chunks of 16 KiB, but 2.7 GB when it was pushed at once and kept.

The library and the streaming preview limit neither the number of lines nor a line's length, and a highlighter holds its unfinished line. So your own limit on a page's size is what bounds the memory.

### The caller's limits

The caller's `Page` keeps every line, so it refuses a page or an edit that would make more than 200,000 lines, with the error `TooManyLines`. A page has one more line than it has line breaks. It counts after it checks an edit's range and before it colors anything, and a refused edit leaves the page as it was. With that many lines inside the largest state, it took 260 MB and 0.5 s.

The caller's descriptions are simple, so each of these can miscolor the rest of a page:

- **An unmatched `{{`** opens a template in a settings string, which then outlives its line and hides its sample's closing fence or tag. It opens one in `<pre>`, `<math>` and `<nowiki >` too, since those are ordinary text.
- **A closing fence** isn't seen if it's indented, or has `}}` after it on its line.
- **A heredoc** opens at `1<<FROST` at the end of a settings line, and hides the closing fence. A name that isn't all letters, such as `END_TEXT`, opens none, so a fence in its text ends the sample. Anything after the closing name, even a blank or a closing tag, keeps the heredoc open.
- **An unclosed Lua quote** hides a closing tag on its line. Lua's `\z` doesn't carry a string on to the next line, so the quote that should end that string opens another.
- **A `>` in a tag's quotes** ends the tag, and the quote that's left can open a string that hides the closing tag.
- **A tag with over `max_run` bytes of attributes** is ordinary text, so its sample is read as wiki.
- **A tag that goes on to the next line** leaves the rest of the page plain if it closes itself on a later line, or if it's only prose that mentions `<script` and has no closing tag. Otherwise its sample gets no colors, and a closing tag in one of its strings ends it.
- **The guess at a run of braces** takes the innermost template for a parameter if its `}}` is on a later line, is over `max_run` bytes away, comes after another brace or a `<`, or has another `}` right after it. So it misses `{{{{a|{{b}}}}|c}}` and `{{a|{{{!}}}}`. It also misses three templates that open at once, as in `{{{{{{a}}|b}}|c}}`.
- **An unclosed comment in a template** hides every closer but its own, even that of a tag or a fence around the template.
- **Twenty template literals inside one another,** each with its `${` open, put the page over the limit, since a literal and its `${` both count toward `max_depth`. Then nothing ends their sample. A fence of 129 to 256 backticks goes over the limit too.

JavaScript's regular expressions aren't recognized, and are read as code. So a quote, a backtick or an unpaired brace in one can miscolor the rest of its sample.

## Changing the library

`stet prove --thorough` checks the proofs. `stet test --thorough --scripts` runs the tests, along with test/hosts.sh, which builds the crate and runs the caller's tests. NOTES.md has the rules that must always hold, and the finer ones that this page leaves out. Before you add a setting, read src/checkpoint_format.stet, which says how to keep stored checkpoints working.
