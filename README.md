# nestlight

Colors streaming wiki source that embeds scripts and settings inside one another. You describe each language and push a page's bytes. For each line you get labeled spans, and a checkpoint of a few bytes to resume from after an edit. You keep the page, the colors and the rendering.

## Using it from Rust

    stet release --lib rust nestlight.stet -o dist/rust

Add `stet_nestlight = { path = "dist/rust" }` to your dependencies.

```rust
use stet_nestlight::{EmbedRule, Grammar, Highlighter, Label, Language, Limits, Piece, StringRule};

fn main() -> Result<(), Box<dyn std::error::Error>> {
    let text = |text: &str| vec![Piece::Text(text.into())];

    let mut wiki = Language::with_defaults("wiki".into());
    let tag = EmbedRule::with_defaults(text("<lua>"), "lua".into());
    wiki.embeds.push(EmbedRule { close: text("</lua>"), closes_inner: true, ..tag });

    let mut lua = Language::with_defaults("lua".into());
    lua.keywords.push("return".into());
    lua.strings.push(StringRule { close: text("'"), ..StringRule::with_defaults(text("'")) });

    let grammar = Grammar::new(&[wiki, lua], &Limits::with_defaults())?;
    let mut highlighter = Highlighter::new(&grammar, "wiki")?;
    let mut lines = highlighter.push(b"<lua>\nreturn '</l")?;
    lines.extend(highlighter.push(b"ua>'\n</lua>")?);
    lines.push(highlighter.finish()?);

    // The string hides the first closing tag, since Lua doesn't say `ends_inside_strings`.
    let string = lines[1].spans[2];
    assert_eq!((string.start, string.end, string.label), (7, 15, Label::String));

    // After an edit to the second line, start again from there.
    let mut resumed = Highlighter::resume(&grammar, &lines[1].checkpoint)?;
    let edited = resumed.push(b"return 'edited'\n")?;
    assert_eq!(edited[0].spans[0].label, Label::Keyword);

    // The next line starts as it did before, so the rest of the page keeps its colors.
    assert_eq!(resumed.checkpoint()?, lines[2].checkpoint);
    Ok(())
}
```

A span counts bytes from the start of its line. Threads can share a `Grammar`.

hosts/rust is a small caller. It has descriptions of a wiki, Lua, JavaScript and a settings format (src/languages.rs), and a page that recolors only what an edit changed (src/page.rs). Once the crate is built, this previews a page:

    cargo run --release --manifest-path hosts/rust/Cargo.toml < hosts/rust/sample.wiki > dist/sample.html

test/hosts.sh builds the crate and runs the caller's tests.

## Describing a language

A `Language` has keywords, punctuation, comments, strings and embeds. src/description.stet explains each field, and so does `cargo doc`. An opener or a closer is a list of pieces:

| For | `open` | `close` |
|-|-|-|
| A comment to the end of the line | Text `--` | none |
| Lua's `[==[ … ]==]` | Text `[`, Marker of `=`, Text `[` | Text `]`, SameMarker, Text `]` |
| A heredoc | Text `<<`, Marker of letters | LineStart, SameMarker, LineEnd |
| A fence, as in `~~~~lua` | LineStart, Marker of 3 or more `~`, LanguageName of letters | LineStart, SameMarker, LineEnd |
| A tag with attributes | Text `<script`, WordEdge, Through `>` | Text `</script>` |

## Size and speed

A checkpoint takes 8 bytes, and about 5 more and the author's marker for each language, string or comment that's open. With the default `Limits` and descriptions like the caller's, it stays under 400. A page that goes over the limits on depth or markers is labeled `OverLimit` from there on.

Called from Rust on one core, 2 MiB of prose took 12 ms, and 2 MiB of dense code took 64 ms. The slowest hostile page that we found, two million blank lines inside the largest state, took 4 s.

## What's proved

- Each line's spans cover its bytes exactly once, in order, and the lines' sizes add up to what was pushed.
- Each line's checkpoint is accepted by the same grammar, and holds exactly the state that the line before it left. Coloring the line's bytes from that checkpoint alone gives the same spans and the same next state, however the bytes were cut into chunks. That lines are cut at their line breaks is only tested.
- A language is never ended from inside a string or a comment unless its description says so. Finding the strings and comments, and that a closer does end the language when it may, are only tested.
- The state never goes over `max_depth` or `max_marker_bytes`, even after resuming from a forged checkpoint.
- Coloring always comes to an end, and no index is out of range. Two lookups in the grammar's own tables, and the sum of the markers' sizes, are checked at run time.

## What's only tested

Which label each byte gets, including nested comments and authors' markers, is compared with a slow, plain highlighter on random pages and random descriptions. Also tested: spans don't split a character, bad descriptions and damaged or outdated checkpoints are refused, the sizes of checkpoints, hostile pages of 2 MiB, and the Rust caller.
