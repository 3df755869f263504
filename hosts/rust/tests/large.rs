//! Pages of 2 MiB, ordinary and hostile. Work that grew with the square of that would take hours.
//! To see the speeds, pass `--nocapture`.
mod common;

use common::{grammar, SAMPLE};
use std::time::{Duration, Instant};
use stet_nestlight::{Highlighter, Line};

const SIZE: usize = 2 << 20;

/// What README.md gives as the largest checkpoint for these descriptions and the default limits,
/// with no style open and with some.
const MAX_CHECKPOINT: usize = 400;
const MAX_STYLED_CHECKPOINT: usize = 449;

/// The same, for a page that also leaves braces open in its template literals.
const MAX_BRACED_CHECKPOINT: usize = 499;

fn check(name: &str, start: &str, repeated: &[u8]) -> usize {
    check_within(MAX_CHECKPOINT, name, start, repeated)
}

/// Returns the size of the largest checkpoint.
fn check_within(max_checkpoint: usize, name: &str, start: &str, repeated: &[u8]) -> usize {
    let page = [start.as_bytes(), &repeated.repeat(SIZE / repeated.len())].concat();
    let mut highlighter = Highlighter::new(&grammar(), "wiki").unwrap();

    let (mut covered, mut largest) = (0, 0);
    let mut count = |line: Line| {
        let end = line.spans.iter().fold(0, |end, span| {
            assert!(span.start == end && span.end > end, "{name}");
            span.end
        });
        covered += end;
        largest = largest.max(line.checkpoint.bytes.len());
    };

    let started = Instant::now();
    for chunk in page.chunks(16 * 1024) {
        highlighter.push(chunk).unwrap().into_iter().for_each(&mut count);
    }
    count(highlighter.finish().unwrap());
    let time = started.elapsed();

    println!("{name}: {time:.0?}, with checkpoints of up to {largest} bytes");
    assert_eq!(covered, page.len(), "{name}");
    assert!(largest <= max_checkpoint, "{name}");
    assert!(time < Duration::from_secs(60), "{name}");
    largest
}

#[test]
fn ordinary_pages() {
    check("the sample", "", SAMPLE.as_bytes());
    let sentence = "The [[Frost Blade]] drops from the second boss, and slows what it hits. ";
    check("prose", "", (sentence.repeat(4) + "\n\n").as_bytes());
}

#[test]
fn hostile_pages() {
    // Without the spaces, these would be read as fewer openers of three braces.
    let deep = "{{ ".repeat(38);
    check("blank lines", "", b"\n");
    check("bytes that aren't UTF-8", "<lua>\"", b"\\\x80\xff\0\r");
    check("endless byte order marks", "", "\u{FEFF}".as_bytes());
    check("a span for each byte after a byte order mark", "\u{FEFF}", b"a=");
    check("endless templates", "", b"{{\n");
    check("endless nested comments", "```ini\n", b"/*\n");
    check("tags that never end", "", b"<syntaxhighlight ");
    check("tags that look far ahead", "", &[b"<syntaxhighlight", &[b' '; 300][..]].concat());
    let near_langs = format!("<syntaxhighlight{}{:300}", " lang".repeat(51), "");
    check("tags full of near langs", "", near_langs.as_bytes());
    check("tags that go on", "", b"<lua\n</lua>");
    check("fences that look far ahead", "", &[b"\n```", &[b' '; 256][..], b"`"].concat());
    check("one long marker", "<lua>[", b"=");
    check("near closers", &format!("<lua>[{}[", "=".repeat(128)), b"]");
    check("near closers, deep down", &format!("{deep}<lua>"), b"<");
    check("brackets, deep down", &deep, b"{{a}}");
    check("runs of braces, deep down", &deep, b"{{{{{a}}}}}");
    check("braces that look far ahead", "", &[b"{{{{{", &[b' '; 300][..], b"}}}}}"].concat());

    // All 40 regions are open, and their count and the marker's size each take a second byte. So
    // does the number of each rule after the first 24, as those for `<lua>` and the string are. The
    // list of open styles is empty, and takes one byte.
    let string = format!("<lua>[{}[", "=".repeat(128));
    let largest = check("the deepest templates", &format!("{deep}{string}"), b"\n");
    assert_eq!(largest, 8 + 40 * 5 + 128 + 2 + 2 + 1);

    // Here that's so of every rule but the first.
    let tags = "<syntaxhighlight lang=template>".repeat(38);
    let largest = check("the largest state", &format!("{tags}{string}"), b"\n");
    assert_eq!(largest, 8 + 40 * 5 + 128 + 2 + 39 + 1);
}

#[test]
fn hostile_template_literals() {
    check("endless template literals", "<script>", b"`${\n");
    check("endless braces in one", "<script>`${", b"{\n");
    let deep = format!("<script>{}", "`${".repeat(19));
    check("braces, deep down", &deep, b"{}");
    check("template literals, deep down", &deep, b"``");

    // Each of the 19 counts of open braces takes three more bytes, and each table takes three.
    let fence = format!("{}{}js\n", "{|\n".repeat(8), "`".repeat(128));
    let state = fence + &format!("`${{{}", "{".repeat(1 << 16)).repeat(19) + "`";
    let largest = check_within(MAX_BRACED_CHECKPOINT, "the largest state of braces", &state, b"\n");
    assert_eq!(largest, 8 + 40 * 5 + 128 + 2 + 39 + 1 + 19 * 3 + 8 * 3);
}

#[test]
fn hostile_styles() {
    let check = |name, start: &str, repeated: &[u8]| {
        check_within(MAX_STYLED_CHECKPOINT, name, start, repeated)
    };
    check("endless links", "", b"[[");
    check("endless tables", "", b"{|\n");
    check("endless apostrophes", "", b"'");
    check("near closers of styles", &"[[".repeat(8), b"]'");
    check("styles that keep changing", &"[[".repeat(7), b"''a''b");
    check("styles that templates end", &"[[".repeat(7), b"{{''}}");
    check("one long bullet", "", b"*");
    check(
        "keys that look far ahead",
        "```ini",
        &[b"\n", &[b' '; 256][..], &[b'a'; 256], &[b' '; 257], b"="].concat(),
    );

    // The styles are over 23 frames deep, which takes a second byte.
    let tags = "<syntaxhighlight lang=template>".repeat(38);
    let state = format!("{tags}{}<lua>[{}[", "[[".repeat(9), "=".repeat(128));
    let largest = check("the largest state with styles", &state, b"\n");
    assert_eq!(largest, 8 + 40 * 5 + 128 + 2 + 39 + 1 + 8 * 4);
}
