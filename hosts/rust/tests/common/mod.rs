//! What the tests share. A rule that a test writes out for itself stays beside that test.

// Each test file is a crate of its own, and uses only some of these.
#![allow(dead_code)]

use preview::{languages, page::Page};
use std::ops::Range;
use stet_nestlight::{Grammar, Label, Language, Limits, Span};

pub const SAMPLE: &str = include_str!("../../sample.wiki");

pub fn grammar_of(languages: &[Language]) -> Grammar {
    Grammar::new(languages, &Limits::with_defaults()).unwrap()
}

/// The caller's descriptions, with the default limits.
pub fn grammar() -> Grammar {
    grammar_of(&languages::all())
}

/// Returns the span that each byte is in.
pub fn span_of_each_byte(page: &Page) -> Vec<Span> {
    let spans = page.lines().iter().flat_map(|line| &line.spans);
    spans.flat_map(|span| vec![*span; span.end - span.start]).collect()
}

pub fn spans(grammar: &Grammar, text: &str) -> Vec<Span> {
    span_of_each_byte(&Page::new(grammar, text).unwrap())
}

/// Returns the names of the span's styles, out of all the grammar's `names`.
pub fn styles_of<'a>(span: &Span, names: &'a [String]) -> Vec<&'a str> {
    (0..32).filter(|bit| span.styles >> bit & 1 == 1).map(|bit| names[bit].as_str()).collect()
}

/// Returns each byte's label and language.
pub fn colors(grammar: &Grammar, text: &str) -> Vec<(Label, usize)> {
    spans(grammar, text).iter().map(|span| (span.label, span.language)).collect()
}

/// Returns the language and the label of the last place where the text has `word`.
pub fn color_of(text: &str, word: &str) -> String {
    let (label, language) = colors(&grammar(), text)[text.rfind(word).unwrap()];
    format!("{} {label:?}", languages::all()[language].name)
}

/// Shows each run of one color as language.Label(bytes), apart from the wiki's plain text.
pub fn show_colors(text: &str) -> String {
    let languages = languages::all();
    let mut rest = text;
    let mut shown = String::new();
    for run in colors(&grammar(), text).chunk_by(|a, b| a == b) {
        let part;
        (part, rest) = rest.split_at(run.len());
        match (languages[run[0].1].name.as_str(), run[0].0) {
            ("wiki", Label::Text) => shown += part,
            (name, label) => shown += &format!("{name}.{label:?}({part})"),
        }
    }
    shown
}

/// Returns every way to join up to `most` of the parts.
pub fn joinings(parts: &[&str], most: usize) -> Vec<String> {
    let mut all = vec![String::new()];
    if most > 0 {
        for rest in joinings(parts, most - 1) {
            all.extend(parts.iter().map(|part| format!("{part}{rest}")));
        }
    }
    all
}

/// Whether the page's last line is a heading in wiki text, and has no other style.
pub fn ends_with_heading(grammar: &Grammar, text: &str) -> bool {
    let page = Page::new(grammar, text).unwrap();
    let heading = Page::new(grammar, "== After ==").unwrap();
    page.lines().last().unwrap().spans == heading.lines()[0].spans
}

/// Checks that an edited page has this text, and the lines that a new page of it would.
#[track_caller]
pub fn assert_same_as_new(grammar: &Grammar, page: &Page, text: &str) {
    assert_eq!(page.text(), text);
    assert_eq!(page.lines(), Page::new(grammar, text).unwrap().lines(), "{text:?}");
}

/// Makes one edit to a page of `text`, and compares that with a new page.
#[track_caller]
pub fn check_edit(grammar: &Grammar, text: &str, range: Range<usize>, new: &str) {
    let mut page = Page::new(grammar, text).unwrap();
    page.edit(grammar, range.clone(), new).unwrap();
    assert_same_as_new(grammar, &page, &[&text[..range.start], new, &text[range.end..]].concat());
}
