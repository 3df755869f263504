//! Calls the library as a preview server would.
mod common;

use common::{grammar, SAMPLE};
use preview::{html, languages};
use std::io::Write;
use std::process::{Command, Stdio};
use stet_nestlight::{stet, BadCheckpoint, Checkpoint, Grammar, Highlighter, Label, Limits, Line};

fn lines(mut highlighter: Highlighter, page: &str, chunk_size: usize) -> Vec<Line> {
    let mut lines = Vec::new();
    for chunk in page.as_bytes().chunks(chunk_size) {
        lines.extend(highlighter.push(chunk).unwrap());
    }
    lines.push(highlighter.finish().unwrap());
    lines
}

fn sample_lines(grammar: &Grammar, chunk_size: usize) -> Vec<Line> {
    lines(Highlighter::new(grammar, "wiki").unwrap(), SAMPLE, chunk_size)
}

#[test]
fn the_sample_has_the_colors_that_its_author_would_expect() {
    let languages = languages::all();
    let mut found = Vec::new();
    let mut rest = SAMPLE;
    for line in sample_lines(&grammar(), 4096) {
        for span in line.spans {
            let language = languages[span.language].name.as_str();
            found.push((language, span.label, &rest[span.start..span.end]));
        }
        rest = &rest[line.size..];
    }

    assert_eq!(found.iter().map(|span| span.2).collect::<String>(), SAMPLE);
    for expected in [
        ("wiki", Label::Comment, "<!-- Keep the {{infobox}} first. -->"),
        ("template", Label::Keyword, "#if"),
        ("lua", Label::Punctuation, "}})"),
        ("lua", Label::Comment, "--[==[ This comment holds ]] and goes on.\n"),
        ("lua", Label::String, "\"End a sample with </syntaxhighlight>"),
        ("ini", Label::Comment, "/* disabled /* for now */ glow = true */"),
        ("template", Label::Text, "PAGENAME"),
        ("lua", Label::Comment, "-- a hook"),
        ("ini", Label::String, "Forged in 1021.\n"),
        ("js", Label::String, "\"a browser stops at "),
        ("wiki", Label::Text, " and this is wiki text again.\n"),
        ("plain", Label::Text, "{{not a template}}"),
    ] {
        assert!(found.contains(&expected), "no span {expected:?}");
    }
}

#[test]
fn a_stored_checkpoint_works_with_a_grammar_that_was_made_later() {
    let whole = sample_lines(&grammar(), 4096);
    let mut offset = 0;
    for (number, line) in whole.iter().enumerate() {
        let stored = Checkpoint { bytes: line.checkpoint.bytes.clone() };
        let resumed = Highlighter::resume(&grammar(), &stored).unwrap();
        assert_eq!(lines(resumed, &SAMPLE[offset..], 7), whole[number..]);
        offset += line.size;
    }
}

#[test]
fn threads_share_one_grammar() {
    let grammar = &grammar();
    let whole = &sample_lines(grammar, 4096);
    std::thread::scope(|scope| {
        for chunk_size in [1, 5, 64, 4096, 4096, 4096] {
            scope.spawn(move || {
                for _ in 0..200 {
                    assert_eq!(&sample_lines(grammar, chunk_size), whole);
                }
            });
        }
    });
}

#[test]
fn a_failure_arrives_as_its_own_type() {
    let refused = Highlighter::resume(&grammar(), &Checkpoint { bytes: vec![1, 2, 3] });
    assert!(matches!(refused, Err(stet::Error::Failed(BadCheckpoint {}))));

    let error = Grammar::new(&languages::all()[..2], &Limits::with_defaults()).unwrap_err();
    let message = "in the description of wiki, the embedded language plain has no description";
    assert_eq!(error.to_string(), message);
}

#[test]
fn a_limit_over_two_to_the_56th_is_refused() {
    let with_depth = |max_depth| {
        Grammar::new(&languages::all(), &Limits { max_depth, ..Limits::with_defaults() })
    };
    assert!(with_depth(1 << 56).is_ok());
    let Err(stet::Error::Call(refusal)) = with_depth((1 << 56) + 1) else { panic!("it's refused") };
    assert_eq!(refusal.kind, stet::ErrorKind::InvalidArgument);
}

fn previewed(page: &[u8]) -> String {
    let mut program = Command::new(env!("CARGO_BIN_EXE_preview"));
    let mut child = program.stdin(Stdio::piped()).stdout(Stdio::piped()).spawn().unwrap();
    child.stdin.take().unwrap().write_all(page).unwrap();
    String::from_utf8(child.wait_with_output().unwrap().stdout).unwrap()
}

#[test]
fn the_program_writes_escaped_html() {
    assert!(previewed(b"&\n<lua>if").ends_with(
        "<pre>\n<span class=\"wiki text\">&amp;\n</span>\
         <span class=\"wiki delimiter\">&lt;lua></span><span class=\"lua keyword\">if</span></pre>\n"
    ));
}

#[test]
fn the_program_gives_a_span_a_class_for_each_of_its_styles() {
    assert!(previewed(b"=''a\n''b").ends_with(
        "<pre>\n<span class=\"wiki punctuation style-heading\">=</span>\
         <span class=\"wiki text style-italic style-heading\">''a</span>\
         <span class=\"wiki text\">\n</span><span class=\"wiki text style-italic\">''b</span></pre>\n"
    ));
}

#[test]
fn the_program_keeps_a_byte_order_mark_and_shows_the_heading_behind_it() {
    assert!(previewed("\u{FEFF}== Frost ==".as_bytes()).ends_with(
        "<pre>\n<span class=\"wiki text\">\u{FEFF}</span>\
         <span class=\"wiki punctuation style-heading\">==</span>\
         <span class=\"wiki text style-heading\"> Frost </span>\
         <span class=\"wiki punctuation style-heading\">==</span></pre>\n"
    ));
}

#[test]
fn each_style_has_a_look_that_no_other_style_overrides() {
    let mut properties = Vec::new();
    for name in grammar().style_names().unwrap() {
        let (_, rest) = html::HEAD.split_once(&format!(".style-{name} {{")).expect(&name);
        for declaration in rest.split_once('}').unwrap().0.split(';') {
            let (property, _) = declaration.split_once(':').expect(&name);
            assert!(!properties.contains(&property), "{property}");
            properties.push(property);
        }
    }
}
