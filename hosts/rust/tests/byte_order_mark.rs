//! Wiki pages that begin with a byte order mark. In a page here, ◊ stands for one.
mod common;

use common::{check_edit, grammar, styles_of};
use preview::{languages, page::Page};
use stet_nestlight::{Grammar, Highlighter};

const BOM: &str = "\u{FEFF}";

fn page(grammar: &Grammar, text: &str) -> Page {
    Page::new(grammar, &text.replace('◊', BOM)).unwrap()
}

/// Shows each line's spans, as their range, language, label and styles.
fn show_spans(text: &str) -> Vec<String> {
    let (grammar, languages) = (grammar(), languages::all());
    let names = grammar.style_names().unwrap();
    let mut lines = Vec::new();
    for line in page(&grammar, text).lines() {
        let spans = line.spans.iter().map(|span| {
            let styles: String =
                styles_of(span, &names).iter().map(|name| format!(" {name}")).collect();
            let language = &languages[span.language].name;
            format!("{}..{} {language} {:?}{styles}", span.start, span.end, span.label)
        });
        lines.push(spans.collect::<Vec<_>>().join(", "));
    }
    lines
}

#[test]
fn a_heading_can_follow_the_mark() {
    let text = "◊== Frost ==\n";
    assert_eq!(page(&grammar(), text).lines()[0].size, 15);
    assert_eq!(
        show_spans(text)[0],
        "0..3 wiki Text, 3..5 wiki Punctuation heading, 5..12 wiki Text heading, \
         12..14 wiki Punctuation heading, 14..15 wiki Text"
    );
}

#[test]
fn a_fence_can_follow_the_mark() {
    assert_eq!(
        show_spans("◊```lua\nreturn 1\n```\nafter"),
        [
            "0..3 wiki Text, 3..9 wiki Delimiter, 9..10 lua Text",
            "0..6 lua Keyword, 6..7 lua Text, 7..8 lua Number, 8..9 lua Text",
            "0..3 wiki Delimiter, 3..4 wiki Text",
            "0..5 wiki Text",
        ]
    );
}

#[test]
fn the_mark_is_no_part_of_a_word_but_joins_plain_text() {
    assert_eq!(
        show_spans("◊__NOTOC__ a"),
        ["0..3 wiki Text, 3..12 wiki Keyword, 12..14 wiki Text"]
    );
    assert_eq!(show_spans("◊plain"), ["0..8 wiki Text"]);
    assert_eq!(show_spans("◊"), ["0..3 wiki Text"]);
}

#[test]
fn a_table_or_a_bullet_can_follow_the_mark() {
    assert_eq!(
        show_spans("◊{|\n| a\n|} b"),
        [
            "0..3 wiki Text, 3..4 wiki Text table, 4..5 wiki Punctuation table, 5..6 wiki Text table",
            "0..1 wiki Punctuation table, 1..4 wiki Text table",
            "0..1 wiki Punctuation table, 1..2 wiki Text table, 2..4 wiki Text",
        ]
    );
    assert_eq!(
        show_spans("◊* a"),
        ["0..3 wiki Text, 3..4 wiki Punctuation bullet, 4..6 wiki Text"]
    );
}

#[test]
fn any_other_mark_or_part_of_one_is_a_letter() {
    assert_eq!(
        show_spans("◊◊== a =="),
        ["0..6 wiki Text, 6..8 wiki Punctuation, 8..11 wiki Text, 11..13 wiki Punctuation"]
    );
    assert_eq!(show_spans("a ◊__NOTOC__"), ["0..14 wiki Text"]);
    assert_eq!(show_spans("\n◊__NOTOC__"), ["0..1 wiki Text", "0..12 wiki Text"]);

    let mut highlighter = Highlighter::new(&grammar(), "wiki").unwrap();
    assert!(highlighter.push(b"\xEF\xBB== a ==").unwrap().is_empty());
    assert!(highlighter.finish().unwrap().spans.iter().all(|span| span.styles == 0));
}

#[test]
fn only_wiki_allows_the_mark() {
    for language in languages::all() {
        assert_eq!(language.allows_byte_order_mark, language.name == "wiki");
    }
}

/// These edits add the mark, remove it, and move one to the first line or off it.
#[test]
fn an_edited_page_is_colored_as_a_new_one_would_be() {
    let grammar = grammar();
    for text in ["◊```lua\nif\n```\n= a", "\n◊= a\n◊{|\nb", "◊◊{|\n◊\n"] {
        let text = text.replace('◊', BOM);
        let edges: Vec<_> = (0..=text.len()).filter(|&at| text.is_char_boundary(at)).collect();
        for (i, &start) in edges.iter().enumerate() {
            for &end in &edges[i..] {
                for new in ["", "\n", "a", BOM, "\n\u{FEFF}"] {
                    check_edit(&grammar, &text, start..end, new);
                }
            }
        }
    }
}

#[test]
fn an_edit_to_a_first_line_with_the_mark_colors_no_other() {
    let grammar = grammar();
    assert_eq!(page(&grammar, "◊= a\nb\nc").edit(&grammar, 0..3, "").unwrap(), 0..1);
}
