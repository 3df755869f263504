//! Edits a `Page`, which colors again only the lines that it has to.
mod common;

use common::{assert_same_as_new, check_edit, grammar, SAMPLE};
use preview::page::Page;

#[test]
fn an_edit_colors_only_the_lines_that_it_can_change() {
    let grammar = grammar();
    let mut page = Page::new(&grammar, "a\n<lua>\nx\ny\n</lua>\nb\nc").unwrap();
    assert_eq!(page.edit(&grammar, 8..9, "if").unwrap(), 2..3);

    // The comment runs to the closing tag, and the page is as it was after that.
    assert_eq!(page.edit(&grammar, 8..8, "--[[").unwrap(), 2..5);

    // A string hides the tag, so the whole rest of the page changes.
    assert_eq!(page.edit(&grammar, 8..10, "").unwrap(), 2..7);
}

#[test]
fn an_edited_page_is_colored_as_a_new_one_would_be() {
    let typed = ["", "\n", "\r\n\n", "\"", "\\", "{{", "}}", "]==]", "/*", "</lua>", "\n````\n"];
    let typed = [&typed[..], &["'''", "[[", "\n{|", "\n|}"]].concat();
    let grammar = grammar();
    for start in (0..=SAMPLE.len()).filter(|&at| SAMPLE.is_char_boundary(at)) {
        for (new, removed) in typed.iter().flat_map(|new| [(new, 0), (new, 1), (new, 45)]) {
            let removed: usize = SAMPLE[start..].chars().take(removed).map(char::len_utf8).sum();
            check_edit(&grammar, SAMPLE, start..start + removed, new);
        }
    }
}

#[test]
fn an_edit_to_the_braces_in_a_template_literal_reaches_the_lines_below() {
    let grammar = grammar();
    let text = "```js\n`${f({\na: `${{\n}}`\n})}\n`\n```\nb";
    for start in 0..text.len() {
        for (new, removed) in [("", 1), ("{", 0), ("}", 0), ("`", 0), ("${", 0), ("\n", 0)] {
            check_edit(&grammar, text, start..start + removed, new);
        }
    }
}

#[test]
fn an_edit_with_a_bad_range_is_refused() {
    let grammar = grammar();
    let mut page = Page::new(&grammar, "aé\nb").unwrap();
    let lines = page.lines().to_vec();
    for (start, end) in [(2, 3), (1, 2), (2, 2), (4, 1), (0, 6), (6, 6)] {
        let error = page.edit(&grammar, start..end, "x").expect_err("it's refused");
        assert_eq!(
            error.to_string(),
            format!("the range {start}..{end} is backward, past the end or inside a character")
        );
        assert!(page.text() == "aé\nb" && page.lines() == lines);
    }

    page.edit(&grammar, 5..5, "c").unwrap();
    page.edit(&grammar, 1..3, "e").unwrap();
    assert_same_as_new(&grammar, &page, "ae\nbc");
}

/// A browser can send any two numbers.
#[test]
fn every_edit_gives_the_edited_page_or_changes_nothing() {
    let grammar = grammar();
    for text in ["", "é", "\u{FEFF}<lua>€\r\n'😀\n\n</lua>é"] {
        let edges: Vec<_> = text.char_indices().map(|(at, _)| at).chain([text.len()]).collect();
        let offsets = (0..text.len() + 3).chain([isize::MAX as usize, usize::MAX]);
        for (start, end) in offsets.clone().flat_map(|it| offsets.clone().map(move |end| (it, end)))
        {
            for new in ["", "é", "\n'"] {
                let mut page = Page::new(&grammar, text).unwrap();
                let is_good = edges.contains(&start) && edges.contains(&end) && start <= end;
                let is_accepted = page.edit(&grammar, start..end, new).is_ok();
                assert_eq!(is_accepted, is_good, "{start}..{end} of {text:?}");

                let expected = if is_good {
                    [&text[..start], new, &text[end..]].concat()
                } else {
                    text.into()
                };
                assert_same_as_new(&grammar, &page, &expected);
            }
        }
    }
}
