use preview::{languages, page::Page};
use stet_nestlight::{Grammar, Limits};

const SAMPLE: &str = include_str!("../sample.wiki");

fn grammar() -> Grammar {
    Grammar::new(&languages::all(), &Limits::with_defaults()).unwrap()
}

#[test]
fn an_edit_colors_only_the_lines_that_it_can_change() {
    let grammar = grammar();
    let mut page = Page::new(&grammar, "a\n<lua>\nx\ny\n</lua>\nb\nc").unwrap();
    assert_eq!(page.edit(&grammar, 8..9, "if").unwrap(), 2..3);

    // The comment runs to the closing tag, and the page is as it was after that.
    assert_eq!(page.edit(&grammar, 8..8, "--[[").unwrap(), 2..5);

    // A string hides the tag, so the whole rest of the page changes.
    assert_eq!(page.edit(&grammar, 8..10, "").unwrap(), 2..7);
}

#[test]
fn an_edited_page_is_colored_as_a_new_one_would_be() {
    let typed = ["", "\n", "\r\n\n", "\"", "\\", "{{", "}}", "]==]", "/*", "</lua>", "\n````\n"];
    let typed = [&typed[..], &["'''", "[[", "\n{|", "\n|}"]].concat();
    let grammar = grammar();
    for start in (0..=SAMPLE.len()).filter(|&at| SAMPLE.is_char_boundary(at)) {
        for (new, removed) in typed.iter().flat_map(|new| [(new, 0), (new, 1), (new, 45)]) {
            let removed: usize = SAMPLE[start..].chars().take(removed).map(char::len_utf8).sum();
            let mut page = Page::new(&grammar, SAMPLE).unwrap();
            page.edit(&grammar, start..start + removed, new).unwrap();
            assert_eq!(page.lines(), Page::new(&grammar, page.text()).unwrap().lines());
        }
    }
}
