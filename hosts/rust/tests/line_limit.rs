//! A `Page` keeps a checkpoint for each line, so it has at most 200,000 of them.
use preview::{languages, page::Page};
use stet_nestlight::{Grammar, Limits};

fn grammar() -> Grammar {
    Grammar::new(&languages::all(), &Limits::with_defaults()).unwrap()
}

#[test]
fn a_page_of_too_many_lines_is_refused() {
    let grammar = grammar();
    assert_eq!(Page::new(&grammar, &"\n".repeat(199_999)).unwrap().lines().len(), 200_000);
    for breaks in [200_000, 2 << 20] {
        let error = Page::new(&grammar, &"\n".repeat(breaks)).err().expect("it's refused");
        assert_eq!(error.to_string(), "a page can have at most 200000 lines");
    }
}

#[test]
fn an_edit_that_would_make_too_many_lines_is_refused() {
    let grammar = grammar();
    let text = "\n".repeat(199_999);
    let mut page = Page::new(&grammar, &text).unwrap();
    let lines = page.lines().to_vec();

    let error = page.edit(&grammar, 5..5, "\n").expect_err("it's refused");
    assert_eq!(error.to_string(), "a page can have at most 200000 lines");
    assert!(page.text() == text && page.lines() == lines);

    page.edit(&grammar, 5..6, "a\n").unwrap();
    assert_eq!((&page.text()[4..8], page.lines().len()), ("\na\n\n", 200_000));
}
