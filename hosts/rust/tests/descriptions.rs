//! Checks the wiki's descriptions, on pages whose colors an author would know.
use preview::{languages, page::Page};
use stet_nestlight::{Grammar, Label, Limits};

fn grammar() -> Grammar {
    Grammar::new(&languages::all(), &Limits::with_defaults()).unwrap()
}

/// Returns each byte's label and language.
fn colors(grammar: &Grammar, text: &str) -> Vec<(Label, usize)> {
    let page = Page::new(grammar, text).unwrap();
    let spans = page.lines().iter().flat_map(|line| &line.spans);
    spans.flat_map(|span| vec![(span.label, span.language); span.end - span.start]).collect()
}

/// Returns the language and the label of the last place where the text has `word`.
fn color_of(text: &str, word: &str) -> String {
    let (label, language) = colors(&grammar(), text)[text.rfind(word).unwrap()];
    format!("{} {label:?}", languages::all()[language].name)
}

#[test]
fn a_template_can_be_commented_out_inside_another() {
    let page = "{{Infobox\n<!-- | icon = {{icon|ice}} -->\n| damage = 3\n}}\nprose";
    assert_eq!(color_of(page, "-->"), "template Comment");
    assert_eq!(color_of(page, "3"), "template Number");
    assert_eq!(color_of(page, "prose"), "wiki Text");
}
