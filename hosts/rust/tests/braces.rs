//! Checks the wiki's templates and parameters, and how a run of braces is split among them.
mod common;

use common::{color_of, colors, grammar, joinings, show_colors};
use stet_nestlight::Label;

#[test]
fn a_template_can_be_commented_out_inside_another() {
    let page = "{{Infobox\n<!-- | icon = {{icon|ice}} -->\n| damage = 3\n}}\nprose";
    assert_eq!(color_of(page, "-->"), "template Comment");
    assert_eq!(color_of(page, "3"), "template Number");
    assert_eq!(color_of(page, "prose"), "wiki Text");
}

/// Unlike a tag or a fence, a bracket is ordinary text in a comment, a string or another language.
#[test]
fn brackets_that_are_hidden_change_no_colors() {
    let brackets = [("{{a|", "}}"), ("{{{a|", "}}}"), ("\n```ini\na = \"{{a|", "}}\"\n```\n")];
    let hiders = [
        ("<!--", "-->"),
        ("<!--\n", "\n-->"),
        ("<nowiki>", "</nowiki>"),
        ("<lua>--[[", "]]</lua>"),
        ("<lua>'", "'</lua>"),
        ("<script>/*", "*/</script>"),
        ("\n```ini\n;", "\n```\n"),
    ];

    let grammar = grammar();
    for outer in [("", "")].iter().chain(&brackets) {
        for inner in &brackets {
            for hider in &hiders {
                let page = |hidden| {
                    [outer.0, inner.0, hider.0, hidden, hider.1, "|1", inner.1, "|2", outer.1, "3"]
                        .concat()
                };
                for hidden in ["{{", "}}", "{{{", "}}}", "{{b}}", "{{{b}}}", "}}}}}}"] {
                    let same = page(&"xxxxxxx"[..hidden.len()]);
                    let page = page(hidden);
                    assert!(colors(&grammar, &page) == colors(&grammar, &same), "{page:?}");
                }
            }
        }
    }
}

#[test]
fn wiki_text_goes_on_after_a_run_of_braces() {
    assert_eq!(
        show_colors("{{#if:x|{{{!}} class=a}} after"),
        "wiki.Delimiter({{)template.Keyword(#if)template.Punctuation(:)template.Text(x)\
         template.Punctuation(|)template.Text({)template.Delimiter({{)template.Text(!)\
         template.Delimiter(}})template.Text( class)template.Punctuation(=)template.Text(a)\
         wiki.Delimiter(}}) after"
    );
    assert_eq!(
        show_colors("{{{{{1}}}|a}} after"),
        "wiki.Delimiter({{)template.Delimiter({{{)template.Number(1)template.Delimiter(}}})\
         template.Punctuation(|)template.Text(a)wiki.Delimiter(}}) after"
    );
    assert_eq!(
        show_colors("{{{{1}}}: 2}"),
        "{wiki.Delimiter({{{)template.Number(1)wiki.Delimiter(}}}): 2}"
    );

    let substituted = "{{{{{|safesubst:}}}#if:x|y}} after";
    assert_eq!(color_of(substituted, "#if"), "template Keyword");
    assert_eq!(color_of(substituted, " after"), "wiki Text");
    assert_eq!(color_of("{{{{a}}|b}} after", " after"), "wiki Text");
    assert_eq!(color_of("{{{!}} after", " after"), "wiki Text");
}

#[test]
fn a_run_of_braces_can_begin_with_a_parameter() {
    assert_eq!(
        show_colors("{{{{{a}}|b}}} after"),
        "wiki.Delimiter({{{)template.Delimiter({{)template.Text(a)template.Delimiter(}})\
         template.Punctuation(|)template.Text(b)wiki.Delimiter(}}}) after"
    );
    assert_eq!(
        show_colors("{{{1|<!--}}-->}}} after"),
        "wiki.Delimiter({{{)template.Number(1)template.Punctuation(|)template.Comment(<!--}}-->)\
         wiki.Delimiter(}}}) after"
    );
    assert_eq!(
        show_colors("{{{{{{1}}}}}} after"),
        "wiki.Delimiter({{{)template.Delimiter({{{)template.Number(1)template.Delimiter(}}})\
         wiki.Delimiter(}}}) after"
    );
}

/// Splits a run of opening braces as README.md says: 1 is text, 2 a template and 3 a parameter.
fn split_run(size: usize, rest_of_line: &str) -> Vec<usize> {
    if size > 5 {
        return [vec![3], split_run(size - 3, rest_of_line)].concat();
    }
    if size < 3 {
        return vec![size];
    }

    let next = rest_of_line.trim_start_matches(|char| !"{}<".contains(char));
    let last = if next.starts_with("}}") && !next.starts_with("}}}") { 2 } else { 3 };
    [size - last, last].into_iter().filter(|&size| size > 0).collect()
}

/// Colors a page whose only markup is braces, a whole run at a time.
fn colors_of_braces(mut page: &str) -> Vec<(Label, usize)> {
    let mut colors = Vec::new();
    let mut open: Vec<usize> = Vec::new();
    let language = |open: &[usize]| if open.is_empty() { 0 } else { 1 };
    while !page.is_empty() {
        let before = colors.len();
        let rest = page.trim_start_matches('{');
        if page.starts_with("{{") {
            for size in split_run(page.len() - rest.len(), rest.lines().next().unwrap_or("")) {
                let label = if size == 1 { Label::Text } else { Label::Delimiter };
                colors.extend(vec![(label, language(&open)); size]);
                open.extend(Some(size).filter(|&size| size > 1));
            }
        } else if let Some(size) = open.pop_if(|size| page.starts_with(&"}".repeat(*size))) {
            colors.extend(vec![(Label::Delimiter, language(&open)); size]);
        } else {
            colors.push((Label::Text, language(&open)));
        }
        page = &page[colors.len() - before..];
    }
    colors
}

#[test]
fn every_run_of_braces_is_split_by_the_one_rule() {
    let grammar = grammar();
    for rest in joinings(&["{", "}", "}}", "<", "a", "\n"], 5) {
        for (before, size) in ["", "{{a "].iter().flat_map(|it| (1..12).map(move |n| (it, n))) {
            let page = format!("{before}{}{rest} }}}}a}}}}}}a}}}}a", "{".repeat(size));
            assert!(colors(&grammar, &page) == colors_of_braces(&page), "{page:?}");
        }
    }
}

/// This doesn't use the rule. Each page is what an author would mean by its braces.
#[test]
fn a_template_or_a_parameter_can_be_named_by_another() {
    let brackets = [("{{", "}}"), ("{{{", "}}}")];
    for (outer, inner) in brackets.iter().flat_map(|outer| brackets.map(|inner| (outer, inner))) {
        for (before, after) in [("", ""), ("{{c|", "|d}}"), ("{ ", " }")] {
            let page =
                [before, outer.0, inner.0, "a|é", inner.1, "|b", outer.1, after, "z"].concat();
            assert_eq!(color_of(&page, "b"), "template Text", "{page:?}");
            assert_eq!(color_of(&page, "z"), "wiki Text", "{page:?}");
        }
    }
}

#[test]
fn a_run_of_braces_looks_for_its_closer_as_far_as_max_run() {
    let grammar = grammar();
    for (size, closer) in (3..9).flat_map(|size| [(size, "}}"), (size, "}}}")]) {
        let page = |gap: &str| format!("{}{gap}{closer}a}}}}}}a", "{".repeat(size));
        let (near, far) = (page(&"a".repeat(256)), page(&"a".repeat(257)));
        assert!(colors(&grammar, &near) == colors_of_braces(&near), "{near:?}");
        assert!(colors(&grammar, &far) == colors_of_braces(&far.replacen('a', "<", 1)), "{far:?}");
    }
}
