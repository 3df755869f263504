//! Checks where the wiki's fences open and close.
mod common;

use common::{color_of, colors, grammar, joinings, show_colors};
use stet_nestlight::Label;

#[test]
fn a_tab_can_follow_a_closing_fence() {
    assert_eq!(color_of("```lua\nreturn\n```\t\nprose", "prose"), "wiki Text");
}

#[test]
fn an_unclosed_fence_leaves_a_longer_closer_to_the_fence_around_it() {
    assert_eq!(
        show_colors("````wiki\n```lua\nend\n````\nafter\n```\nx\n````\nx"),
        "wiki.Delimiter(````wiki)\nwiki.Delimiter(```lua)lua.Text(\n)lua.Keyword(end)lua.Text(\n)\
         wiki.Delimiter(````)\nafter\nwiki.Delimiter(```)plain.Text(\nx\n````\nx)"
    );
    assert_eq!(
        show_colors("```lua\nend\n````\nend\n```\nend"),
        "wiki.Delimiter(```lua)lua.Text(\n)lua.Keyword(end)lua.Text(\n````\n)lua.Keyword(end)\
         lua.Text(\n)wiki.Delimiter(```)\nend"
    );
}

#[test]
fn inline_code_at_the_start_of_a_line_is_no_fence() {
    assert_eq!(
        show_colors("```x``` is code\n{{a}}"),
        "```x``` is code\nwiki.Delimiter({{)template.Text(a)wiki.Delimiter(}})"
    );
}

#[test]
fn a_line_is_a_fence_if_its_only_backticks_are_three_or_more_at_its_start() {
    let grammar = grammar();
    for line in joinings(&["`", "```", "lua", " ", "é"], 5) {
        let is_fence = line.starts_with("```") && !line.trim_start_matches('`').contains('`');
        for before in ["", "{{a|\n"] {
            let page = format!("{before}{line}\n`");
            let colors = colors(&grammar, &page);
            assert_eq!(colors[before.len()].0 == Label::Delimiter, is_fence, "{page:?}");
            assert_eq!(colors[before.len()].1 != colors[page.len() - 1].1, is_fence, "{page:?}");
        }
    }
}

#[test]
fn a_fence_looks_for_another_backtick_as_far_as_max_run() {
    let page = |gap| format!("```lua{}`\nend", " ".repeat(gap));
    assert_eq!(color_of(&page(256), "end"), "wiki Text");
    assert_eq!(color_of(&page(257), "end"), "lua Keyword");
}
