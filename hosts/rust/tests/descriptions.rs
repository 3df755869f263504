//! Checks the wiki's descriptions, on pages whose colors an author would know.
mod common;

use common::{color_of, colors, ends_with_heading, grammar, joinings, show_colors, SAMPLE};
use preview::languages;
use stet_nestlight::{Grammar, Label};

#[test]
fn a_template_can_be_commented_out_inside_another() {
    let page = "{{Infobox\n<!-- | icon = {{icon|ice}} -->\n| damage = 3\n}}\nprose";
    assert_eq!(color_of(page, "-->"), "template Comment");
    assert_eq!(color_of(page, "3"), "template Number");
    assert_eq!(color_of(page, "prose"), "wiki Text");
}

/// Unlike a tag or a fence, a bracket is ordinary text in a comment, a string or another language.
#[test]
fn brackets_that_are_hidden_change_no_colors() {
    let brackets = [("{{a|", "}}"), ("{{{a|", "}}}"), ("\n```ini\na = \"{{a|", "}}\"\n```\n")];
    let hiders = [
        ("<!--", "-->"),
        ("<!--\n", "\n-->"),
        ("<nowiki>", "</nowiki>"),
        ("<lua>--[[", "]]</lua>"),
        ("<lua>'", "'</lua>"),
        ("<script>/*", "*/</script>"),
        ("\n```ini\n;", "\n```\n"),
    ];

    let grammar = grammar();
    for outer in [("", "")].iter().chain(&brackets) {
        for inner in &brackets {
            for hider in &hiders {
                let page = |hidden| {
                    [outer.0, inner.0, hider.0, hidden, hider.1, "|1", inner.1, "|2", outer.1, "3"]
                        .concat()
                };
                for hidden in ["{{", "}}", "{{{", "}}}", "{{b}}", "{{{b}}}", "}}}}}}"] {
                    let same = page(&"xxxxxxx"[..hidden.len()]);
                    let page = page(hidden);
                    assert!(colors(&grammar, &page) == colors(&grammar, &same), "{page:?}");
                }
            }
        }
    }
}

#[test]
fn a_tab_can_follow_a_closing_fence() {
    assert_eq!(color_of("```lua\nreturn\n```\t\nprose", "prose"), "wiki Text");
}

#[test]
fn tabs_are_colored_as_spaces_would_be() {
    let grammar = grammar();
    for at in (0..=SAMPLE.len()).filter(|&at| SAMPLE.is_char_boundary(at)) {
        let page = |blanks| [&SAMPLE[..at], blanks, &SAMPLE[at..]].concat();
        for (tabs, spaces) in [("\t", " "), (" \t ", "   ")] {
            let is_same = colors(&grammar, &page(tabs)) == colors(&grammar, &page(spaces));
            assert!(is_same, "{tabs:?} after {:?}", SAMPLE[..at].lines().last());
        }
    }
}

#[test]
fn an_unclosed_fence_leaves_a_longer_closer_to_the_fence_around_it() {
    assert_eq!(
        show_colors("````wiki\n```lua\nend\n````\nafter\n```\nx\n````\nx"),
        "wiki.Delimiter(````wiki)\nwiki.Delimiter(```lua)lua.Text(\n)lua.Keyword(end)lua.Text(\n)\
         wiki.Delimiter(````)\nafter\nwiki.Delimiter(```)plain.Text(\nx\n````\nx)"
    );
    assert_eq!(
        show_colors("```lua\nend\n````\nend\n```\nend"),
        "wiki.Delimiter(```lua)lua.Text(\n)lua.Keyword(end)lua.Text(\n````\n)lua.Keyword(end)\
         lua.Text(\n)wiki.Delimiter(```)\nend"
    );
}

/// Rule 5 of NOTES.md, for every block whose marker the author chooses.
#[test]
fn a_block_ends_at_its_own_marker_and_no_other() {
    // Each has a `#` where the marker goes, and then what the marker is made of.
    let blocks = [
        ("#lua\n", "#", "`"),
        ("#\n", "# \t", "`"),
        ("{{a|\n#wiki\n```````````js\n", "#\n}}", "`"),
        ("<lua>[#[", "]#]</lua>", "="),
        ("```ini\n<<#\n", "#\n```", "A"),
    ];

    for (open, close, char) in blocks {
        for (opened, closed) in (3..8).flat_map(|opened| (1..10).map(move |it| (opened, it))) {
            let open = open.replace('#', &char.repeat(opened));
            let page = format!("{open}\n{}\nafter", close.replace('#', &char.repeat(closed)));
            assert_eq!(color_of(&page, "after") == "wiki Text", opened == closed, "{page:?}");
        }
    }
}

#[test]
fn inline_code_at_the_start_of_a_line_is_no_fence() {
    assert_eq!(
        show_colors("```x``` is code\n{{a}}"),
        "```x``` is code\nwiki.Delimiter({{)template.Text(a)wiki.Delimiter(}})"
    );
}

#[test]
fn a_line_is_a_fence_if_its_only_backticks_are_three_or_more_at_its_start() {
    let grammar = grammar();
    for line in joinings(&["`", "```", "lua", " ", "é"], 5) {
        let is_fence = line.starts_with("```") && !line.trim_start_matches('`').contains('`');
        for before in ["", "{{a|\n"] {
            let page = format!("{before}{line}\n`");
            let colors = colors(&grammar, &page);
            assert_eq!(colors[before.len()].0 == Label::Delimiter, is_fence, "{page:?}");
            assert_eq!(colors[before.len()].1 != colors[page.len() - 1].1, is_fence, "{page:?}");
        }
    }
}

#[test]
fn a_fence_looks_for_another_backtick_as_far_as_max_run() {
    let page = |gap| format!("```lua{}`\nend", " ".repeat(gap));
    assert_eq!(color_of(&page(256), "end"), "wiki Text");
    assert_eq!(color_of(&page(257), "end"), "lua Keyword");
}

#[test]
fn a_tag_that_closes_itself_opens_nothing() {
    let after = " end wiki.Delimiter({{)template.Text(a)wiki.Delimiter(}})";
    assert_eq!(show_colors("<lua/> end {{a}}"), format!("<lua/>{after}"));
    assert_eq!(
        show_colors("<syntaxhighlight lang=\"lua\" /> end {{a}}"),
        format!("<syntaxhighlight langwiki.Punctuation(=)\"lua\" />{after}")
    );
    assert_eq!(color_of("<script src=\"a/b.js\">if</script>", "if"), "js Keyword");
}

/// The tags that can have attributes.
const TAGS: [&str; 4] = ["lua", "script", "syntaxhighlight", "SyntaxHighlight"];

/// Whether the page is colored as it would be if its first `<` were a mere `(`.
fn is_ordinary_text(grammar: &Grammar, page: &str) -> bool {
    colors(grammar, page) == colors(grammar, &page.replacen('<', "(", 1))
}

#[test]
fn a_tag_is_ordinary_text_just_if_a_slash_ends_it_or_follows_its_name() {
    let grammar = grammar();
    for attributes in joinings(&["/", " ", " lang=lua", " lang='js'", " src=\"a/é\""], 3) {
        for (before, name) in ["", "{{a|"].iter().flat_map(|it| TAGS.map(|name| (it, name))) {
            let page = format!("{before}<{name}{attributes}>if/>\n{{{{a}}}}");
            let has_slash = attributes.starts_with('/') || attributes.ends_with('/');
            assert_eq!(is_ordinary_text(&grammar, &page), has_slash, "{page:?}");
        }
    }
}

/// The `lang=` and the `>` can each be `max_run` bytes further on.
#[test]
fn the_longest_tags_can_close_themselves() {
    let grammar = grammar();
    for tag in [format!("<lua{:255}", ""), format!("<syntaxhighlight{:256}lang=lua{:255}", "", "")]
    {
        assert_eq!(color_of(&format!("{tag} >end"), "end"), "lua Keyword");
        assert!(is_ordinary_text(&grammar, &format!("{tag}/>end")), "{tag:?}");
    }
}

#[test]
fn wiki_text_goes_on_after_a_run_of_braces() {
    assert_eq!(
        show_colors("{{#if:x|{{{!}} class=a}} after"),
        "wiki.Delimiter({{)template.Keyword(#if)template.Punctuation(:)template.Text(x)\
         template.Punctuation(|)template.Text({)template.Delimiter({{)template.Text(!)\
         template.Delimiter(}})template.Text( class)template.Punctuation(=)template.Text(a)\
         wiki.Delimiter(}}) after"
    );
    assert_eq!(
        show_colors("{{{{{1}}}|a}} after"),
        "wiki.Delimiter({{)template.Delimiter({{{)template.Number(1)template.Delimiter(}}})\
         template.Punctuation(|)template.Text(a)wiki.Delimiter(}}) after"
    );
    assert_eq!(
        show_colors("{{{{1}}}: 2}"),
        "{wiki.Delimiter({{{)template.Number(1)wiki.Delimiter(}}}): 2}"
    );

    let substituted = "{{{{{|safesubst:}}}#if:x|y}} after";
    assert_eq!(color_of(substituted, "#if"), "template Keyword");
    assert_eq!(color_of(substituted, " after"), "wiki Text");
    assert_eq!(color_of("{{{{a}}|b}} after", " after"), "wiki Text");
    assert_eq!(color_of("{{{!}} after", " after"), "wiki Text");
}

#[test]
fn a_run_of_braces_can_begin_with_a_parameter() {
    assert_eq!(
        show_colors("{{{{{a}}|b}}} after"),
        "wiki.Delimiter({{{)template.Delimiter({{)template.Text(a)template.Delimiter(}})\
         template.Punctuation(|)template.Text(b)wiki.Delimiter(}}}) after"
    );
    assert_eq!(
        show_colors("{{{1|<!--}}-->}}} after"),
        "wiki.Delimiter({{{)template.Number(1)template.Punctuation(|)template.Comment(<!--}}-->)\
         wiki.Delimiter(}}}) after"
    );
    assert_eq!(
        show_colors("{{{{{{1}}}}}} after"),
        "wiki.Delimiter({{{)template.Delimiter({{{)template.Number(1)template.Delimiter(}}})\
         wiki.Delimiter(}}}) after"
    );
}

/// Splits a run of opening braces as README.md says: 1 is text, 2 a template and 3 a parameter.
fn split_run(size: usize, rest_of_line: &str) -> Vec<usize> {
    if size > 5 {
        return [vec![3], split_run(size - 3, rest_of_line)].concat();
    }
    if size < 3 {
        return vec![size];
    }

    let next = rest_of_line.trim_start_matches(|char| !"{}<".contains(char));
    let last = if next.starts_with("}}") && !next.starts_with("}}}") { 2 } else { 3 };
    [size - last, last].into_iter().filter(|&size| size > 0).collect()
}

/// Colors a page whose only markup is braces, a whole run at a time.
fn colors_of_braces(mut page: &str) -> Vec<(Label, usize)> {
    let mut colors = Vec::new();
    let mut open: Vec<usize> = Vec::new();
    let language = |open: &[usize]| if open.is_empty() { 0 } else { 1 };
    while !page.is_empty() {
        let before = colors.len();
        let rest = page.trim_start_matches('{');
        if page.starts_with("{{") {
            for size in split_run(page.len() - rest.len(), rest.lines().next().unwrap_or("")) {
                let label = if size == 1 { Label::Text } else { Label::Delimiter };
                colors.extend(vec![(label, language(&open)); size]);
                open.extend(Some(size).filter(|&size| size > 1));
            }
        } else if let Some(size) = open.pop_if(|size| page.starts_with(&"}".repeat(*size))) {
            colors.extend(vec![(Label::Delimiter, language(&open)); size]);
        } else {
            colors.push((Label::Text, language(&open)));
        }
        page = &page[colors.len() - before..];
    }
    colors
}

#[test]
fn every_run_of_braces_is_split_by_the_one_rule() {
    let grammar = grammar();
    for rest in joinings(&["{", "}", "}}", "<", "a", "\n"], 5) {
        for (before, size) in ["", "{{a "].iter().flat_map(|it| (1..12).map(move |n| (it, n))) {
            let page = format!("{before}{}{rest} }}}}a}}}}}}a}}}}a", "{".repeat(size));
            assert!(colors(&grammar, &page) == colors_of_braces(&page), "{page:?}");
        }
    }
}

/// This doesn't use the rule. Each page is what an author would mean by its braces.
#[test]
fn a_template_or_a_parameter_can_be_named_by_another() {
    let brackets = [("{{", "}}"), ("{{{", "}}}")];
    for (outer, inner) in brackets.iter().flat_map(|outer| brackets.map(|inner| (outer, inner))) {
        for (before, after) in [("", ""), ("{{c|", "|d}}"), ("{ ", " }")] {
            let page =
                [before, outer.0, inner.0, "a|é", inner.1, "|b", outer.1, after, "z"].concat();
            assert_eq!(color_of(&page, "b"), "template Text", "{page:?}");
            assert_eq!(color_of(&page, "z"), "wiki Text", "{page:?}");
        }
    }
}

#[test]
fn a_run_of_braces_looks_for_its_closer_as_far_as_max_run() {
    let grammar = grammar();
    for (size, closer) in (3..9).flat_map(|size| [(size, "}}"), (size, "}}}")]) {
        let page = |gap: &str| format!("{}{gap}{closer}a}}}}}}a", "{".repeat(size));
        let (near, far) = (page(&"a".repeat(256)), page(&"a".repeat(257)));
        assert!(colors(&grammar, &near) == colors_of_braces(&near), "{near:?}");
        assert!(colors(&grammar, &far) == colors_of_braces(&far.replacen('a', "<", 1)), "{far:?}");
    }
}

#[test]
fn a_tag_that_goes_on_to_the_next_line_opens_a_plain_block() {
    assert_eq!(
        show_colors("<syntaxhighlight\n  lang=\"lua\">\ns = \"{{\"\n</syntaxhighlight>\nafter"),
        "wiki.Delimiter(<syntaxhighlight)plain.Text(\n  lang=\"lua\">\ns = \"{{\"\n)\
         wiki.Delimiter(</syntaxhighlight>)\nafter"
    );
}

#[test]
fn a_tag_can_be_broken_anywhere_after_its_name() {
    let grammar = grammar();
    let plain = languages::all().iter().position(|language| language.name == "plain").unwrap();
    let attributes = " lang=\"lua\" src='a/é' {{b}} ";
    for (at, _) in attributes.char_indices() {
        for (name, line_break) in TAGS.iter().flat_map(|name| [(name, "\n"), (name, "\r\n")]) {
            for (before, around) in [("", 0), ("{{a ", 1)] {
                let (open, close) = (format!("<{name}"), format!("</{name}>"));
                let (head, tail) = attributes.split_at(at);
                let inside = [head, line_break, tail, ">if '{{ <!-- }}\n```\n"].concat();
                let page = [before, &open, &inside, &close, "z"].concat();

                let expected = [
                    vec![(Label::Delimiter, around); open.len()],
                    vec![(Label::Text, plain); inside.len()],
                    vec![(Label::Delimiter, around); close.len()],
                    vec![(Label::Text, around)],
                ];
                assert!(colors(&grammar, &page)[before.len()..] == expected.concat(), "{page:?}");
            }
        }
    }
}

#[test]
fn only_a_tag_that_is_seen_to_reach_the_end_of_its_line_goes_on() {
    let grammar = grammar();
    let blanks = |size| " ".repeat(size);
    for name in TAGS {
        assert_eq!(color_of(&format!("<{name}{}\nz", blanks(256)), "z"), "plain Text");
        for rest in ["s", "é", " a <b", &blanks(257), &(blanks(257) + ">"), &(blanks(257) + "/>")]
        {
            assert!(is_ordinary_text(&grammar, &format!("<{name}{rest}\nz")), "{name}{rest}");
        }
    }
}

#[test]
fn a_placeholder_opens_no_block() {
    let line = "Save <script-name>.js, <lua@example.org> or <lua-x\n";
    assert_eq!(show_colors(line), line);
    assert!(ends_with_heading(&grammar(), &format!("{line}== After ==")));

    assert_eq!(color_of("<LUA\tid=a>end</lua>", "end"), "lua Keyword");
    assert_eq!(
        show_colors("<lua\n>end</lua>"),
        "wiki.Delimiter(<lua)plain.Text(\n>end)wiki.Delimiter(</lua>)"
    );
}

#[test]
fn a_name_begins_a_tag_just_before_a_blank_a_closing_bracket_or_the_line_break() {
    let grammar = grammar();
    for next in (0..128).map(char::from).chain(['é', '\u{A0}', '\u{2028}']) {
        for (before, name) in ["", "{{a|"].iter().flat_map(|it| TAGS.map(|name| (it, name))) {
            for rest in ["", "x", ">", "x>", " lang=lua>"] {
                let page = format!("{before}<{name}{next}{rest}\nif");
                let is_tag = " \t>\n".contains(next) || (next, rest) == ('\r', "");
                assert_eq!(is_ordinary_text(&grammar, &page), !is_tag, "{page:?}");
            }
        }
    }
}

#[test]
fn a_template_literal_can_hold_another() {
    let page = "```js\nconst html = `\n  ${names.map(n => `<li>${n}'s blade</li>`).join(\"\")}\n\
                `;\n```\n== After ==";
    assert!(ends_with_heading(&grammar(), page));
    assert!(show_colors(page).contains(
        "js.String(`\n  )js.Delimiter(${)js.Text(names)js.Punctuation(.)js.Text(map)\
         js.Punctuation(()js.Text(n )js.Punctuation(=>)js.Text( )js.String(`<li>)\
         js.Delimiter(${)js.Text(n)js.Delimiter(})js.String('s blade</li>`)js.Punctuation().)\
         js.Text(join)js.Punctuation(()js.String(\"\")js.Punctuation())js.Delimiter(})\
         js.String(\n`)js.Punctuation(;)js.Text(\n)wiki.Delimiter(```)\n"
    ));
}

#[test]
fn braces_pair_up_in_the_code_of_a_template_literal() {
    assert_eq!(
        show_colors(r#"<script>`a ${f({b: "}"}, /*}*/ 1)} \${c}`; let d</script>"#),
        "wiki.Delimiter(<script>)js.String(`a )js.Delimiter(${)js.Text(f)js.Punctuation(({)\
         js.Text(b)js.Punctuation(:)js.Text( )js.String(\"}\")js.Punctuation(},)js.Text( )\
         js.Comment(/*}*/)js.Text( )js.Number(1)js.Punctuation())js.Delimiter(})js.String( )\
         js.Escape(\\$)js.String({c}`)js.Punctuation(;)js.Text( )js.Keyword(let)js.Text( d)\
         wiki.Delimiter(</script>)"
    );
}

#[test]
fn a_sample_can_be_cut_short_in_a_template_literal() {
    for (sample, closer) in [
        ("```js\nlet a = `cut\n", "```"),
        ("```js\n`${ `${\n", "```"),
        ("<script>`${ { \"", "</script>"),
    ] {
        let page = format!("{sample}{closer}\n== After ==");
        assert!(show_colors(&page).contains(&format!("wiki.Delimiter({closer})\n")), "{page:?}");
        assert!(ends_with_heading(&grammar(), &page), "{page:?}");
    }
}

#[test]
fn a_sample_has_the_language_of_its_own_lang() {
    for attributes in
        [r#"lang = "lua""#, r#"xml:lang="en" lang="lua""#, "language=\"js\"\tLANG= lua"]
    {
        let tag = format!("<syntaxhighlight {attributes}>");
        let page = format!("{tag}s = \"</syntaxhighlight> {{{{\"</syntaxhighlight>\n== After ==");
        assert!(
            show_colors(&page).starts_with(&format!(
                "wiki.Delimiter({tag})lua.Text(s )lua.Punctuation(=)lua.Text( )\
             lua.String(\"</syntaxhighlight> {{{{\")wiki.Delimiter(</syntaxhighlight>)\n"
            )),
            "{page:?}"
        );
        assert!(ends_with_heading(&grammar(), &page), "{page:?}");
    }
}

#[test]
fn a_sample_takes_no_language_from_another_attribute_or_tag() {
    let sample = r#"<syntaxhighlight data-lang="js">let</syntaxhighlight>"#;
    assert_eq!(color_of(sample, "let"), "plain Text");

    let grammar = grammar();
    let prose = "Use the <syntaxhighlight tag, or <span lang=\"fr\">oui</span>\n== After ==";
    assert!(colors(&grammar, prose).iter().all(|it| it.0 != Label::Delimiter && it.1 == 0));
    assert!(ends_with_heading(&grammar, prose));
}

/// Returns the language that a tag's attributes choose, by README.md's words.
fn chosen_language(attributes: &str) -> String {
    let attributes = attributes.to_ascii_lowercase().replace('\t', " ");
    let mut after_each_lang = attributes.match_indices(" lang").map(|it| &attributes[it.0 + 5..]);
    let value = after_each_lang.find_map(|rest| rest.trim_start().strip_prefix('=')).unwrap_or("");
    let value = value.trim_start().trim_start_matches(['"', '\'']);
    let name = value.split(|char: char| !char.is_ascii_alphabetic()).next().unwrap();
    if ["lua", "js"].contains(&name) { name } else { "plain" }.into()
}

#[test]
fn any_attributes_choose_the_language_by_their_first_lang() {
    let (grammar, languages) = (grammar(), languages::all());
    let parts = [" ", "\t", " lang", "LANG", "=", "=js", "\"", "Lua", "-", "<"];
    for attributes in joinings(&parts, 5) {
        let attributes = format!(" {attributes}");
        for attributes in [attributes.clone() + " lang=lua", attributes] {
            let page = format!("<syntaxhighlight{attributes}>z");
            assert_eq!(is_ordinary_text(&grammar, &page), attributes.contains('<'), "{page:?}");
            if !attributes.contains('<') {
                let (_, language) = colors(&grammar, &page)[page.len() - 1];
                assert_eq!(languages[language].name, chosen_language(&attributes), "{page:?}");
            }
        }
    }
}

/// Each `#` is a gap of blanks.
#[test]
fn each_gap_in_a_tag_can_be_as_long_as_max_run() {
    let grammar = grammar();
    for attributes in ["#lang=lua", " lang#=lua", " lang=#lua", " lang=lua#"] {
        let page =
            |gap| format!("<syntaxhighlight{}>end", attributes.replace('#', &" ".repeat(gap)));
        assert_eq!(color_of(&page(256), "end"), "lua Keyword", "{attributes}");
        assert!(is_ordinary_text(&grammar, &page(257)), "{attributes}");
    }
}

#[test]
fn twenty_template_literals_inside_one_another_go_over_the_limit() {
    let page = |depth| format!("<script>{}</script>a", "`${".repeat(depth));
    let open = format!("wiki.Delimiter(<script>){}", "js.String(`)js.Delimiter(${)".repeat(19));
    assert_eq!(show_colors(&page(19)), format!("{open}wiki.Delimiter(</script>)a"));
    assert_eq!(show_colors(&page(20)), format!("{open}js.String(`)js.OverLimit(${{</script>a)"));
}

#[test]
fn a_long_marker_opens_a_string_or_goes_over_the_limit_or_is_code() {
    let bracket = |size| format!("[{}[", "=".repeat(size));
    for (size, expected) in [
        (128, format!("lua.String({}</lua>z)", bracket(128))),
        (129, format!("lua.OverLimit({}</lua>z)", bracket(129))),
        (257, format!("lua.Punctuation({})wiki.Delimiter(</lua>)z", bracket(257))),
    ] {
        let page = format!("<lua>{}</lua>z", bracket(size));
        assert_eq!(show_colors(&page), format!("wiki.Delimiter(<lua>){expected}"));
    }
}

#[test]
fn a_tag_ends_at_its_first_closing_bracket_even_in_quotes() {
    assert_eq!(
        show_colors(r#"<lua a=">">end</lua>z"#),
        r#"wiki.Delimiter(<lua a=">)lua.String(">end</lua>z)"#
    );
}

#[test]
fn a_sign_is_no_part_of_a_number() {
    assert_eq!(
        show_colors("<lua>1e-5 -2.5</lua>"),
        "wiki.Delimiter(<lua>)lua.Number(1e)lua.Punctuation(-)lua.Number(5)lua.Text( )\
         lua.Punctuation(-)lua.Number(2.5)wiki.Delimiter(</lua>)"
    );
}

#[test]
fn a_settings_string_outlives_its_line_while_a_template_is_open_in_it() {
    assert_eq!(
        show_colors("```ini\na = \"{{b\"\nc}}\"\n```\nz"),
        "wiki.Delimiter(```ini)ini.Text(\na )ini.Punctuation(=)ini.Text( )ini.String(\")\
         ini.Delimiter({{)template.Text(b\"\nc)ini.Delimiter(}})ini.String(\")ini.Text(\n)\
         wiki.Delimiter(```)\nz"
    );
}
