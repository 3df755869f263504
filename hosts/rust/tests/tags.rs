//! Checks where the wiki's tags open and close, and which language a tag chooses.
mod common;

use common::{color_of, colors, ends_with_heading, grammar, joinings, show_colors};
use preview::languages;
use stet_nestlight::{Grammar, Label};

/// The tags that can have attributes.
const TAGS: [&str; 4] = ["lua", "script", "syntaxhighlight", "SyntaxHighlight"];

/// Whether the page is colored as it would be if its first `<` were a mere `(`.
fn is_ordinary_text(grammar: &Grammar, page: &str) -> bool {
    colors(grammar, page) == colors(grammar, &page.replacen('<', "(", 1))
}

#[test]
fn a_tag_that_closes_itself_opens_nothing() {
    let after = " end wiki.Delimiter({{)template.Text(a)wiki.Delimiter(}})";
    assert_eq!(show_colors("<lua/> end {{a}}"), format!("<lua/>{after}"));
    assert_eq!(
        show_colors("<syntaxhighlight lang=\"lua\" /> end {{a}}"),
        format!("<syntaxhighlight langwiki.Punctuation(=)\"lua\" />{after}")
    );
    assert_eq!(color_of("<script src=\"a/b.js\">if</script>", "if"), "js Keyword");
}

#[test]
fn a_tag_is_ordinary_text_just_if_a_slash_ends_it_or_follows_its_name() {
    let grammar = grammar();
    for attributes in joinings(&["/", " ", " lang=lua", " lang='js'", " src=\"a/é\""], 3) {
        for (before, name) in ["", "{{a|"].iter().flat_map(|it| TAGS.map(|name| (it, name))) {
            let page = format!("{before}<{name}{attributes}>if/>\n{{{{a}}}}");
            let has_slash = attributes.starts_with('/') || attributes.ends_with('/');
            assert_eq!(is_ordinary_text(&grammar, &page), has_slash, "{page:?}");
        }
    }
}

/// The `lang=` and the `>` can each be `max_run` bytes further on.
#[test]
fn the_longest_tags_can_close_themselves() {
    let grammar = grammar();
    for tag in [format!("<lua{:255}", ""), format!("<syntaxhighlight{:256}lang=lua{:255}", "", "")]
    {
        assert_eq!(color_of(&format!("{tag} >end"), "end"), "lua Keyword");
        assert!(is_ordinary_text(&grammar, &format!("{tag}/>end")), "{tag:?}");
    }
}

#[test]
fn a_tag_that_goes_on_to_the_next_line_opens_a_plain_block() {
    assert_eq!(
        show_colors("<syntaxhighlight\n  lang=\"lua\">\ns = \"{{\"\n</syntaxhighlight>\nafter"),
        "wiki.Delimiter(<syntaxhighlight)plain.Text(\n  lang=\"lua\">\ns = \"{{\"\n)\
         wiki.Delimiter(</syntaxhighlight>)\nafter"
    );
}

#[test]
fn a_tag_can_be_broken_anywhere_after_its_name() {
    let grammar = grammar();
    let plain = languages::all().iter().position(|language| language.name == "plain").unwrap();
    let attributes = " lang=\"lua\" src='a/é' {{b}} ";
    for (at, _) in attributes.char_indices() {
        for (name, line_break) in TAGS.iter().flat_map(|name| [(name, "\n"), (name, "\r\n")]) {
            for (before, around) in [("", 0), ("{{a ", 1)] {
                let (open, close) = (format!("<{name}"), format!("</{name}>"));
                let (head, tail) = attributes.split_at(at);
                let inside = [head, line_break, tail, ">if '{{ <!-- }}\n```\n"].concat();
                let page = [before, &open, &inside, &close, "z"].concat();

                let expected = [
                    vec![(Label::Delimiter, around); open.len()],
                    vec![(Label::Text, plain); inside.len()],
                    vec![(Label::Delimiter, around); close.len()],
                    vec![(Label::Text, around)],
                ];
                assert!(colors(&grammar, &page)[before.len()..] == expected.concat(), "{page:?}");
            }
        }
    }
}

#[test]
fn only_a_tag_that_is_seen_to_reach_the_end_of_its_line_goes_on() {
    let grammar = grammar();
    let blanks = |size| " ".repeat(size);
    for name in TAGS {
        assert_eq!(color_of(&format!("<{name}{}\nz", blanks(256)), "z"), "plain Text");
        for rest in ["s", "é", " a <b", &blanks(257), &(blanks(257) + ">"), &(blanks(257) + "/>")]
        {
            assert!(is_ordinary_text(&grammar, &format!("<{name}{rest}\nz")), "{name}{rest}");
        }
    }
}

#[test]
fn a_placeholder_opens_no_block() {
    let line = "Save <script-name>.js, <lua@example.org> or <lua-x\n";
    assert_eq!(show_colors(line), line);
    assert!(ends_with_heading(&grammar(), &format!("{line}== After ==")));

    assert_eq!(color_of("<LUA\tid=a>end</lua>", "end"), "lua Keyword");
    assert_eq!(
        show_colors("<lua\n>end</lua>"),
        "wiki.Delimiter(<lua)plain.Text(\n>end)wiki.Delimiter(</lua>)"
    );
}

#[test]
fn a_name_begins_a_tag_just_before_a_blank_a_closing_bracket_or_the_line_break() {
    let grammar = grammar();
    for next in (0..128).map(char::from).chain(['é', '\u{A0}', '\u{2028}']) {
        for (before, name) in ["", "{{a|"].iter().flat_map(|it| TAGS.map(|name| (it, name))) {
            for rest in ["", "x", ">", "x>", " lang=lua>"] {
                let page = format!("{before}<{name}{next}{rest}\nif");
                let is_tag = " \t>\n".contains(next) || (next, rest) == ('\r', "");
                assert_eq!(is_ordinary_text(&grammar, &page), !is_tag, "{page:?}");
            }
        }
    }
}

#[test]
fn a_sample_has_the_language_of_its_own_lang() {
    for attributes in
        [r#"lang = "lua""#, r#"xml:lang="en" lang="lua""#, "language=\"js\"\tLANG= lua"]
    {
        let tag = format!("<syntaxhighlight {attributes}>");
        let page = format!("{tag}s = \"</syntaxhighlight> {{{{\"</syntaxhighlight>\n== After ==");
        assert!(
            show_colors(&page).starts_with(&format!(
                "wiki.Delimiter({tag})lua.Text(s )lua.Punctuation(=)lua.Text( )\
             lua.String(\"</syntaxhighlight> {{{{\")wiki.Delimiter(</syntaxhighlight>)\n"
            )),
            "{page:?}"
        );
        assert!(ends_with_heading(&grammar(), &page), "{page:?}");
    }
}

#[test]
fn a_sample_takes_no_language_from_another_attribute_or_tag() {
    let sample = r#"<syntaxhighlight data-lang="js">let</syntaxhighlight>"#;
    assert_eq!(color_of(sample, "let"), "plain Text");

    let grammar = grammar();
    let prose = "Use the <syntaxhighlight tag, or <span lang=\"fr\">oui</span>\n== After ==";
    assert!(colors(&grammar, prose).iter().all(|it| it.0 != Label::Delimiter && it.1 == 0));
    assert!(ends_with_heading(&grammar, prose));
}

/// Returns the language that a tag's attributes choose, by README.md's words.
fn chosen_language(attributes: &str) -> String {
    let attributes = attributes.to_ascii_lowercase().replace('\t', " ");
    let mut after_each_lang = attributes.match_indices(" lang").map(|it| &attributes[it.0 + 5..]);
    let value = after_each_lang.find_map(|rest| rest.trim_start().strip_prefix('=')).unwrap_or("");
    let value = value.trim_start().trim_start_matches(['"', '\'']);
    let name = value.split(|char: char| !char.is_ascii_alphabetic()).next().unwrap();
    if ["lua", "js"].contains(&name) { name } else { "plain" }.into()
}

#[test]
fn any_attributes_choose_the_language_by_their_first_lang() {
    let (grammar, languages) = (grammar(), languages::all());
    let parts = [" ", "\t", " lang", "LANG", "=", "=js", "\"", "Lua", "-", "<"];
    for attributes in joinings(&parts, 5) {
        let attributes = format!(" {attributes}");
        for attributes in [attributes.clone() + " lang=lua", attributes] {
            let page = format!("<syntaxhighlight{attributes}>z");
            assert_eq!(is_ordinary_text(&grammar, &page), attributes.contains('<'), "{page:?}");
            if !attributes.contains('<') {
                let (_, language) = colors(&grammar, &page)[page.len() - 1];
                assert_eq!(languages[language].name, chosen_language(&attributes), "{page:?}");
            }
        }
    }
}

/// Each `#` is a gap of blanks.
#[test]
fn each_gap_in_a_tag_can_be_as_long_as_max_run() {
    let grammar = grammar();
    for attributes in ["#lang=lua", " lang#=lua", " lang=#lua", " lang=lua#"] {
        let page =
            |gap| format!("<syntaxhighlight{}>end", attributes.replace('#', &" ".repeat(gap)));
        assert_eq!(color_of(&page(256), "end"), "lua Keyword", "{attributes}");
        assert!(is_ordinary_text(&grammar, &page(257)), "{attributes}");
    }
}

#[test]
fn a_tag_ends_at_its_first_closing_bracket_even_in_quotes() {
    assert_eq!(
        show_colors(r#"<lua a=">">end</lua>z"#),
        r#"wiki.Delimiter(<lua a=">)lua.String(">end</lua>z)"#
    );
}
