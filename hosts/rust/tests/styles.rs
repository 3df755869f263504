//! Checks the wiki's styles, on pages whose look an author would know.
mod common;

use common::{
    assert_same_as_new, colors, grammar, grammar_of, span_of_each_byte, spans, styles_of,
};
use preview::{languages, page::Page};
use stet_nestlight::{Grammar, Highlighter, Label, Language, Limits, Piece, Reach, StyleRule};

fn unstyled_grammar() -> Grammar {
    let unstyled = |language| Language { styles: vec![], ..language };
    grammar_of(&languages::all().into_iter().map(unstyled).collect::<Vec<_>>())
}

/// Shows each run of the same styles as name+name«bytes», and checks that they change no color.
fn show_styles(text: &str) -> String {
    let grammar = grammar();
    assert!(colors(&grammar, text) == colors(&unstyled_grammar(), text), "{text:?}");

    let names = grammar.style_names().unwrap();
    let mut rest = text;
    let mut shown = String::new();
    for run in spans(&grammar, text).chunk_by(|a, b| a.styles == b.styles) {
        let part;
        (part, rest) = rest.split_at(run.len());
        match styles_of(&run[0], &names).join("+").as_str() {
            "" => shown += part,
            styles => shown += &format!("{styles}«{part}»"),
        }
    }
    shown
}

#[test]
fn a_heading_can_hold_a_link() {
    assert_eq!(
        show_styles("== The [[Frost Blade|blade]] ==\n** a * b"),
        "heading«== The »link+heading«[[Frost Blade|blade]]»heading« ==»\nbullet«**» a * b"
    );
}

#[test]
fn bold_and_italic_overlap() {
    assert_eq!(
        show_styles("'''''a''' b'' c ''d '''e'' f''' g"),
        "bold«'''»bold+italic«''a'''»italic« b''» c italic«''d »bold+italic«'''e''»bold« f'''» g"
    );
}

#[test]
fn links_nest_up_to_the_limit() {
    assert_eq!(
        show_styles("[[File:a.png|see [[b]] here]] x [[c\nd]]"),
        "link«[[File:a.png|see [[b]] here]]» x link«[[c»\nd]]"
    );

    let page = format!("{}a{}", "[[".repeat(9), "]]".repeat(9));
    assert_eq!(show_styles(&page), format!("link«{}a{}»]]", "[[".repeat(9), "]]".repeat(8)));
    assert!(spans(&grammar(), &page).iter().all(|span| span.label != Label::OverLimit));
}

#[test]
fn bold_goes_on_through_a_template_and_a_comment() {
    let text = "'''a {{t|'''b\nc}} <!-- ''' --> d''' e";
    assert_eq!(show_styles(text), "bold«'''a {{t|'''b\nc}} <!-- ''' --> d'''» e");

    let grammar = grammar();
    let page = Page::new(&grammar, text).unwrap();
    let mut resumed = Highlighter::resume(&grammar, &page.lines()[1].checkpoint).unwrap();
    assert!(resumed.push(&text.as_bytes()[page.lines()[0].size..]).unwrap().is_empty());
    assert_eq!(resumed.finish().unwrap(), page.lines()[1]);
}

#[test]
fn a_style_ends_with_its_template_or_at_the_limit_on_depth() {
    assert_eq!(
        show_styles("{{t|''a}} b <nowiki>[[c]]</nowiki>"),
        "{{t|italic«''a»}} b <nowiki>[[c]]</nowiki>"
    );

    let page = format!("''{}", "{{a".repeat(41));
    assert_eq!(show_styles(&page), format!("italic«''{}»{{{{a", "{{a".repeat(40)));
    let over_limit = spans(&grammar(), &page).iter().position(|it| it.label == Label::OverLimit);
    assert_eq!(over_limit, Some(page.len() - 3));
}

#[test]
fn a_table_goes_across_lines_and_follows_edits() {
    let text = "{|\n| ''a\n{{t\n|}}\n|} b";
    assert_eq!(show_styles(text), "table«{|\n| »italic+table«''a»table«\n{{t\n|}}\n|}» b");

    let grammar = grammar();
    let mut page = Page::new(&grammar, text).unwrap();
    assert_eq!(page.edit(&grammar, 5..7, "").unwrap(), 1..2);
    assert_same_as_new(&grammar, &page, "{|\n| a\n{{t\n|}}\n|} b");

    assert_eq!(page.edit(&grammar, 0..1, "").unwrap(), 0..5);
    assert!(span_of_each_byte(&page).iter().all(|span| span.styles == 0));
}

#[test]
fn a_table_can_be_indented() {
    assert_eq!(
        show_styles("{|\n| a\n |} b\n== After =="),
        "table«{|\n| a\n |}» b\nheading«== After ==»"
    );
    assert_eq!(
        show_styles(":: {|\n| a\n|} b\n: c {|\nd"),
        "table«:: {|\n| a\n|}» b\nbullet«:» c {|\nd"
    );
}

/// Returns whether each byte has the named style.
fn covered(grammar: &Grammar, text: &str, style: &str) -> Vec<bool> {
    let bit = grammar.style_names().unwrap().iter().position(|name| name == style).unwrap();
    spans(grammar, text).iter().map(|span| span.styles >> bit & 1 == 1).collect()
}

#[test]
fn only_blanks_and_colons_can_come_before_a_table_and_only_blanks_before_its_end() {
    let grammar = grammar();
    let parts = ["", " ", "\t", ":", "*", ";", "a", "\u{A0}"];
    let short = parts.iter().flat_map(|a| parts.map(|b| parts.map(|c| [a, b, c].concat())));
    let long = [" ", ":"].map(|part| [part.repeat(256), part.repeat(257)]);
    for indent in short.flatten().chain(long.concat()) {
        let is_made_of =
            |chars: &str| indent.len() <= 256 && indent.chars().all(|it| chars.contains(it));

        let page = format!("{indent}{{|\na");
        let opens = is_made_of(" \t:");
        assert_eq!(covered(&grammar, &page, "table"), vec![opens; page.len()], "{page:?}");
        assert!(!(opens && covered(&grammar, &page, "bullet").contains(&true)), "{page:?}");

        let page = format!("{{|\n{indent}|}}a");
        let expected = [vec![true; page.len() - 1], vec![!is_made_of(" \t")]].concat();
        assert_eq!(covered(&grammar, &page, "table"), expected, "{page:?}");
    }
}

#[test]
fn settings_have_sections_and_keys() {
    let text =
        "```ini\n[blade] ; x = 1\nmax.hp = 12\ntrue = \"a = b\"\nlore = <<END\nk = v\nEND\n```";
    assert_eq!(
        show_styles(text),
        "```ini\nsection«[blade]» ; x = 1\nkey«max.hp» = 12\nkey«true» = \"a = b\"\n\
         key«lore» = <<END\nk = v\nEND\n```"
    );
    assert_eq!(spans(&grammar(), text)[text.find("true").unwrap()].label, Label::Keyword);

    assert_eq!(
        show_styles("```ini\n \tA_9.-\t =b=c\nd=\n =\né = 1\na b = 1\nalone\n [a]\n[b\nc]"),
        "```ini\nkey« \tA_9.-»\t =b=c\nkey«d»=\n =\né = 1\na b = 1\nalone\n [a]\nsection«[b»\nc]"
    );
}

#[test]
fn a_template_has_no_headings_or_tables() {
    assert_eq!(
        show_styles("{{a\n= b\n{|\n*#:; '''c''' [[d]]\n}}"),
        "{{a\n= b\n{|\nbullet«*#:;» bold«'''c'''» link«[[d]]»\n}}"
    );
}

#[test]
fn headings_tables_and_bullets_have_to_start_a_line() {
    assert_eq!(show_styles(" = {| *\n{| |}\nb |}\n|}a"), " = {| *\ntable«{| |}\nb |}\n|}»a");
}

#[test]
fn a_refusal_names_the_language() {
    let language = |name: &str, count| {
        let rule = |i| {
            StyleRule::with_defaults(format!("s{i}"), vec![Piece::Text("*".into())], Reach::Opener)
        };
        Language { styles: (0..count).map(rule).collect(), ..Language::with_defaults(name.into()) }
    };
    let refusal = |second| {
        Grammar::new(&[language("one", 32), second], &Limits::with_defaults())
            .unwrap_err()
            .to_string()
    };

    let accepted = grammar_of(&[language("one", 32), language("two", 32)]);
    assert_eq!(accepted.style_names().unwrap().len(), 32);
    assert_eq!(
        refusal(language("two", 33)),
        "in the description of two, the style s32 is one more than the 32 allowed"
    );

    let mut marked = language("two", 1);
    marked.styles[0].open.push(Piece::Marker { chars: "=".into(), at_least: 1 });
    assert!(refusal(marked).starts_with("in the description of two, a delimiter has the piece"));
}
