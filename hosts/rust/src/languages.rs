//! The wiki's descriptions of its languages.
use stet_nestlight::Piece::{LineEnd, LineStart, LookAhead, SameMarker, UpTo, WordEdge};
use stet_nestlight::{
    Brackets, CommentRule, EmbedRule, Language, Piece, Reach, StringRule, StyleRule,
};

const LETTERS: &str = "abcdefghijklmnopqrstuvwxyzABCDEFGHIJKLMNOPQRSTUVWXYZ";
const BLANKS: &str = " \t";

/// A span's `language` is a position in this list. A change to these descriptions, even to the
/// order of their rules, outdates stored checkpoints.
pub fn all() -> Vec<Language> {
    vec![wiki(), template(), lua(), js(), ini(), Language::with_defaults("plain".into())]
}

fn wiki() -> Language {
    Language {
        ignores_case: true,
        keywords: words("__TOC__ __NOTOC__"),
        punctuation: "=*#[]|".into(),
        comments: vec![comment(vec![text("<!--")], vec![text("-->")])],
        embeds: [braces(), vec![fence()], tags()].concat(),
        styles: [markup(), headings_and_tables()].concat(),
        allows_byte_order_mark: true,
        ..Language::with_defaults("wiki".into())
    }
}

/// The language inside a template or a parameter. A comment in it can hold `}}`, as it does when
/// another template is commented out.
fn template() -> Language {
    Language {
        name: "template".into(),
        keywords: words("#if #ifeq #switch #expr #invoke"),
        word_chars: "#".into(),
        punctuation: "|=:".into(),
        has_numbers: true,
        ends_inside_comments: false,
        styles: markup(),
        allows_byte_order_mark: false,
        ..wiki()
    }
}

/// A string in a Lua sample can hold `</lua>`.
fn lua() -> Language {
    let long_close = vec![text("]"), SameMarker, text("]")];
    let long_string = StringRule {
        close: long_close.clone(),
        ..StringRule::with_defaults(vec![text("["), marker("=", 0), text("[")])
    };

    Language {
        keywords: words(
            "and break do else elseif end false for function goto if in local nil not or repeat \
             return then true until while",
        ),
        punctuation: "+-*/%^#<>=~(){}[];:,.".into(),
        has_numbers: true,
        comments: vec![
            comment(vec![text("--")], vec![]),
            comment(vec![text("--["), marker("=", 0), text("[")], long_close),
        ],
        strings: vec![quoted("\""), quoted("'"), long_string],
        ..Language::with_defaults("lua".into())
    }
}

/// As in a browser, `</script>` ends a script even inside a string.
fn js() -> Language {
    let code = EmbedRule {
        brackets: Some(Brackets { open: '{', close: '}' }),
        ..embed(vec![text("${")], vec![text("}")], "js")
    };

    // It closes last, or it would take the first backtick of its sample's closing fence.
    let template_literal =
        StringRule { ends_with_line: false, embeds: vec![code], closes_last: true, ..quoted("`") };

    Language {
        keywords: words("const else false for function if let new null return true var while"),
        word_chars: "$".into(),
        punctuation: "+-*/%<>=!&|?(){}[];:,.".into(),
        has_numbers: true,
        comments: vec![
            comment(vec![text("//")], vec![]),
            comment(vec![text("/*")], vec![text("*/")]),
        ],
        strings: vec![quoted("\""), quoted("'"), template_literal],
        ends_inside_strings: true,
        ..Language::with_defaults("js".into())
    }
}

/// The game's settings have comments that nest, heredocs, templates in strings, and Lua hooks.
fn ini() -> Language {
    let heredoc = StringRule {
        close: vec![LineStart, SameMarker, LineEnd],
        ..StringRule::with_defaults(vec![text("<<"), marker(LETTERS, 1), LineEnd])
    };

    let template_in_string = embed(vec![text("{{")], vec![text("}}")], "template");

    let name = some_of(&format!("{LETTERS}0123456789_.-"));
    let key = vec![LineStart, run(BLANKS), name, LookAhead, run(BLANKS), text("=")];

    Language {
        keywords: words("true false"),
        punctuation: "=[],".into(),
        has_numbers: true,
        comments: vec![
            comment(vec![text(";")], vec![]),
            CommentRule { nests: true, ..comment(vec![text("/*")], vec![text("*/")]) },
        ],
        strings: vec![StringRule { embeds: vec![template_in_string], ..quoted("\"") }, heredoc],
        embeds: vec![embed(vec![WordEdge, text("lua:")], vec![], "lua")],
        styles: vec![
            style("section", vec![LineStart, text("[")], vec![text("]")], Reach::Line),
            style("key", key, vec![], Reach::Opener),
        ],
        ..Language::with_defaults("ini".into())
    }
}

/// The styles that wiki text and templates both have.
fn markup() -> Vec<StyleRule> {
    let pair = |name, open, close| style(name, vec![text(open)], vec![text(close)], Reach::Line);
    vec![
        pair("bold", "'''", "'''"),
        pair("italic", "''", "''"),
        pair("link", "[[", "]]"),
        style("bullet", vec![LineStart, some_of("*#:;")], vec![], Reach::Opener),
    ]
}

/// The styles that only wiki text has.
fn headings_and_tables() -> Vec<StyleRule> {
    let table_open = vec![LineStart, run(&format!("{BLANKS}:")), text("{|")];
    let table_close = vec![LineStart, run(BLANKS), text("|}")];
    vec![
        style("heading", vec![LineStart, text("=")], vec![], Reach::Line),
        style("table", table_open, table_close, Reach::AnyLine),
    ]
}

/// Splits a run of opening braces as README.md says. Each rule takes the first of the braces that
/// are left, and the longest opener wins. A brace that no rule takes is text.
fn braces() -> Vec<EmbedRule> {
    let rule = |open, ahead: &[Piece], close| {
        embed([&[text(open), LookAhead], ahead].concat(), vec![text(close)], "template")
    };
    let opens_template = |ahead: &[Piece]| rule("{{", ahead, "}}");
    let opens_parameter = |ahead: &[Piece]| rule("{{{", ahead, "}}}");

    // Two more braces, after which the next brace or `<` begins exactly two closing ones.
    let inner_template = [text("{{"), through("}}", "{}<"), not_before("}")];

    vec![
        // Two braces are left.
        opens_template(&[not_before("{")]),
        // Three are, and fewer or more than two closing ones come next.
        opens_parameter(&[not_before("{"), not_through("}}", "{}<")]),
        opens_parameter(&[through("}}}", "{}<")]),
        // Four or five are, and the last two open a template.
        opens_template(&inner_template),
        opens_parameter(&inner_template),
        // Five or more are, and the next three open a parameter.
        opens_template(&[text("{{{")]),
        opens_parameter(&[text("{{{")]),
    ]
}

fn fence() -> EmbedRule {
    let open = vec![LineStart, marker("`", 3), language_name(0), not_through("`", "")];
    let close = vec![LineStart, SameMarker, run(BLANKS), LineEnd];
    EmbedRule { closes_inner: true, ..embed(open, close, "plain") }
}

fn tags() -> Vec<EmbedRule> {
    // Each tag that can have attributes, and the language inside it unless it names one.
    let sample = "syntaxhighlight";
    let languages = [(sample, "plain"), ("lua", "lua"), ("script", "js")];

    // This has to come first. The sample's plain rule matches the same text, and of two openers that
    // are as long the first wins.
    let mut rules = vec![tag_with_lang(sample)];
    rules.extend(languages.map(|(name, language)| tag(name, language)));
    rules.extend(languages.map(|(name, _)| broken_tag(name)));
    rules.push(bare_tag("nowiki"));
    rules
}

/// A tag whose attributes, if it has any, end on its line.
fn tag(name: &str, language: &str) -> EmbedRule {
    let open =
        vec![text(&format!("<{name}")), end_of_name(), not_self_closing(), through(">", "<")];
    up_to_closing_tag(open, name, language)
}

/// A tag whose `lang` names its language. It's plain if there's no such language.
fn tag_with_lang(name: &str) -> EmbedRule {
    let open = vec![
        text(&format!("<{name}")),
        end_of_name(),
        Piece::Attribute { name: "lang".into(), not_past: "<>".into() },
        run(BLANKS),
        run("\"'"),
        language_name(1),
        not_self_closing(),
        through(">", "<"),
    ];
    up_to_closing_tag(open, name, "plain")
}

/// A tag that goes on to the next line. It's plain, since the rest of the tag would be read as code.
fn broken_tag(name: &str) -> EmbedRule {
    let open =
        vec![text(&format!("<{name}")), end_of_name(), LookAhead, UpTo("<>".into()), LineEnd];
    up_to_closing_tag(open, name, "plain")
}

/// A tag of plain text, which can't have attributes or blanks.
fn bare_tag(name: &str) -> EmbedRule {
    up_to_closing_tag(vec![text(&format!("<{name}>"))], name, "plain")
}

fn up_to_closing_tag(open: Vec<Piece>, name: &str, language: &str) -> EmbedRule {
    let close = vec![text(&format!("</{name}")), run(BLANKS), text(">")];
    EmbedRule { closes_inner: true, ..embed(open, close, language) }
}

/// After anything else the name is ordinary text, as in the placeholder `<script-name>`.
fn end_of_name() -> Piece {
    Piece::BeforeOrEnd(format!("{BLANKS}>"))
}

fn not_self_closing() -> Piece {
    not_through("/>", "<>")
}

fn embed(open: Vec<Piece>, close: Vec<Piece>, language: &str) -> EmbedRule {
    EmbedRule { close, ..EmbedRule::with_defaults(open, language.into()) }
}

fn comment(open: Vec<Piece>, close: Vec<Piece>) -> CommentRule {
    CommentRule { close, ..CommentRule::with_defaults(open) }
}

fn style(name: &str, open: Vec<Piece>, close: Vec<Piece>, reach: Reach) -> StyleRule {
    StyleRule { name: name.into(), open, close, reach }
}

fn quoted(quote: &str) -> StringRule {
    StringRule {
        close: vec![text(quote)],
        ends_with_line: true,
        escape: Some('\\'),
        ..StringRule::with_defaults(vec![text(quote)])
    }
}

fn text(text: &str) -> Piece {
    Piece::Text(text.into())
}

fn run(chars: &str) -> Piece {
    Piece::Run { chars: chars.into(), at_least: 0 }
}

fn some_of(chars: &str) -> Piece {
    Piece::Run { chars: chars.into(), at_least: 1 }
}

fn marker(chars: &str, at_least: usize) -> Piece {
    Piece::Marker { chars: chars.into(), at_least }
}

fn language_name(at_least: usize) -> Piece {
    Piece::LanguageName { chars: LETTERS.into(), at_least }
}

fn through(text: &str, not_past: &str) -> Piece {
    Piece::Through { text: text.into(), not_past: not_past.into() }
}

fn not_before(text: &str) -> Piece {
    Piece::NotBefore(text.into())
}

fn not_through(text: &str, not_past: &str) -> Piece {
    Piece::NotThrough { text: text.into(), not_past: not_past.into() }
}

fn words(list: &str) -> Vec<String> {
    list.split_whitespace().map(String::from).collect()
}
