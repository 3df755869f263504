//! Renders a line's spans as HTML.
use stet_nestlight::{Label, Language, Span};

pub const HEAD: &str = "<!doctype html><meta charset=utf-8><title>Preview</title><style>
.template { background: #fdf3dc } .lua { background: #e6f0fd } .js { background: #f3eafd }
.ini { background: #e7f6e9 } .plain { background: #eee }
.keyword { color: #a11262; font-weight: bold } .number { color: #0550ae }
.punctuation { color: #57606a } .string { color: #116329 } .escape { color: #b35900 }
.comment { color: #6e7781; font-style: italic } .delimiter { color: #8250df; font-weight: bold }
.over-limit { text-decoration: red wavy underline }
</style><pre>\n";

pub const FOOT: &str = "</pre>\n";

pub fn render(line: &[u8], spans: &[Span], languages: &[Language]) -> String {
    let mut html = String::new();
    for span in spans {
        let text = String::from_utf8_lossy(&line[span.start..span.end]);
        let text = text.replace('&', "&amp;").replace('<', "&lt;");
        let language = &languages[span.language].name;
        html += &format!("<span class=\"{language} {}\">{text}</span>", class(span.label));
    }
    html
}

fn class(label: Label) -> &'static str {
    match label {
        Label::Text => "text",
        Label::Keyword => "keyword",
        Label::Number => "number",
        Label::Punctuation => "punctuation",
        Label::String => "string",
        Label::Escape => "escape",
        Label::Comment => "comment",
        Label::Delimiter => "delimiter",
        Label::OverLimit => "over-limit",
    }
}
