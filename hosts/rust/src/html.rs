//! Renders a line's spans as HTML.
use stet_nestlight::{Label, Language, Span};

/// Each style sets a property that no other does, so that overlapping ones show together. Bold has a
/// stroke as well, since keywords and delimiters are bold already.
pub const HEAD: &str = "<!doctype html><meta charset=utf-8><title>Preview</title><style>
.template { background: #fdf3dc } .lua { background: #e6f0fd } .js { background: #f3eafd }
.ini { background: #e7f6e9 } .plain { background: #eee }
.keyword { color: #a11262; font-weight: bold } .number { color: #0550ae }
.punctuation { color: #57606a } .string { color: #116329 } .escape { color: #b35900 }
.comment { color: #6e7781; font-style: italic } .delimiter { color: #8250df; font-weight: bold }
.over-limit { text-decoration: red wavy underline }
.style-bold { font-weight: bold; -webkit-text-stroke: 0.5px } .style-italic { font-style: italic }
.style-link { text-decoration: #0969da underline } .style-bullet { outline: 1px solid #b35900 }
.style-heading { font-size: 1.3em } .style-table { background-image: linear-gradient(#0aa2, #0aa2) }
.style-section { border-top: 2px solid #116329 } .style-key { border-bottom: 2px dotted #116329 }
</style><pre>\n";

pub const FOOT: &str = "</pre>\n";

pub fn render(line: &[u8], spans: &[Span], languages: &[Language], styles: &[String]) -> String {
    let mut html = String::new();
    for span in spans {
        let text = String::from_utf8_lossy(&line[span.start..span.end]);
        let text = text.replace('&', "&amp;").replace('<', "&lt;");
        let language = &languages[span.language].name;
        html += &format!("<span class=\"{language} {}", class(span.label));
        for (bit, name) in styles.iter().enumerate() {
            if span.styles & (1 << bit) != 0 {
                html += &format!(" style-{name}");
            }
        }
        html += &format!("\">{text}</span>");
    }
    html
}

fn class(label: Label) -> &'static str {
    match label {
        Label::Text => "text",
        Label::Keyword => "keyword",
        Label::Number => "number",
        Label::Punctuation => "punctuation",
        Label::String => "string",
        Label::Escape => "escape",
        Label::Comment => "comment",
        Label::Delimiter => "delimiter",
        Label::OverLimit => "over-limit",
    }
}
