// Descriptions that the tests share, and a way to write spans as text.

import ./description { Brackets, CommentRule, EmbedRule, Language, Piece, StringRule }
import ./rules { Rules }
import ./spans { Span }
import ./stack { Stack }

const letters = "abcdefghijklmnopqrstuvwxyz"
const quote: List<Piece> = [:text("\"")]

const templates = EmbedRule { open: [:text(`{{`)], close: [:text(`}}`)], language: "wiki" }

fn tag(name: Str) -> EmbedRule {
  EmbedRule {
    open: [:text("<{name}>")],
    close: [:text("</{name}>")],
    language: name,
    closes_inner: true,
  }
}

const wiki = Language {
  name: "wiki",
  ignores_case: true,
  comments: [CommentRule { open: [:text("<!--")], close: [:text("-->")] }],
  embeds: [
    templates,
    tag("lua"),
    tag("js"),
    tag("ini"),
    EmbedRule {
      open: [:line_start, :marker("~", 3), :language_name(letters, 0)],
      close: [:line_start, :same_marker, :line_end],
      language: "plain",
      closes_inner: true,
    },
  ],
}

// Its strings hide a closing marker, and its comments don't.
const lua = Language {
  name: "lua",
  keywords: ["if", "end"],
  punctuation: "=-",
  has_numbers: true,
  comments: [
    CommentRule { open: [:text("--")] },
    CommentRule {
      open: [:text("--["), :marker("=", 0), :text("[")],
      close: [:text("]"), :same_marker, :text("]")],
      nests: true,
    },
  ],
  strings: [
    StringRule { open: quote, close: quote, ends_with_line: true, escape: '\\' },
    StringRule {
      open: [:text("["), :marker("=", 0), :text("[")],
      close: [:text("]"), :same_marker, :text("]")],
    },
    StringRule { open: [:text("'")], close: [:text("'")], embeds: [templates] },
  ],
}

// Its comments hide a closing marker, and its strings don't.
const js = Language {
  name: "js",
  keywords: ["let"],
  comments: [CommentRule { open: [:text("/*")], close: [:text("*/")], nests: true }],
  strings: [
    StringRule { open: quote, close: quote, escape: '\\' },
    StringRule {
      open: [:text("<<"), :marker(letters, 1)],
      close: [:line_start, :same_marker, :line_end],
    },
  ],
  embeds: [tag("lua")],
  ends_inside_strings: true,
  ends_inside_comments: false,
}

const ini = Language {
  name: "ini",
  embeds: [
    EmbedRule { open: [:word_edge, :text("lua:")], language: "lua" },
    EmbedRule { open: [:word_edge, :text("js:")], language: "js" },
    tag("js"),
  ],
}

pub const languages: List<Language> = [wiki, lua, js, ini, Language { name: "plain" }]

pub fn position(name: Str) -> Size {
  languages.find_where(language => language.name == name) else panic("no such sample")
}

// The state at the top of a page that's in the named sample.
pub fn top(rules: Rules, name: Str = "wiki") -> Stack { Stack.at_top(rules, position(name)) }

// Shows each span as language.label(bytes), apart from the wiki's plain text.
pub fn show(line: Str, spans: [Span]) -> Text {
  spans
    .map(span => {
      part = line[span.start..span.end]
      name = languages[span.language].name
      if name == "wiki" and span.label == :text {
        "{part}"
      } else {
        "{name}.{span.label.name}({part})"
      }
    })
    .join("")
}

pub const code_in_literal = EmbedRule {
  open: [:text("$(")],
  close: [:text(")")],
  language: "js",
  brackets: Brackets { open: '(', close: ')' },
}

// A string between `~`, which holds code in `$(…)` and gives way to a closing fence.
pub const js_literal = StringRule {
  open: [:text("~")],
  close: [:text("~")],
  embeds: [code_in_literal],
  closes_last: true,
}

// The samples, where js also has the `literal`.
pub fn with_literals(literal: StringRule = js_literal) -> List<Language> {
  var changed = copy languages
  changed[position("js")] = Language { ..js, punctuation: "()", strings: js.strings + [literal] }
  changed
}
