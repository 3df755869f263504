//! Checks JavaScript samples, on random programs whose labels are known from how they're written,
//! and then on pages that are written by hand.
mod common;

use common::{colors, ends_with_heading, grammar, show_colors};
use stet_nestlight::Label::{self, Comment, Delimiter, Escape, Keyword, Number, Punctuation, Text};

const WIKI: usize = 0;
const JS: usize = 3;

/// Each way to open a sample, and to close it.
const SAMPLES: [(&str, &str); 5] = [
    ("```js\n", "\n```"),
    ("````js\r\n", "\r\n```` \t"),
    ("<script>", "</script>"),
    ("<syntaxhighlight lang=js>", "</syntaxhighlight>"),
    ("{{a|<script>", "</script>}}"),
];

/// These mean nothing in a string or a comment.
const INERT: [&str; 8] = ["{", "}", "}}", "$ ", "// ", "/* ", "let", "é"];

struct Program {
    seed: u64,
    tokens: Vec<(&'static str, Label)>,
}

impl Program {
    fn random(seed: u64) -> Program {
        let mut program = Program { seed, tokens: vec![] };
        program.code(5);
        program
    }

    fn below(&mut self, limit: usize) -> usize {
        self.seed = self.seed.wrapping_mul(6364136223846793005).wrapping_add(1442695040888963407);
        (self.seed >> 33) as usize % limit
    }

    fn add(&mut self, text: &'static str, label: Label) {
        self.tokens.push((text, label));
    }

    fn add_inert(&mut self, more: &[&'static str], label: Label) {
        let choices = [&INERT, more].concat();
        for _ in 0..self.below(3) {
            let choice = self.below(choices.len());
            self.add(choices[choice], label);
        }
    }

    fn code(&mut self, depth: usize) {
        for _ in 0..self.below(5) {
            match self.below(if depth == 0 { 7 } else { 13 }) {
                0 => self.add("$a\n", Text),
                1 => self.add("let", Keyword),
                2 => self.add("1", Number),
                3 => self.string("\"", &["'", "` ", "${"]),
                4 => self.string("'", &["\"", "` ", "${"]),
                5 => {
                    self.add("/*", Comment);
                    self.add_inert(&["'", "` ", "${", "\n"], Comment);
                    self.add("*/", Comment);
                }
                6 => {
                    self.add("//", Comment);
                    self.add_inert(&["'", "` ", "${"], Comment);
                    self.add("\n", Text);
                }
                7..=9 => {
                    self.add("{", Punctuation);
                    self.code(depth - 1);
                    self.add("}", Punctuation);
                }
                _ => self.template_literal(depth - 1),
            }

            // This keeps words apart, and lets closing braces touch.
            if self.tokens.last() != Some(&("}", Punctuation)) {
                self.add(" ", Text);
            }
        }
    }

    fn string(&mut self, quote: &'static str, inert: &[&'static str]) {
        self.add(quote, Label::String);
        self.add_inert(inert, Label::String);
        self.add(quote, Label::String);
    }

    fn template_literal(&mut self, depth: usize) {
        self.add("`", Label::String);
        for _ in 0..self.below(4) {
            match self.below(6) {
                0 => self.add_inert(&["'", "\"", "\n"], Label::String),
                1 => self.tokens.extend([("\\$", Escape), ("{", Label::String)]),
                2 => self.tokens.extend([("\\`", Escape), ("\\\\", Escape)]),
                _ => {
                    self.add("${", Delimiter);
                    self.code(depth);
                    self.add("}", Delimiter);
                }
            }
        }
        self.add("`", Label::String);
    }

    fn text(&self) -> String {
        self.tokens.iter().map(|(text, _)| *text).collect()
    }
}

#[test]
fn a_program_has_the_labels_that_it_was_written_with() {
    let grammar = grammar();
    for program in (0..5000).map(Program::random) {
        let tokens = program.tokens.iter();
        let expected: Vec<_> = tokens.flat_map(|it| vec![(it.1, JS); it.0.len()]).collect();
        for (open, close) in SAMPLES {
            let page = [open, &program.text(), close].concat();
            assert!(colors(&grammar, &page)[open.len()..].starts_with(&expected), "{page:?}");
        }
    }
}

#[test]
fn a_sample_ends_at_its_own_closer_wherever_its_program_is_cut() {
    let grammar = grammar();
    for text in (0..500).map(|seed| Program::random(seed).text()) {
        for (cut, _) in text.char_indices() {
            for (open, close) in SAMPLES {
                // The line break before a fence is still the sample's.
                let rest = format!("{}\nafter", close.trim_start());
                let page = [open, &text[..cut], close, "\nafter"].concat();
                let colors = colors(&grammar, &page);
                assert_eq!(colors[page.len() - rest.len()].0, Delimiter, "{page:?}");
                assert_eq!(colors[page.len() - 1], (Text, WIKI), "{page:?}");
            }
        }
    }
}

/// Outside its own sample's closing fence, each backtick opens or closes a template literal.
#[test]
fn a_line_of_backticks_ends_no_other_sample() {
    let grammar = grammar();
    for (open, _) in SAMPLES {
        for size in (1..7).filter(|&size| !open.starts_with(&format!("{}js", "`".repeat(size)))) {
            let page = format!("{open}`\n{}\n1", "`".repeat(size));
            let label = if size % 2 == 1 { Number } else { Label::String };
            assert_eq!(colors(&grammar, &page).last(), Some(&(label, JS)), "{page:?}");
        }
    }
}

#[test]
fn braces_count_toward_no_limit() {
    let page = format!("<script>`${{{}\n{}}}`", "{".repeat(70_000), "}".repeat(70_000));
    let colors = colors(&grammar(), &page);
    assert!(colors.ends_with(&[(Punctuation, JS), (Delimiter, JS), (Label::String, JS)]));
}

#[test]
fn a_template_literal_can_hold_another() {
    let page = "```js\nconst html = `\n  ${names.map(n => `<li>${n}'s blade</li>`).join(\"\")}\n\
                `;\n```\n== After ==";
    assert!(ends_with_heading(&grammar(), page));
    assert!(show_colors(page).contains(
        "js.String(`\n  )js.Delimiter(${)js.Text(names)js.Punctuation(.)js.Text(map)\
         js.Punctuation(()js.Text(n )js.Punctuation(=>)js.Text( )js.String(`<li>)\
         js.Delimiter(${)js.Text(n)js.Delimiter(})js.String('s blade</li>`)js.Punctuation().)\
         js.Text(join)js.Punctuation(()js.String(\"\")js.Punctuation())js.Delimiter(})\
         js.String(\n`)js.Punctuation(;)js.Text(\n)wiki.Delimiter(```)\n"
    ));
}

#[test]
fn braces_pair_up_in_the_code_of_a_template_literal() {
    assert_eq!(
        show_colors(r#"<script>`a ${f({b: "}"}, /*}*/ 1)} \${c}`; let d</script>"#),
        "wiki.Delimiter(<script>)js.String(`a )js.Delimiter(${)js.Text(f)js.Punctuation(({)\
         js.Text(b)js.Punctuation(:)js.Text( )js.String(\"}\")js.Punctuation(},)js.Text( )\
         js.Comment(/*}*/)js.Text( )js.Number(1)js.Punctuation())js.Delimiter(})js.String( )\
         js.Escape(\\$)js.String({c}`)js.Punctuation(;)js.Text( )js.Keyword(let)js.Text( d)\
         wiki.Delimiter(</script>)"
    );
}

#[test]
fn a_sample_can_be_cut_short_in_a_template_literal() {
    for (sample, closer) in [
        ("```js\nlet a = `cut\n", "```"),
        ("```js\n`${ `${\n", "```"),
        ("<script>`${ { \"", "</script>"),
    ] {
        let page = format!("{sample}{closer}\n== After ==");
        assert!(show_colors(&page).contains(&format!("wiki.Delimiter({closer})\n")), "{page:?}");
        assert!(ends_with_heading(&grammar(), &page), "{page:?}");
    }
}

#[test]
fn twenty_template_literals_inside_one_another_go_over_the_limit() {
    let page = |depth| format!("<script>{}</script>a", "`${".repeat(depth));
    let open = format!("wiki.Delimiter(<script>){}", "js.String(`)js.Delimiter(${)".repeat(19));
    assert_eq!(show_colors(&page(19)), format!("{open}wiki.Delimiter(</script>)a"));
    assert_eq!(show_colors(&page(20)), format!("{open}js.String(`)js.OverLimit(${{</script>a)"));
}
