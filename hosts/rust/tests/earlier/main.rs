//! Descriptions that were written for an earlier version keep their spans and checkpoints.
#[path = "../common/mod.rs"]
mod common;
mod languages;

use common::grammar_of;
use preview::page::Page;
use stet_nestlight::{Checkpoint, Highlighter, Language};

/// The bytes came from the last build that had no styles, and no byte order marks either.
#[test]
fn a_checkpoint_from_before_styles_resumes_with_descriptions_that_have_none() {
    let stored = Checkpoint {
        bytes: vec![
            99, 0, 99, 100, 1, 1, 64, 0, 100, 24, 28, 2, 64, 0, 100, 24, 38, 2, 65, 61, 0, 0, 84,
            90, 167, 112,
        ],
    };
    let unstyled =
        |language| Language { styles: vec![], allows_byte_order_mark: false, ..language };
    let grammar = grammar_of(&languages::all().into_iter().map(unstyled).collect::<Vec<_>>());
    let page = Page::new(&grammar, "{{a|<lua>[=[\n]=] end").unwrap();
    assert_eq!(page.lines()[1].checkpoint, stored);

    let mut resumed = Highlighter::resume(&grammar, &stored).unwrap();
    assert!(resumed.push(b"]=] end").unwrap().is_empty());
    assert_eq!(resumed.finish().unwrap(), page.lines()[1]);
}

/// The digest came from the build that these descriptions were written for.
#[test]
fn every_page_of_four_parts_has_the_spans_and_checkpoints_that_it_always_did() {
    let parts = [
        ["<script>", "</script>", "<lua-x>", "<syntaxhighlight a-lang=ini>", "\n```js\n"],
        ["\n```\n", "`", "${", "{", "}"],
        ["\"", "\\", "/*", "\n{|", "\n |}"],
    ]
    .concat();

    let grammar = grammar_of(&languages::all());
    let mut digest = 0u64;
    let mut add = |number: usize| digest = digest.wrapping_mul(1_000_003) ^ number as u64;
    for number in 0..parts.len().pow(4) {
        let part = |place| parts[number / parts.len().pow(place) % parts.len()];
        let text = [part(0), part(1), part(2), part(3), "if\n"].concat();
        for line in Page::new(&grammar, &text).unwrap().lines() {
            line.checkpoint.bytes.iter().for_each(|&byte| add(byte.into()));
            for span in &line.spans {
                let fields = [span.end, span.label as usize, span.language, span.styles as usize];
                fields.into_iter().for_each(&mut add);
            }
        }
    }
    assert_eq!(digest, 7967375945456276553);
}
