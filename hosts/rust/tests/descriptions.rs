//! Checks rules that hold across the wiki's descriptions, and the details of Lua and settings.
//! Braces, fences, tags, JavaScript and styles each have a file of their own.
mod common;

use common::{color_of, colors, grammar, show_colors, SAMPLE};

#[test]
fn tabs_are_colored_as_spaces_would_be() {
    let grammar = grammar();
    for at in (0..=SAMPLE.len()).filter(|&at| SAMPLE.is_char_boundary(at)) {
        let page = |blanks| [&SAMPLE[..at], blanks, &SAMPLE[at..]].concat();
        for (tabs, spaces) in [("\t", " "), (" \t ", "   ")] {
            let is_same = colors(&grammar, &page(tabs)) == colors(&grammar, &page(spaces));
            assert!(is_same, "{tabs:?} after {:?}", SAMPLE[..at].lines().last());
        }
    }
}

/// Rule 5 of NOTES.md, for every block whose marker the author chooses.
#[test]
fn a_block_ends_at_its_own_marker_and_no_other() {
    // Each has a `#` where the marker goes, and then what the marker is made of.
    let blocks = [
        ("#lua\n", "#", "`"),
        ("#\n", "# \t", "`"),
        ("{{a|\n#wiki\n```````````js\n", "#\n}}", "`"),
        ("<lua>[#[", "]#]</lua>", "="),
        ("```ini\n<<#\n", "#\n```", "A"),
    ];

    for (open, close, char) in blocks {
        for (opened, closed) in (3..8).flat_map(|opened| (1..10).map(move |it| (opened, it))) {
            let open = open.replace('#', &char.repeat(opened));
            let page = format!("{open}\n{}\nafter", close.replace('#', &char.repeat(closed)));
            assert_eq!(color_of(&page, "after") == "wiki Text", opened == closed, "{page:?}");
        }
    }
}

#[test]
fn a_long_marker_opens_a_string_or_goes_over_the_limit_or_is_code() {
    let bracket = |size| format!("[{}[", "=".repeat(size));
    for (size, expected) in [
        (128, format!("lua.String({}</lua>z)", bracket(128))),
        (129, format!("lua.OverLimit({}</lua>z)", bracket(129))),
        (257, format!("lua.Punctuation({})wiki.Delimiter(</lua>)z", bracket(257))),
    ] {
        let page = format!("<lua>{}</lua>z", bracket(size));
        assert_eq!(show_colors(&page), format!("wiki.Delimiter(<lua>){expected}"));
    }
}

#[test]
fn a_sign_is_no_part_of_a_number() {
    assert_eq!(
        show_colors("<lua>1e-5 -2.5</lua>"),
        "wiki.Delimiter(<lua>)lua.Number(1e)lua.Punctuation(-)lua.Number(5)lua.Text( )\
         lua.Punctuation(-)lua.Number(2.5)wiki.Delimiter(</lua>)"
    );
}

#[test]
fn a_settings_string_outlives_its_line_while_a_template_is_open_in_it() {
    assert_eq!(
        show_colors("```ini\na = \"{{b\"\nc}}\"\n```\nz"),
        "wiki.Delimiter(```ini)ini.Text(\na )ini.Punctuation(=)ini.Text( )ini.String(\")\
         ini.Delimiter({{)template.Text(b\"\nc)ini.Delimiter(}})ini.String(\")ini.Text(\n)\
         wiki.Delimiter(```)\nz"
    );
}
