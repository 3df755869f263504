//! A `Page` keeps a checkpoint for each line, so it has at most 200,000 of them.
mod common;

use common::grammar;
use preview::page::Page;
use std::alloc::{GlobalAlloc, Layout, System};
use std::cell::Cell;

#[test]
fn a_page_of_too_many_lines_is_refused() {
    let grammar = grammar();
    assert_eq!(Page::new(&grammar, &"\n".repeat(199_999)).unwrap().lines().len(), 200_000);
    for breaks in [200_000, 2 << 20] {
        let error = Page::new(&grammar, &"\n".repeat(breaks)).err().expect("it's refused");
        assert_eq!(error.to_string(), "a page can have at most 200000 lines");
    }
}

#[test]
fn an_edit_that_would_make_too_many_lines_is_refused() {
    let grammar = grammar();
    let text = "\n".repeat(199_999);
    let mut page = Page::new(&grammar, &text).unwrap();
    let lines = page.lines().to_vec();

    let error = page.edit(&grammar, 5..5, "\n").expect_err("it's refused");
    assert_eq!(error.to_string(), "a page can have at most 200000 lines");
    assert!(page.text() == text && page.lines() == lines);

    page.edit(&grammar, 5..6, "a\n").unwrap();
    assert_eq!((&page.text()[4..8], page.lines().len()), ("\na\n\n", 200_000));
}

#[test]
fn an_edit_is_refused_just_if_the_page_would_have_too_many_lines() {
    let grammar = grammar();
    let text = "<lua>a\r\n\nb\r".to_owned() + &"\n".repeat(199_995) + "c\nd";
    let mut page = Page::new(&grammar, &text).unwrap();
    let lines = page.lines().to_vec();

    let end = text.len();
    for range in [0..0, 6..7, 6..8, 7..11, 10..14, end - 3..end, end..end] {
        for new in ["", "\r", "\n", "x\r\n\n", "\n\n\n--[[", "\n\n\n\n", "\n\n\n\n\n"] {
            let edited = [&text[..range.start], new, &text[range.end..]].concat();
            let count = edited.split('\n').count();
            let is_accepted = page.edit(&grammar, range.clone(), new).is_ok();
            assert_eq!(is_accepted, count <= 200_000, "{new:?} at {range:?}");

            if is_accepted {
                assert!(page.text() == edited && page.lines().len() == count);
                let typed = range.start..range.start + new.len();
                page.edit(&grammar, typed, &text[range.clone()]).unwrap();
            }
            assert!(page.text() == text && page.lines() == lines, "{new:?} at {range:?}");
        }
    }
}

#[test]
fn a_bad_range_is_reported_before_too_many_lines() {
    let grammar = grammar();
    let mut page = Page::new(&grammar, "aé\nb").unwrap();
    for (start, end) in [(4, 1), (1, 2), (0, 6)] {
        let error = page.edit(&grammar, start..end, &"\n".repeat(200_000)).unwrap_err();
        assert!(error.to_string().starts_with(&format!("the range {start}..{end} ")), "{error}");
    }
}

/// Adds up the bytes that each thread asks for.
struct Counting;

thread_local!(static ALLOCATED: Cell<usize> = const { Cell::new(0) });

#[global_allocator]
static ALLOCATOR: Counting = Counting;

unsafe impl GlobalAlloc for Counting {
    unsafe fn alloc(&self, layout: Layout) -> *mut u8 {
        ALLOCATED.set(ALLOCATED.get() + layout.size());
        System.alloc(layout)
    }

    unsafe fn dealloc(&self, pointer: *mut u8, layout: Layout) {
        System.dealloc(pointer, layout)
    }
}

#[test]
fn a_refusal_spends_no_memory() {
    let grammar = grammar();
    let mut page = Page::new(&grammar, "a\nb").unwrap();
    let text = "{{ ".repeat(40) + &"\n".repeat(200_000);

    let before = ALLOCATED.get();
    let are_refused =
        Page::new(&grammar, &text).is_err() & page.edit(&grammar, 1..2, &text).is_err();
    assert_eq!((are_refused, ALLOCATED.get() - before), (true, 0));
}
