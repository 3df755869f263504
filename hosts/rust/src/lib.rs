//! A small wiki preview, which keeps the page and the colors, and leaves the spans to nestlight.
pub mod html;
pub mod languages;
pub mod page;

/// Has `cargo test` run the programs in the library's README.
#[cfg(doctest)]
#[doc = include_str!("../../../README.md")]
struct Readme;
