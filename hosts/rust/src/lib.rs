//! A small wiki preview, which keeps the page and the colors, and leaves the spans to nestlight.
pub mod html;
pub mod languages;
pub mod page;
