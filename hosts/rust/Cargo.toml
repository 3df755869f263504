[package]
name = "preview"
version = "0.1.0"
edition = "2021"

[dependencies]
stet_nestlight = { path = "../../dist/rust" }
