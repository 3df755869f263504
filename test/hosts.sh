#!/bin/sh
# Builds the Rust crate, and runs the tests of its caller. It runs in the package's folder.
set -e

stet build --lib rust nestlight.stet -o dist/rust
cargo test --release --offline --quiet --manifest-path hosts/rust/Cargo.toml
