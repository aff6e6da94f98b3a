#!/bin/sh
# Builds the library for Rust, and runs the caller's tests. It runs in the package's folder.
set -eu

stet build --lib rust knockon.stet -o dist/rust
cargo test --offline --quiet --release --manifest-path hosts/rust/Cargo.toml
