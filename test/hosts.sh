#!/bin/sh
# Builds the library for Rust, and runs the caller's tests. It runs in the package's folder.
set -eu

stet build --lib rust knockon.stet -o dist/rust
cargo test --offline --quiet --release --manifest-path hosts/rust/Cargo.toml

# README.md shows an example, and what it prints.
readme_block() { sed -n '/^```'"$1"'$/,/^```$/p' README.md | sed '1d;$d'; }
readme_block rust | diff - hosts/rust/examples/door_fault.rs
cargo run --offline --quiet --release --manifest-path hosts/rust/Cargo.toml --example door_fault \
  > dist/door_fault.txt
readme_block text | diff - dist/door_fault.txt
