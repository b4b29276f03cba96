#!/bin/sh
# Builds the library as a crate, and runs the tests of its Rust caller.
set -e

stet build --lib rust villagers.stet -o dist/rust
cargo test --offline --quiet --manifest-path hosts/rust/Cargo.toml
