#!/bin/sh
# Builds the library as a crate, and runs the tests of its Rust caller.
set -e

stet build --lib rust villagers.stet -o dist/rust
cargo test --offline --quiet --manifest-path hosts/rust/Cargo.toml

# A call needs a different amount of stack in a release build of the game.
cargo test --offline --quiet --manifest-path hosts/rust/Cargo.toml --release \
  --test deepest --test stack

# README.md shows the example as it is, and what it prints.
block() { sed -n "/^\`\`\`$1\$/,/^\`\`\`\$/p" README.md | sed '1d;$d'; }
block rust | diff - hosts/rust/examples/baker.rs
printed=$(cargo run --offline --quiet --manifest-path hosts/rust/Cargo.toml --example baker)
[ "$printed" = "$(block text)" ] || { echo "README.md's example now prints: $printed"; exit 1; }
