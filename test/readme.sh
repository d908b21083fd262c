#!/bin/sh
set -e

# Builds README.md's program as a new user would, and compares what it prints with what's shown.
crate=tmp/readme

# Prints README.md's first block in this language.
block() {
  awk -v language="$1" '$0 == "```" language { on = 1; next } on && $0 == "```" { exit } on' README.md
}

mkdir -p $crate/src
stet build --lib rust dabke.stet -o $crate/dist/rust
block rust > $crate/src/main.rs
cat > $crate/Cargo.toml <<END
[package]
name = "readme"
version = "0.1.0"
edition = "2021"

[dependencies]
stet_dabke = { path = "dist/rust" }
END

cargo run --offline --quiet --manifest-path $crate/Cargo.toml > $crate/printed.txt
block text | diff - $crate/printed.txt
