#!/bin/sh
# Builds the crate, and runs the Rust caller and its tests. It runs in the package's folder.
set -eu

stet build --lib rust band.stet -o dist/rust
cargo test --offline --quiet --release --manifest-path hosts/rust/Cargo.toml

report=$(cargo run --offline --quiet --release --manifest-path hosts/rust/Cargo.toml)
for line in 'trumpets 105 to 105 ms late' '16  tubas #10 is too close to tubas #11' '33  tubas #11 oversteps' \
  'trumpets play 105 ms earlier' "with those cues, it's spread over 0.5 ms"; do
  echo "$report" | grep -qF "$line" || { echo "the demo didn't print: $line"; exit 1; }
done

# README.md's first example has to be the one that's run here, and to print what's shown.
first_block() { sed -n "/^\`\`\`$1/,\$p" README.md | sed -e 1d -e '/^```/,$d'; }
first_block rust | diff - hosts/rust/examples/first_show.rs
printed=$(cargo run --offline --quiet --release --manifest-path hosts/rust/Cargo.toml --example first_show)
[ "$printed" = "$(first_block text)" ] || { echo "README.md's example printed: $printed"; exit 1; }
