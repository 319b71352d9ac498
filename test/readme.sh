#!/bin/sh
# Checks that README.md's examples print what it shows.
set -eu

work=$(mktemp -d)
trap 'rm -rf "$work"' EXIT

# Prints README.md's Nth block in a language.
block() {
  awk -v fence="\`\`\`$1" -v wanted="$2" '
    $0 == "```" { is_inside = 0 }
    is_inside { print }
    $0 == fence && ++seen == wanted { is_inside = 1 }
  ' README.md
}

# The sample's own tests compare it with this file.
block text 1 > "$work/rows"
test -s "$work/rows"
grep -Fx -f "$work/rows" hosts/rust/tests/default_table.txt | diff "$work/rows" -

stet build --lib rust economy.stet -o "$work/dist/rust"
cargo init --offline --quiet --vcs none --name example "$work"
block toml 1 | grep -v '^\[dependencies\]$' >> "$work/Cargo.toml"
block rust 1 > "$work/src/main.rs"
cargo run --offline --quiet --manifest-path "$work/Cargo.toml" > "$work/printed"
block text 2 | diff - "$work/printed"
