#!/bin/sh
# Releases the README's example from a new project, and checks that it prints what's shown.
# Some mistakes, such as an import from the project's root, only show up in a user's project.
set -eu

package=$PWD
work=$(mktemp -d)
trap 'rm -rf "$work"' EXIT

code_block() {
  awk -v wanted="$1" '/^```/ { fences += 1; next } fences == 2 * wanted - 1' "$package/README.md"
}

stet new "$work/user" tool empty
cd "$work/user"
stet add "$package" local/signalmap
code_block 1 > src/main.stet
stet release
out/main > "$work/printed"
code_block 2 | diff - "$work/printed"
