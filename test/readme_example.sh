#!/bin/sh
# Releases the README's examples from a new project, and checks that they print what's shown.
# Some mistakes, such as an import from the project's root, only show up in a user's project.
set -eu

package=$PWD
work=$(mktemp -d)
trap 'rm -rf "$work"' EXIT

code_block() {
  awk -v wanted="$1" '/^```/ { fences += 1; next } fences == 2 * wanted - 1' "$package/README.md"
}

# The saving example is tested further as demo/logger.stet, which differs only in how it begins.
code_block 5 | sed 's|^import local/signalmap|import signalmap|' > "$work/logger.stet"
tail -n +3 demo/logger.stet | diff "$work/logger.stet" -

stet new "$work/user" tool empty
cd "$work/user"
stet add "$package" local/signalmap
for block in 1 3; do
  code_block "$block" > src/main.stet
  stet release
  out/main > "$work/printed"
  code_block $((block + 1)) | diff - "$work/printed"
done

code_block 5 > src/main.stet
stet needs src/main.stet --fix
stet release
for day in 1 2 3 4 5; do
  out/main
  if [ "$day" = 3 ]; then
    head -c 30 survey-0.map > torn
    mv torn survey-0.map
  fi
done > "$work/printed"
code_block 6 | diff - "$work/printed"

# On a real disk too, a save of version 3 ends the day with a failure, and neither slot changes.
printf '\003' | dd of=survey-1.map bs=1 seek=4 conv=notrunc 2> /dev/null
cksum survey-*.map > "$work/slots"
status=0
out/main > "$work/printed" || status=$?
[ "$status" = 1 ]
echo "slot 1: the save has an unknown version" | diff - "$work/printed"
cksum survey-*.map | diff "$work/slots" -
