#!/bin/sh
# Each example in README.md, as the whole program of a new project that imports the package, is
# released, and prints what README.md says. So is every_call.stet. Run it from the package's folder.
#
# A release proves the package's claims that the program relies on. It has no proofs/found/ to go
# by, so a proof that only just passes here can fail there. If one does, give it a step or a lemma.
set -e
package=$PWD
work=$(mktemp -d)
trap 'rm -rf "$work"' EXIT

# An app's author has none of the proofs that are in this machine's cache.
export STET_CACHE="$work/cache"

# What an example prints is in the next plain block.
awk -v work="$work" '
  /^```/ && file { file = ""; next }
  /^```stet$/ { file = work "/" ++count ".stet"; next }
  /^```$/ { file = work "/" count ".txt"; next }
  file { print > file }
' README.md

sed 's|^import locator|import indoor/locator|' slow/every_call.stet > "$work/every_call.stet"
stet run slow/every_call.stet > "$work/every_call.txt"

for example in "$work"/*.stet; do
  stet new "$work/app" tool empty > /dev/null
  (
    cd "$work/app"
    stet add "$package" indoor/locator > /dev/null
    cp "$example" src/main.stet
    stet accept
    stet release
    out/main > printed.txt
    diff "${example%.stet}.txt" printed.txt
  )
  rm -rf "$work/app"
done
