#!/bin/sh
# Each example in README.md, as the whole program of a new project that imports the package, is
# released, and prints what README.md says. So is every_call.stet. Run it from the package's folder.
#
# A release proves the package's claims that the program relies on. It has no proofs/found/ to go
# by, and it searches less than `stet prove` does here, so only this shows that they're easy enough.
set -e
package=$PWD
work=$(mktemp -d)
trap 'rm -rf "$work"' EXIT

# What an example prints is in the next plain block, or in a sentence that starts "That prints".
awk -v work="$work" '
  /^```/ && file { file = ""; next }
  /^```stet$/ { file = work "/" ++count ".stet"; next }
  /^```$/ { file = work "/" count ".txt"; next }
  file { print > file }
  /^That prints `/ { split($0, parts, "`"); print parts[2] > (work "/" count ".txt") }
' README.md

sed 's|^import locator|import indoor/locator|' slow/every_call.stet > "$work/every_call.stet"
stet run slow/every_call.stet > "$work/every_call.txt"

for example in "$work"/*.stet; do
  app=${example%.stet}
  stet new "$work/app" tool empty > /dev/null
  (
    cd "$work/app"
    stet add "$package" indoor/locator > /dev/null
    cp "$example" src/main.stet
    stet accept
    stet release
    out/app > printed.txt
    diff "$app.txt" printed.txt
  )
  rm -rf "$work/app"
done
