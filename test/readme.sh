#!/bin/sh
# Follows README.md as a new user would. Each example has to print the text that comes after it.
set -e
package=$(pwd)
folder=$(mktemp -d)
trap 'rm -r "$folder"' EXIT
cd "$folder"

awk '
  /^```stet$/ { file = ++count ".stet"; next }
  /^```text$/ { file = count ".text"; next }
  /^```/ { file = "" }
  file { print > file }
' "$package/README.md"

stet new shop tool empty
cd shop
stet add "$package" local/named_axes
for example in ../*.stet; do
  cp "$example" src/main.stet
  stet run src/main.stet > ../printed
  diff "${example%.stet}.text" ../printed
done
