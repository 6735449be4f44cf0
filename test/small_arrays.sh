#!/bin/sh
# A script in Stet is built without optimizing, so its times aren't those that a user would see.
set -e
folder=$(mktemp -d)
trap 'rm -r "$folder"' EXIT
stet build bench/small_arrays.stet -o "$folder/small_arrays"
"$folder/small_arrays"
