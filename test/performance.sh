#!/bin/sh
# Runs the checks on time and memory, side by side. They aren't scripts in this folder, since those
# are built without optimizing, and their times wouldn't be those that a user sees.
folder=$(mktemp -d) || exit 1
trap 'rm -r "$folder"' EXIT

check() { stet build "performance/$1.stet" -o "$folder/$1" && "$folder/$1"; }

check large_arrays &
check small_arrays
small_status=$?
wait $! && exit $small_status
