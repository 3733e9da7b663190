#!/bin/sh
# Runs the crowds of calls, which count their process's threads. The scripts may run at the
# same time, so this one builds the library in a copy of the Go package.
set -e

copy=$(mktemp -d)
trap 'rm -rf "$copy"' EXIT
cp go/go.mod go/*.go go/*.c "$copy"
stet build mailclean.stet --lib c -o "$copy/lib"
cd "$copy"
go test -count=1 -run TestCrowd .
