#!/bin/sh
# Builds the library for Go, and runs the Go tests on it.
set -e

stet build mailclean.stet --lib c -o go/lib
cd go
go vet ./...

# A huge message may need over a gigabyte. The other scripts run the tests that are skipped here.
go test -count=1 -parallel 2 -skip 'TestHugeSheets|TestHugeBases|TestCrowd' ./...
