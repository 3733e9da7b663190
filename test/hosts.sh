#!/bin/sh
# Vets the Go package, and runs all its tests that have no script of their own.
. test/common
go vet ./...
others=$(tests_of "$project"/test/*.sh)
go test -count=1 -skip "$others" ./...
