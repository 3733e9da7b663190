#!/bin/sh
# Checks that the example in README.md prints what's shown there, from a module of its own.
. test/common

block() { sed -n "/^\`\`\`$1\$/,/^\`\`\`\$/p" "$project/README.md" | sed '1d;$d'; }

mkdir hello && cd hello
go mod init hello
go mod edit -require mailclean@v0.0.0 -replace "mailclean=$copy"
block go > main.go
go run . > printed
block text | diff - printed
