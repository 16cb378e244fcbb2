#!/bin/sh
# Builds the library for Go and runs the example in README.md, just as that shows them. Then runs
# the Go tests.
set -e

readme=$PWD/README.md

# Prints the fenced block that's marked with this language.
block() { sed -n "/^\`\`\`$1\$/,/^\`\`\`\$/p" "$readme" | sed '1d;$d'; }

rm -rf tmp/example
(
  eval "$(block sh)"
  block go >main.go
  go run . >printed
  block text | diff - printed
)
rm -r tmp/example

cd hosts/go
go vet ./...
go test -count=1 ./...
