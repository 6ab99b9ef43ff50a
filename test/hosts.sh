#!/bin/sh
# Builds the library for C, and runs the Go package's tests and README.md's example against it.
set -eu

stet build ferry.stet --lib c -o go/lib
project=$PWD
cd go
go vet ./...
go test -race -count=1 ./...

# Prints README.md's block of code that has this label.
block() {
  awk -v start='```'"$1" '$0 == "```" { inside = 0 } inside; $0 == start { inside = 1 }' "$project/README.md"
}

example=$(mktemp -d)
trap 'rm -rf "$example"' EXIT
cd "$example"
ln -s "$project/go" ferry
block go.mod | sed 's|PATH/TO/go|./ferry|' > go.mod
block go > main.go
go run . > printed
block text | diff - printed
