#!/bin/sh
# Builds the library for C, and runs the Go package's tests against it.
set -eu

stet build ferry.stet --lib c -o go/lib
cd go
go vet ./...
go test -race -count=1 ./...
