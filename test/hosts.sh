#!/bin/sh
# Builds the library for Go, and runs the Go tests against it.
set -e

stet build --lib c clusters.stet -o hosts/go/lib
cd hosts/go
go vet ./...
go test -count=1 ./...
