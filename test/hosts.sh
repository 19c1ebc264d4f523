#!/bin/sh
# Builds the library for Go, and runs the Go tests against it.
set -eu

stet build --lib c milkround.stet -o hosts/go/lib
cd hosts/go
go test -count=1 ./...
