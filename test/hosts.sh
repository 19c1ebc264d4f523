#!/bin/sh
# Builds the library for Go, and runs the Go tests and the demo against it.
set -eu

stet build --lib c milkround.stet -o hosts/go/lib
cd hosts/go
go test -count=1 -short ./...

for bays in 0 1; do
  demo=$(go run ./cmd/dispatch -farms 30 -tankers 3 -bays "$bays" -iterations 2000 -sheets)
  echo "$demo" | grep -q 'Tanker 0 is stranded'
done
