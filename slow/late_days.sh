#!/bin/sh
# Replans some late days with the full search, which is too slow for test/. Run it from the top.
set -eu

stet build --lib c milkround.stet -o hosts/go/lib
cd hosts/go
go test -count=1 -run LateDaysPlan ./cmd/dispatch
