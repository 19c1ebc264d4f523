#!/bin/sh
# Builds the library for Go, and runs the Go tests, the demo and README.md's example against it.
set -eu

stet build --lib c milkround.stet -o hosts/go/lib
cd hosts/go
go test -count=1 -short ./...

for bays in 0 1; do
  demo=$(go run ./cmd/dispatch -farms 30 -tankers 3 -bays "$bays" -iterations 2000 -sheets)
  echo "$demo" | grep -q 'Tanker 0 is stranded'
done

example=$(mktemp -d)
trap 'rm -rf "$example"' EXIT
readme_block() { sed -n "/^\`\`\`$1\$/,/^\`\`\`\$/p" ../../README.md | sed '1d;$d'; }
readme_block go >"$example/main.go"
readme_block text >"$example/expected"
printf 'module example\ngo 1.22\nrequire milkround v0.0.0\nreplace milkround => "%s"\n' "$PWD" >"$example/go.mod"
cd "$example"
go run . >printed
diff expected printed
