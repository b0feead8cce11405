#!/bin/sh
# Upgrades a shared module to a version that adds a note, and leaves the old one in vendor.
set -eu
mkdir portal old new
echo 'module example.gov/shared' | tee old/go.mod > new/go.mod
echo 'package shared; type Record struct{ ID int }' > old/shared.go
echo 'package shared; type Record struct{ ID, Note int }' > new/shared.go

cd portal
printf 'module portal\ngo 1.24\nrequire example.gov/shared v1.0.0\n' > go.mod
go mod edit -replace example.gov/shared@v1.0.0=../old -replace example.gov/shared@v1.1.0=../new
echo 'package portal; import "example.gov/shared"; type Feed struct{ shared.Record }' > feed.go
printf 'portal.Feed\n  ID\n' > approved
go mod vendor
"$PROGRAM" . approved --goroot "$(go env GOROOT)"

go mod edit -require example.gov/shared@v1.1.0
code=0
"$PROGRAM" . approved --goroot "$(go env GOROOT)" 2> errors || code=$?
test "$code" = 2
grep -F 'vendor has example.gov/shared v1.0.0 => ../old, but go.mod asks for' errors |
  grep -F 'example.gov/shared v1.1.0 => ../new, so run go mod vendor'
