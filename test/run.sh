#!/bin/sh
# Runs README.md's example through the built program, with Go's real standard library.
set -eu
portal=$(dirname "$0")/../testdata/portal

code=0
"$PROGRAM" "$portal" "$portal/approved.txt" --goroot "$(go env GOROOT)" > report || code=$?

# The line of time.Time's method depends on the version of Go, and so does its stamp.
stamp=$(cd "$(go env GOROOT)/src" && sha256sum time/time.go time/zoneinfo.go | sha256sum | cut -c -16)
sed "s/time.go:[0-9]*/time.go:LINE/; s/$stamp/STAMP/" report | diff "$portal/report.txt" -
test "$code" = 1
