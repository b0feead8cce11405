#!/bin/sh
# Runs README.md's example through the built program, with Go's real standard library.
set -eu
portal=$(dirname "$0")/../testdata/portal

code=0
"$PROGRAM" "$portal" "$portal/approved.txt" --goroot "$(go env GOROOT)" > report || code=$?

# The line of time.Time's method depends on the version of Go.
sed 's/time.go:[0-9]*/time.go:LINE/' report | diff "$portal/report.txt" -
test "$code" = 1
