#!/bin/sh
# Runs README.md's examples through the built program, with Go's real standard library.
set -eu
portal=$(dirname "$0")/../testdata/portal

code=0
"$PROGRAM" "$portal" "$portal/approved.txt" --goroot "$(go env GOROOT)" > report || code=$?

# The line of time.Time's method depends on the version of Go, and so does its stamp.
stamp=$(cd "$(go env GOROOT)/src" && sha256sum time/time.go time/zoneinfo.go | sha256sum | cut -c -16)
sed "s/time.go:[0-9]*/time.go:LINE/; s/$stamp/STAMP/" report | diff "$portal/report.txt" -
test "$code" = 1

# These are the steps from a first list to PASSED. Each takes the exit code and the last line.
cp -R "$portal" .
expect_ending() {
  code=0
  "$PROGRAM" portal portal/approved.txt --goroot "$(go env GOROOT)" > report || code=$?
  test "$code" = "$1"
  test "$(tail -n 1 report)" = "$2"
}

echo example.gov/portal/feed.Permit > portal/approved.txt
expect_ending 1 'FAILED: 3 keys, 3 unapproved, 2 lost fields, 1 to review by hand'
printf '  id = Permit.Record.ID\n  issued = Permit.Issued\n' >> portal/approved.txt
sed 's/json:"note,omitempty"/json:"-"/' "$portal/shared/shared.go" > portal/shared/shared.go
expect_ending 3 'NEEDS REVIEW: 2 keys, 0 unapproved, 2 lost fields, 1 to review by hand'
echo "reviewed time.Time = $stamp" >> portal/approved.txt
expect_ending 0 'PASSED: 2 keys, 0 unapproved, 2 lost fields, 0 to review by hand, 1 signed off'
