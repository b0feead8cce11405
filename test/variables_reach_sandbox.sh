#!/bin/sh
# Checks that Go's settings reach the sandbox, and choose the files that are audited. GOOS, GOARCH
# and CGO_ENABLED each have two values here, so one of them differs from this machine's.
set -eu
module=$(dirname "$0")/../testdata/platforms
go_root=$(go env GOROOT)

# Takes GOOS, GOARCH and CGO_ENABLED, and then the keys that the feed has in that build.
expect_keys() {
  printf 'platforms.Feed\n  %s\n  %s\n  %s\n' "$4" "$5" "$6" > approved
  GOOS=$1 GOARCH=$2 CGO_ENABLED=$3 "$PROGRAM" "$module" approved --goroot "$go_root" | tee report
  test "$(tail -n 1 report)" = 'PASSED: 3 keys, 0 unapproved, 0 lost fields, 0 to review by hand'
}

expect_keys linux amd64 1 Linux AMD64 WithCgo
expect_keys linux amd64 0 Linux AMD64 WithoutCgo
expect_keys linux arm64 1 Linux ARM64 WithCgo
expect_keys windows amd64 1 Windows AMD64 WithCgo
expect_keys windows arm64 0 Windows ARM64 WithoutCgo

# Takes the exit code, a part of the output, and a setting that differs from a plain Linux build's.
expect_failure() {
  printf 'platforms.Feed\n  Linux\n  AMD64\n  WithCgo\n' > approved
  code=0
  env GOOS=linux GOARCH=amd64 CGO_ENABLED=1 "$3" \
    "$PROGRAM" "$module" approved --goroot "$go_root" > report 2>&1 || code=$?
  echo "$3 exits with $code:"
  cat report
  test "$code" = "$1"
  grep -qF -- "$2" report
}

expect_failure 2 "Go can't build for Linux/amd64" GOOS=Linux
expect_failure 2 "Go can't build for linux/x86_64" GOARCH=x86_64
expect_failure 1 'UNAPPROVED  Note' GOFLAGS=-tags=staff
expect_failure 1 'UNAPPROVED  Note' GOAMD64=v3
expect_failure 1 'UNAPPROVED  Note' GOEXPERIMENT=arenas
expect_failure 2 'GOFLAGS has -overlay' GOFLAGS=-overlay=overlay.json
expect_failure 2 'GOFLAGS has -modfile' GOFLAGS=-modfile=staff.mod
expect_failure 2 'GOEXPERIMENT has jsonv2' GOEXPERIMENT=arenas,jsonv2

# The version of Go is that of --goroot, and not the one that the auditor was built with.
go_root=$PWD/other_go
mkdir "$go_root"
expect_failure 2 "can't tell the version of Go" GOFLAGS=
for version in go1.9 go1.23.12 go1.23rc1; do
  printf '%s\ntime 2025-08-06T00:00:00Z\n' "$version" > "$go_root/VERSION"
  expect_failure 1 'UNAPPROVED  Note' GOFLAGS=
done
echo go1.24.0 > "$go_root/VERSION"
expect_keys linux amd64 1 Linux AMD64 WithCgo
