#!/bin/sh
# Checks that GOOS, GOARCH and CGO_ENABLED reach the sandbox, and choose the files that are audited.
# Each has two values here, so one of them differs from this machine's.
set -eu
module=$(dirname "$0")/../testdata/platforms
go_root=$(go env GOROOT)

# Takes GOOS, GOARCH and CGO_ENABLED, and then the keys that the feed has in that build.
expect_keys() {
  printf 'platforms.Feed\n  %s\n  %s\n  %s\n' "$4" "$5" "$6" > approved
  GOOS=$1 GOARCH=$2 CGO_ENABLED=$3 "$PROGRAM" "$module" approved --goroot "$go_root" | tee report
  test "$(tail -n 1 report)" = 'PASSED: 3 keys, 0 unapproved, 0 lost fields, 0 to review by hand'
}

expect_keys linux amd64 1 Linux AMD64 WithCgo
expect_keys linux amd64 0 Linux AMD64 WithoutCgo
expect_keys linux arm64 1 Linux ARM64 WithCgo
expect_keys windows amd64 1 Windows AMD64 WithCgo
expect_keys windows arm64 0 Windows ARM64 WithoutCgo
