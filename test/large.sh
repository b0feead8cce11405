#!/bin/sh
# Adds a note to a struct that 2,000 published types share, 50 embeddings deep, and expects the
# note to be found in each of them among 100,000 approved keys, which are bare and then pinned.
set -eu
echo 'module large' > go.mod
awk 'BEGIN {
  print "package large\ntype Level50 struct{ Note string }"
  for (i = 0; i < 50; i++) printf "type Level%d struct{ *Level%d; F%d int }\n", i, i + 1, i
  for (feed = 0; feed < 2000; feed++) {
    printf "type Feed%d struct{ Level0 }\n", feed
    printf "large.Feed%d\n", feed > "approved"
    for (i = 0; i < 50; i++) printf "  F%d\n", i > "approved"

    origin = "Feed" feed
    print "large." origin > "pinned"
    for (i = 0; i < 50; i++) {
      origin = origin ".Level" i
      printf "  F%d = %s.F%d\n", i, origin, i > "pinned"
    }
  }
}' > large.go

for list in approved pinned; do
  code=0
  "$PROGRAM" . "$list" --goroot "$(go env GOROOT)" > report || code=$?
  test "$code" = 1
  test "$(grep -c '^  UNAPPROVED  Note ' report)" = 2000
  test "$(tail -n 1 report)" = 'FAILED: 102,000 keys, 2,000 unapproved, 0 lost fields, 0 to review by hand'
done

# The same lines give the same report when they're dealt out to 50 lists, which each name every type.
awk '/^large/ { for (i = 0; i < 50; i++) print > ("part" i); next } { print > ("part" substr($1, 2)) }' pinned
code=0
"$PROGRAM" . part0 --goroot "$(go env GOROOT)" $(seq -f '--also=part%g' 49) > parts || code=$?
test "$code" = 1
cmp report parts
