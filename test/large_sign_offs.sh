#!/bin/sh
# Signs off 100,000 reviews of 50 types that 2,000 published types share. Then it adds a note to a
# type that's 10,000 declarations below those, and expects every review to be due again.
set -eu
echo 'module large' > go.mod
echo 'package large; type Level10000 struct{}' > last.go
awk 'BEGIN {
  print "package large"
  for (i = 0; i < 10000; i++) printf "type Level%d struct{ next *Level%d }\n", i, i + 1
  for (i = 0; i < 50; i++) {
    printf "type Sealed%d Level0\n", i
    printf "func (Sealed%d) MarshalJSON() ([]byte, error) { return nil, nil }\n", i
    fields = fields "F" i " Sealed" i "; "
  }
  print "type Shared struct{ " fields "}"
  for (feed = 0; feed < 2000; feed++) {
    printf "type Feed%d struct{ Shared }\n", feed
    printf "large.Feed%d\n", feed > "approved"
    for (i = 0; i < 50; i++) printf "  F%d\n", i > "approved"
  }
}' > large.go

check() {
  code=0
  "$PROGRAM" . approved --goroot "$(go env GOROOT)" > report || code=$?
  test "$code" = "$1"
  test "$(tail -n 1 report)" = "$2: 100,000 keys, 0 unapproved, 0 lost fields, $3"
}

check 3 'NEEDS REVIEW' '100,000 to review by hand'
sed -n 's/^ *to sign off: //p' report >> approved
check 0 PASSED '0 to review by hand, 100,000 signed off'
echo 'package large; type Level10000 struct{ InternalNote string }' > last.go
check 3 'NEEDS REVIEW' '100,000 to review by hand'
test "$(grep -c ' signed off only for ' report)" = 100000
