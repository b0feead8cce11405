#!/usr/bin/env python3
"""Checks that no sign-off outlives a new field in a type's arguments, even if go/types takes the type
for another that it found first. It tries each way of spelling that other, in each kind of argument."""
import itertools, re
from audits import audit, offered

FORMS = [
    "[1]%s", "[]%s", "map[string]%s", "chan %s", "struct{ F %s }", "func(%s)", "interface{ Get() %s }",
    "Pair[int, []%s]", "*Box[[]%s]",
]
WITH_ITEM = ["Pair[C.int, Item]", "[C.N]Item", "Pair[Count, Item]"]

# The last two have nothing invalid in them, so they can be signed off.
SPELLINGS = ["C.int", "Count", "Tally", "other.Count", "Sized", "Level", "Anything"]
COMMON = {
    "site/item.go": "package m\ntype Item struct{ Name string }\n",
    "site/other/other.go": 'package other\nimport "C"\ntype Count = C.int\n',
    "site/box.go": """\
package m
import "C"
type Box[T any] struct{ value T }
func (Box[T]) MarshalJSON() ([]byte, error) { return nil, nil }
type Pair[A, B any] struct{ A A; B B }
type Count = C.int
type Tally = Count
type Sized = [C.N]byte
type Level C.int
type Anything = interface{ int | any }
""",
}

problems = []
for form, spelling, is_aliased in itertools.product(FORMS, SPELLINGS, [False, True]):
    first = "Whole" if is_aliased else form % spelling
    fields = "".join(f"F{at} Box[{form % part}]; " for at, part in enumerate(WITH_ITEM))
    source = f'package m\nimport ("C"; "m/other")\nvar _ *other.Count\ntype Whole = {form % spelling}\n' \
        f"type Permit struct{{ First Box[{first}]; {fields}}}\n"
    result = audit({**COMMON, "site/permit.go": source}, "m.Permit", CGO_ENABLED="1")
    rows = re.split(r"  REVIEW +", result.stdout)[1:]
    assert len(rows) == 1 + len(WITH_ITEM), f"{source}{result}"
    if any(offered(row) and "item.go" not in row for row in rows[1:]):
        problems.append(f"Box[{first}] hides Item, with {form % spelling}")
    if spelling in SPELLINGS[-2:] and not offered(rows[0]):
        problems.append(f"Box[{first}] can't be signed off, with {form % spelling}")

assert not problems, "\n".join([*problems, f"{len(problems)} audits are wrong"])
