#!/usr/bin/env python3
"""Checks that a struct is marked for review whenever a method writes it, though go/types can't see
that method because a type from C is in the way. It tries every form of embedding, two deep."""
import itertools, sys
from audits import go, go_mod, run_program, sections_of, write

CARRIERS = ["Box[C.int]", "*Box[C.int]", "Box[[]C.int]", "alias", "Defined", "*Defined", "Face", "face"]
TAGS = ["", '`json:"-"`', '`json:"ID"`', '`json:"other"`', '`json:",omitempty"`']

embedded = [f"{carrier} {tag}" for carrier in CARRIERS for tag in TAGS]
for at, star, tag in itertools.product(range(len(embedded)), ["", "*"], TAGS):
    embedded.append(f"{star}T{at} {tag}")
names = [f"T{at}" for at in range(len(embedded))]

feed = """package feed
import "C"
type Marshaler[T any] interface{ MarshalJSON() ([]byte, error) }
type Box[T any] struct{ Marshaler[T] }
type alias = Box[C.int]
type Defined Box[C.int]
type Face interface{ Marshaler[C.int] }
type face interface{ Face }
""" + "".join(
    f'type {name} struct{{ {field}; ID int `json:"ID"`; *{name} `json:"-"` }}\n'
    for name, field in zip(names, embedded))
write({
    "go.mod": go_mod("feed"),
    "approved": "".join(f"feed.{name}\n" for name in names),
    "feed.go": feed,
}, "module")

# The compiler confirms that every one of them has the method.
values = ", ".join(f"{name}{{}}" for name in names)
write({"check.go": "package feed\nfunc _() { _ = []Marshaler[int]{%s} }\n" % values}, "module")
go("build", folder="module", CGO_ENABLED="1")

sections = sections_of(run_program(folder="module", CGO_ENABLED="1").stdout)
missed = [
    f"{name} embeds {field}" for name, field, section in zip(names, embedded, sections, strict=True)
    if "REVIEW (whole value)" not in " ".join(section.split())
]
if missed:
    sys.exit("\n".join([*missed, f"{len(missed)} of {len(names)} types aren't marked"]))
