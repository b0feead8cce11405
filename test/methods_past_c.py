#!/usr/bin/env python3
"""Checks that a struct is marked for review whenever a method writes it, though go/types can't see
that method because a type from C is in the way. It tries every form of embedding, two deep."""
import itertools, os, pathlib, subprocess, sys

CARRIERS = ["Box[C.int]", "*Box[C.int]", "Box[[]C.int]", "alias", "Defined", "*Defined", "Face", "face"]
TAGS = ["", '`json:"-"`', '`json:"ID"`', '`json:"other"`', '`json:",omitempty"`']

embedded = [f"{carrier} {tag}" for carrier in CARRIERS for tag in TAGS]
for at, star, tag in itertools.product(range(len(embedded)), ["", "*"], TAGS):
    embedded.append(f"{star}T{at} {tag}")
names = [f"T{at}" for at in range(len(embedded))]

os.mkdir("module")  # Go ignores a go.mod that's directly in TMPDIR, where a script starts.
os.chdir("module")
os.environ["CGO_ENABLED"] = "1"
pathlib.Path("go.mod").write_text("module feed\n\ngo 1.24\n")
pathlib.Path("approved").write_text("".join(f"feed.{name}\n" for name in names))
pathlib.Path("feed.go").write_text("""package feed
import "C"
type Marshaler[T any] interface{ MarshalJSON() ([]byte, error) }
type Box[T any] struct{ Marshaler[T] }
type alias = Box[C.int]
type Defined Box[C.int]
type Face interface{ Marshaler[C.int] }
type face interface{ Face }
""" + "".join(
    f'type {name} struct{{ {field}; ID int `json:"ID"`; *{name} `json:"-"` }}\n'
    for name, field in zip(names, embedded)))

# The compiler confirms that every one of them has the method.
pathlib.Path("check.go").write_text("package feed\nfunc _() { _ = []Marshaler[int]{%s} }\n" % ", ".join(
    f"{name}{{}}" for name in names))
subprocess.run(["go", "build"], check=True)

go_root = subprocess.check_output(["go", "env", "GOROOT"], text=True).strip()
command = [os.environ["PROGRAM"], ".", "approved", "--goroot", go_root]
sections = subprocess.run(command, stdout=subprocess.PIPE, text=True).stdout.split("\n\n")[:-1]
missed = [
    f"{name} embeds {field}" for name, field, section in zip(names, embedded, sections, strict=True)
    if "REVIEW (whole value)" not in " ".join(section.split())
]
if missed:
    sys.exit("\n".join([*missed, f"{len(missed)} of {len(names)} types aren't marked"]))
