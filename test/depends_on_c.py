#!/usr/bin/env python3
"""Signs off all that the audit offers for small modules with C in them, and checks what stays due."""
from audits import METHOD, audit, case, check, check_refused, offered, struct

COMMON = f"""\
type Label struct{{}}
func (Label) MarshalText{METHOD}
type Box[T any] struct{{ v T }}
func (Box[T]) MarshalText{METHOD}
type Sealed[T any] struct{{ v T }}
func (Sealed[T]) MarshalJSON{METHOD}
type Level C.int
func (Level) MarshalText{METHOD}
"""


def site_with(source):
    return {"site/permit.go": f'package m\nimport "C"\n{source}\n{COMMON}'}


def sign_off(source, *keys):
    approved = "m.Permit\n" + "".join(f"  {key}\n" for key in keys)
    lines = offered(audit(site_with(source), approved, CGO_ENABLED="1").stdout)
    return audit(site_with(source), approved + "\n".join(lines), CGO_ENABLED="1")


def check_due(source, *keys):
    result = sign_off(source, *keys)
    assert result.returncode == 3 and "depends on C" in result.stdout, f"{source}\n{result.stdout}"


def check_passes(source, *keys):
    result = sign_off(source, *keys)
    assert result.returncode == 0 and " C" not in result.stdout, f"{source}\n{result.stdout}"


@case
def a_promoted_method_that_a_type_from_c_may_cancel_stays_due():
    # The two methods cancel, so the feed is {"Note":""}.
    source = "type Permit struct { Label; Box[C.int]; Note string }"
    check_due(source, "Note")
    check(audit(site_with(source), "m.Permit", CGO_ENABLED="1"), 1, """\
m.Permit
  UNAPPROVED  Note           Permit.Note (permit.go:3)
  REVIEW      (whole value)  Permit
                               m.Permit has the method (m.Label).MarshalText (permit.go:5), which a type from C may cancel or outrank
                               that method comes from an embedded field, and leaves out the other fields
                               m.Permit depends on C, which could change the method or fields that write it
  REVIEW      (whole value)  Permit.Label (permit.go:3)
                               embedded m.Label has the method (m.Label).MarshalText (permit.go:5)
                               covers permit.go
                               to sign off: reviewed m.Label = 2c3555ce5b756f1b
  REVIEW      (whole value)  Permit.Box (permit.go:3)
                               embedded invalid type comes from C, so its fields aren't known

FAILED: 1 key, 1 unapproved, 0 lost fields, 3 to review by hand
""")


@case
def embedded_types_from_c_stay_due_even_with_methods_of_their_own():
    # The two methods cancel, so the feed has the keys Lat and Level.
    check_due(f"type Permit struct {{ ID int; Lat; Level }}\ntype Lat C.double\n"
              f"func (Lat) MarshalText{METHOD}", "ID")


@case
def a_text_method_that_a_json_method_from_c_may_replace_stays_due():
    # A MarshalJSON that go/types can't see is called in place of Permit's own MarshalText.
    check_due(f"type Permit struct {{ Sealed[C.int] }}\nfunc (Permit) MarshalText{METHOD}")
    check_due(f"type Permit Outer[C.int]\ntype Outer[T any] struct {{ Sealed[T] }}\n"
              f"func (Permit) MarshalText{METHOD}")


@case
def a_map_key_whose_method_c_could_change_stays_due():
    # A map's key is written by MarshalText, unless it's a string, as a typedef of _GoString_ is.
    check_due(f"type Permit map[Key]int\ntype Key C.name\nfunc (Key) MarshalText{METHOD}", "*")
    check_due(f"type Permit map[Key]int\ntype Key struct {{ Inner; Box[C.int] }}\ntype Inner struct {{ Label }}\n"
              f"func (Key) MarshalJSON{METHOD}", "*")


@case
def a_cycle_of_declarations_with_c_in_it_stays_due():
    # This doesn't compile, but go/types can't tell.
    check_due(f"type Permit map[Key]int\ntype Key Loop[int]\ntype Loop[T any] Loop[C.int]\n"
              f"func (Key) MarshalText{METHOD}", "*")


@case
def a_method_that_c_cannot_change_can_be_signed_off():
    check_passes("type Permit struct { A Level; B []*Level; M map[Level]Level }", "A", "B", "M", "M.*")
    check_passes(f"type Permit [C.N]byte\nfunc (Permit) MarshalText{METHOD}")
    check_passes(f"type Permit Box[C.int]\nfunc (Permit) MarshalText{METHOD}")
    check_passes(f"type Permit struct {{ Box[C.int] }}\nfunc (Permit) MarshalJSON{METHOD}")
    check_passes(f"type Permit []Item\ntype Item struct {{ Box[C.int] }}\nfunc (*Item) MarshalJSON{METHOD}")
    check_passes("type Permit struct { Sealed[int]; Inner }\ntype Inner struct { Sealed[C.int] }")
    check_passes(f"type Permit struct {{ Rec }}\ntype Rec C.struct_rec\nfunc (Rec) MarshalJSON{METHOD}")


@case
def a_type_with_an_alias_for_an_invalid_part_stays_due():
    # go/types takes these two for one type, whose stamp would lack Item.
    result = sign_off("""\
type Count = C.int
type Pair[A, B any] struct { A A; B B }
type Item struct { Name string }
type Permit struct { Counts Sealed[[1]Count]; Pairs Sealed[[1]Pair[C.int, Item]] }""", "Counts", "Pairs")
    check(result, 3, """\
m.Permit
  approved  Counts  Permit.Counts (permit.go:6)
  approved  Pairs   Permit.Pairs (permit.go:6)
  REVIEW    Counts  Permit.Counts (permit.go:6)
                      m.Sealed[[1]m.Count] has the method (m.Sealed[[1]m.Count]).MarshalJSON (permit.go:12)
  REVIEW    Pairs   Permit.Pairs (permit.go:6)
                      m.Sealed[[1]m.Count] has the method (m.Sealed[[1]m.Count]).MarshalJSON (permit.go:12)

NEEDS REVIEW: 2 keys, 0 unapproved, 0 lost fields, 2 to review by hand
""")


@case
def a_type_with_an_invalid_part_stays_due_even_with_the_stamp_that_it_used_to_have():
    approved = """\
m.Permit
  Pairs
  Item
reviewed m.Box[[]invalid type] = 12132f253887edf8
reviewed m.Box[m.Item] = 24282562a4dddfb5
"""
    files = {
        "site/permit.go": 'package m\nimport "C"\n'
            + struct("Permit", "Pairs Box[[]Pair[C.int, Item]]", "Item Box[Item]"),
        "site/box.go": f"package m\ntype Box[T any] struct{{ value T }}\nfunc (Box[T]) MarshalJSON{METHOD}\n"
            + struct("Pair[A, B any]", "A A", "B B"),
        "site/item.go": "package m\ntype Item struct{ Name string }\n",
    }
    check_refused(audit(files, approved), "CGO_ENABLED", "permit.go")
    check(audit(files, approved, CGO_ENABLED="1"), 3, """\
m.Permit
  approved  Pairs  Permit.Pairs (permit.go:4)
  approved  Item   Permit.Item (permit.go:5)
  REVIEW    Pairs  Permit.Pairs (permit.go:4)
                     m.Box[[]invalid type] has the method (m.Box[[]invalid type]).MarshalJSON (box.go:3)
  REVIEW    Item   Permit.Item (permit.go:5)
                     m.Box[m.Item] has the method (m.Box[m.Item]).MarshalJSON (box.go:3)
                     signed off

unused sign-off: m.Box[[]invalid type]
NEEDS REVIEW: 2 keys, 0 unapproved, 0 lost fields, 1 to review by hand, 1 signed off
""")
