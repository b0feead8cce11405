#!/usr/bin/env python3
"""Audits small modules, and compares whole reports, for embedding, tags, methods and imports."""
from audits import audit, case, check, check_refused


@case
def depth_and_then_a_tag_decide_a_name_and_ties_cancel():
    source = """\
package m
type Permit struct{ Office; *Inspector; ID int }
type Office struct{ ID int; Phone string; Town string `json:"Name"` }
type Inspector struct{ Phone string; Name string; Home }
type Home struct{ Phone string }
"""
    approved = "m.Permit\n  ID = Permit.ID\n  Name = Permit.Office.Town\n  Phone\n"
    check(audit({"site/permit.go": source}, approved), 0, """\
m.Permit
  approved  ID     Permit.ID (permit.go:2)
  approved  Name   Permit.Office.Town (permit.go:3)
  lost      Phone  Permit.Office.Phone (permit.go:3)
                     cancels with Permit.Inspector.Phone (permit.go:4)
  lost      Phone  Permit.Inspector.Phone (permit.go:4)
                     cancels with Permit.Office.Phone (permit.go:3)
  hidden    ID     Permit.Office.ID (permit.go:3)
                     outranked by Permit.ID (permit.go:2)
  hidden    Name   Permit.Inspector.Name (permit.go:4)
                     outranked by Permit.Office.Town (permit.go:3)
  hidden    Phone  Permit.Inspector.Home.Phone (permit.go:5)
                     outranked by Permit.Office.Phone (permit.go:3)
  unused    Phone  approved, but no field was found for it

PASSED: 2 keys, 0 unapproved, 2 lost fields, 0 to review by hand
""")


@case
def a_struct_embedded_twice_loses_its_own_fields_but_not_deeper_ones():
    source = """\
package m
type Permit struct{ Left; Right }
type Left struct{ Record }
type Right struct{ *Record }
type Record struct{ ID int; tracking }
type tracking struct{ Note string }
"""
    approved = "m.Permit\n"
    check(audit({"site/permit.go": source}, approved), 1, """\
m.Permit
  UNAPPROVED  Note  Permit.Left.Record.tracking.Note (permit.go:6)
                      through embedded Left (permit.go:2)
                      through embedded Record (permit.go:3)
                      through embedded tracking (permit.go:5)
  lost        ID    Permit.Left.Record.ID (permit.go:5)
                      cancels with Permit.Right.Record.ID (permit.go:5)
  lost        ID    Permit.Right.Record.ID (permit.go:5)
                      cancels with Permit.Left.Record.ID (permit.go:5)

FAILED: 1 key, 1 unapproved, 2 lost fields, 0 to review by hand
""")


@case
def odd_tags_and_unexported_fields_are_read_as_the_encoder_reads_them():
    source = """\
package m
type Permit struct {
    Skipped int `json:"-"`
    Dash int `json:"-,"`
    Rare int `json:",omitempty"`
    Odd int `json:"it's"`
    Code int `json:"post.code"`
    secret int `json:"secret"`
    place `json:"place"`
    Level
    count
}
type place struct{ Town string }
type Level int
type count int
"""
    approved = 'm.Permit\n  -\n  Rare\n  Odd\n  "post.code"\n  place\n  Level\n'
    check(audit({"site/permit.go": source}, approved), 1, """\
m.Permit
  approved    -            Permit.Dash (permit.go:4)
  approved    Rare         Permit.Rare (permit.go:5)
  approved    Odd          Permit.Odd (permit.go:6)
  approved    "post.code"  Permit.Code (permit.go:7)
  approved    place        Permit.place (permit.go:9)
  UNAPPROVED  place.Town   Permit.place.Town (permit.go:13)
                             through embedded place (permit.go:9)
  approved    Level        Permit.Level (permit.go:10)

FAILED: 7 keys, 1 unapproved, 0 lost fields, 0 to review by hand
""")


@case
def a_pointer_method_writes_the_items_of_a_slice_but_not_the_values_of_a_map():
    source = """\
package m
type Permit struct{ All []Fee; ByName map[string]Fee }
type Fee struct{ Cost int }
func (*Fee) MarshalJSON() ([]byte, error) { return nil, nil }
"""
    approved = "m.Permit\n  All\n  ByName\n  ByName.*\nreviewed m.Fee = 4f865a8b91d0e0e3\n"
    check(audit({"site/permit.go": source}, approved), 1, """\
m.Permit
  approved    All            Permit.All (permit.go:2)
  approved    ByName         Permit.ByName (permit.go:2)
  approved    ByName.*       Permit.ByName (permit.go:2)
  UNAPPROVED  ByName.*.Cost  Permit.ByName.Cost (permit.go:3)
                               through field ByName (permit.go:2)
  REVIEW      All[]          Permit.All (permit.go:2)
                               m.Fee has the method (*m.Fee).MarshalJSON (permit.go:4), which is skipped for a value with no address
                               signed off
  REVIEW      ByName.*       Permit.ByName (permit.go:2)
                               m.Fee has the method (*m.Fee).MarshalJSON (permit.go:4), which is skipped for a value with no address
                               signed off

FAILED: 4 keys, 1 unapproved, 0 lost fields, 0 to review by hand, 2 signed off
""")


@case
def methods_that_cancel_leave_the_fields_and_a_review_each():
    source = """\
package m
type Permit struct{ Holder; Site }
type Holder struct{ Home string }
type Site struct{}
func (Holder) MarshalJSON() ([]byte, error) { return nil, nil }
func (Site) MarshalJSON() ([]byte, error) { return nil, nil }
"""
    approved = "m.Permit\n  Home = Permit.Holder.Home\n"
    check(audit({"site/permit.go": source}, approved), 3, """\
m.Permit
  approved  Home           Permit.Holder.Home (permit.go:3)
  REVIEW    (whole value)  Permit.Holder (permit.go:2)
                             embedded m.Holder has the method (m.Holder).MarshalJSON (permit.go:5)
                             covers permit.go
                             to sign off: reviewed m.Holder = 0985ed314302a599
  REVIEW    (whole value)  Permit.Site (permit.go:2)
                             embedded m.Site has the method (m.Site).MarshalJSON (permit.go:6)
                             covers permit.go
                             to sign off: reviewed m.Site = 0985ed314302a599

NEEDS REVIEW: 1 key, 0 unapproved, 0 lost fields, 2 to review by hand
""")


@case
def a_pin_in_another_list_outranks_a_bare_key():
    files = {
        "site/permit.go": 'package m\ntype Permit struct{ ID int; StaffNote string `json:"note"` }\n',
        "extra.txt": "m.Permit\n  note = Permit.Note\n",
    }
    check(audit(files, "m.Permit\n  ID\n  note\n", "--also", "extra.txt"), 1, """\
m.Permit
  approved    ID    Permit.ID (permit.go:2)
  UNAPPROVED  note  Permit.StaffNote (permit.go:2)
                      approved only for Permit.Note

FAILED: 2 keys, 1 unapproved, 0 lost fields, 0 to review by hand
""")


@case
def an_old_version_in_vendor_stops_the_audit():
    check_refused(audit({
        "site/go.mod": "module m\n\ngo 1.24\n\nrequire example.gov/shared v1.1.0\n",
        "site/permit.go": 'package m\nimport "example.gov/shared"\ntype Permit struct{ shared.Record }\n',
        "site/vendor/modules.txt": "# example.gov/shared v1.0.0\n## explicit; go 1.24\nexample.gov/shared\n",
        "site/vendor/example.gov/shared/shared.go": "package shared\ntype Record struct{ ID int }\n",
    }, "m.Permit\n  ID\n"), "go mod vendor")


@case
def an_error_in_an_imported_package_stops_the_audit_even_in_an_unused_type():
    check_refused(audit({
        "site/permit.go": 'package m\nimport "m/shared"\ntype Permit struct{ shared.Record }\n',
        "site/shared/record.go": "package shared\ntype Record struct{ ID int }\n",
        "site/shared/spare.go": "package shared\ntype Spare struct{ Lost Missing }\n",
    }, "m.Permit\n  ID\n"), "shared/spare.go:2")
