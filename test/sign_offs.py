#!/usr/bin/env python3
"""Runs small modules through the built program, and compares whole reports, stamps included."""
from audits import METHOD, audit, case, check, check_refused, offered, struct

PERMIT = ['Holder Holder `json:"holder"`', 'Past []*Holder `json:"past"`']
HOLDER = {
    "site/permit.go": "package m\n" + struct("Permit", *PERMIT),
    "site/holder.go":
        "package m\n" + struct("Holder", "person Person") + f"func (Holder) MarshalJSON{METHOD}\n",
    "site/person.go": "package m\n" + struct("Person", "Name string"),
    "site/other.go": "package m\n" + struct("Other", "Holder Holder"),
}
KEYS = "m.Permit\n  holder = Permit.Holder\n  past = Permit.Past\n"
SIGNED = "reviewed m.Holder = 647a4e2fa9fbb698\n"


def holder_is_due(today, *listed):
    details = "".join(f"{' ' * 22}{line}\n" for line in [
        "m.Holder has the method (m.Holder).MarshalJSON (holder.go:5)",
        "covers holder.go, person.go",
        *(f"signed off only for {stamp}" for stamp in listed),
        f"to sign off: reviewed m.Holder = {today}",
    ])
    return f"""\
m.Permit
  approved  holder  Permit.Holder (permit.go:3)
  approved  past    Permit.Past (permit.go:4)
  REVIEW    holder  Permit.Holder (permit.go:3)
{details}  REVIEW    past[]  Permit.Past (permit.go:4)
{details}
NEEDS REVIEW: 2 keys, 0 unapproved, 0 lost fields, 2 to review by hand
"""


@case
def a_due_review_shows_its_files_and_the_line_to_add():
    check(audit(HOLDER, KEYS), 3, holder_is_due("647a4e2fa9fbb698"))


@case
def one_match_signs_off_every_row_wherever_its_line_is():
    # The files that use the type don't count, so this one may change.
    permit = "package m\n" + struct("Permit", *PERMIT, 'Reviewed bool `json:"reviewed"`')
    approved = f"reviewed m.Holder = 0000000000000000\n{KEYS}reviewed\tm.Holder=647a4e2fa9fbb698 \n" \
        "  reviewed = Permit.Reviewed\nm.Holder\n"
    check(audit({**HOLDER, "site/permit.go": permit}, approved), 0, """\
m.Permit
  approved  holder    Permit.Holder (permit.go:3)
  approved  past      Permit.Past (permit.go:4)
  approved  reviewed  Permit.Reviewed (permit.go:5)
  REVIEW    holder    Permit.Holder (permit.go:3)
                        m.Holder has the method (m.Holder).MarshalJSON (holder.go:5)
                        signed off
  REVIEW    past[]    Permit.Past (permit.go:4)
                        m.Holder has the method (m.Holder).MarshalJSON (holder.go:5)
                        signed off

m.Holder
  REVIEW  (whole value)  Holder
                           m.Holder has the method (m.Holder).MarshalJSON (holder.go:5)
                           signed off

PASSED: 3 keys, 0 unapproved, 0 lost fields, 0 to review by hand, 3 signed off
""")


@case
def a_note_added_inside_the_reviewed_type_makes_the_review_due_again():
    grown = {**HOLDER, "site/person.go": "package m\n" + struct("Person", "Name string", "InternalNote string")}
    result = audit(grown, f"{KEYS}{SIGNED}reviewed m.Holder = 1111111111111111\n{SIGNED}")
    check(result, 3, holder_is_due("1a965dd6e9998e86", "647a4e2fa9fbb698", "1111111111111111"))


@case
def another_stamp_leaves_the_review_due():
    result = audit(HOLDER, f"{KEYS}reviewed m.Holder = 7b9f38e5047ea648\n")
    check(result, 3, holder_is_due("647a4e2fa9fbb698", "7b9f38e5047ea648"))


@case
def a_short_stamp_is_refused_by_its_line():
    check_refused(audit(HOLDER, f"{KEYS}{SIGNED}reviewed m.Holder = 647a4e2fa9fbb69\n"), "line 5")


@case
def a_sign_off_approves_no_key_and_clears_no_other_review_even_inside_its_type():
    check(audit({
        "site/permit.go": 'package m\nimport "clock"\n'
            + struct("Permit", "Fee Fee", "Counts map[Status]int")
            + struct("Fee", "Amount int", "Due clock.Time") + f"func (*Fee) MarshalJSON{METHOD}\n",
        "site/status.go": f"package m\ntype Status int\nfunc (Status) MarshalText{METHOD}\n",
        "goroot/src/clock/clock.go":
            f"package clock\ntype Time struct{{ wall int }}\nfunc (Time) MarshalJSON{METHOD}\n",
    }, """\
m.Permit
  Fee
  Fee.Due
  Counts
  Counts.*
reviewed m.Fee = f665a3fffad9813b
reviewed m.Status = d8d949703f2889dc
"""), 1, """\
m.Permit
  approved    Fee         Permit.Fee (permit.go:4)
  UNAPPROVED  Fee.Amount  Permit.Fee.Amount (permit.go:8)
                            through field Fee (permit.go:4)
  approved    Fee.Due     Permit.Fee.Due (permit.go:9)
  approved    Counts      Permit.Counts (permit.go:5)
  approved    Counts.*    Permit.Counts (permit.go:5)
  REVIEW      Fee         Permit.Fee (permit.go:4)
                            m.Fee has the method (*m.Fee).MarshalJSON (permit.go:11), which is skipped for a value with no address
                            signed off
  REVIEW      Fee.Due     Permit.Fee.Due (permit.go:9)
                            clock.Time has the method (clock.Time).MarshalJSON (clock/clock.go:3)
                            covers clock/clock.go
                            to sign off: reviewed clock.Time = db1e08126b6454ac
  REVIEW      Counts.*    Permit.Counts (permit.go:5)
                            the key type m.Status has the method (m.Status).MarshalText (status.go:3)
                            signed off

FAILED: 5 keys, 1 unapproved, 0 lost fields, 1 to review by hand, 2 signed off
""")


@case
def neither_an_interface_nor_an_unnamed_type_can_be_signed_off():
    check(audit({
        "site/permit.go": "package m\n" + struct("Permit", "Extra Extra", "Bare struct{ Day }", "Day Day"),
        "site/extra.go": "package m\ntype Extra interface{}\n",
        "site/day.go": f"package m\ntype Day int\nfunc (Day) MarshalJSON{METHOD}\n",
    }, """\
m.Permit
  Extra
  Bare
  Day
reviewed m.Gone = 1111111111111111
reviewed m.Extra = 6a1aef879165122c
reviewed m.Gone = 0000000000000000
reviewed m.Day = 914e30aa8ef9fb38
reviewed struct{m.Day} = 914e30aa8ef9fb38
"""), 3, """\
m.Permit
  approved  Extra  Permit.Extra (permit.go:3)
  approved  Bare   Permit.Bare (permit.go:4)
  approved  Day    Permit.Day (permit.go:5)
  REVIEW    Extra  Permit.Extra (permit.go:3)
                     m.Extra is an interface, so its keys depend on what it holds
  REVIEW    Bare   Permit.Bare (permit.go:4)
                     struct{m.Day} has the method (m.Day).MarshalJSON (day.go:3)
                     that method comes from an embedded field, and leaves out the other fields
  REVIEW    Day    Permit.Day (permit.go:5)
                     m.Day has the method (m.Day).MarshalJSON (day.go:3)
                     signed off

unused sign-off: m.Gone
unused sign-off: m.Extra
unused sign-off: struct{m.Day}
NEEDS REVIEW: 3 keys, 0 unapproved, 0 lost fields, 2 to review by hand, 1 signed off
""")


@case
def a_stamp_follows_type_arguments_and_skipped_fields_and_aliases_and_methods():
    check(audit({
        "site/permit.go": 'package m\nimport "m/box"\n' + struct("Permit", "Box box.Box[Item]"),
        "site/box/box.go": "package box\n" + struct("Box[T any]", "value T", "next *Box[T]"),
        "site/box/json.go": f"package box\nfunc (Box[T]) MarshalJSON{METHOD}\n",
        "site/box/spare.go": "package box\ntype Spare int\nfunc (Box[T]) Len() int { return 0 }\n",
        "site/item.go": "package m\n" + struct("Item", 'Tags map[string][]Label `json:"-"`', "Err error"),
        "site/label.go": "package m\ntype Label = Word\n",
        "site/word.go": "package m\ntype Word Letters\n",
        "site/Letters.go": "package m\ntype Letters string\n",
        "site/word_text.go": f"package m\nfunc (*Word) MarshalText{METHOD}\n",
    }, "m.Permit\n  Box\n"), 3, """\
m.Permit
  approved  Box  Permit.Box (permit.go:4)
  REVIEW    Box  Permit.Box (permit.go:4)
                   box.Box[m.Item] has the method (box.Box[m.Item]).MarshalJSON (box/json.go:2)
                   covers Letters.go, box/box.go, box/json.go, item.go, label.go, word.go, word_text.go
                   to sign off: reviewed box.Box[m.Item] = 113914c843ecc207

NEEDS REVIEW: 1 key, 0 unapproved, 0 lost fields, 1 to review by hand
""")


@case
def a_review_is_due_again_when_a_file_joins_or_leaves_though_no_other_has_changed():
    joined = {**HOLDER, "site/text.go": f"package m\nfunc (Person) MarshalText{METHOD}\n"}
    due = audit(joined, KEYS + SIGNED)
    assert due.returncode == 3 and "covers holder.go, person.go, text.go\n" in due.stdout, due
    resigned = KEYS + offered(due.stdout)[0]
    assert audit(joined, resigned).returncode == 0
    assert audit(HOLDER, resigned).returncode == 3


@case
def signing_off_a_type_leaves_its_namesake_in_another_package_due():
    namesakes = {
        "site/permit.go":
            'package m\nimport (a "m/a/day"; b "m/b/day")\n' + struct("Permit", "A a.Day", "B b.Day"),
        **{f"site/{folder}/day/day.go": f"package day\ntype Day int\nfunc (Day) MarshalJSON{METHOD}\n"
           for folder in "ab"},
    }
    keys = "m.Permit\n  A\n  B\n"
    first, second = offered(audit(namesakes, keys).stdout)
    assert audit(namesakes, keys + first).stdout.endswith("1 to review by hand, 1 signed off\n")
    assert audit(namesakes, f"{keys}{first}\n{second}").returncode == 0


STANDARD = {
    "goroot/src/encoding/json/json.go":
        "package json\nfunc Marshal(v any) ([]byte, error) { return nil, nil }\n",
    "goroot/src/bytes/buffer.go": """\
package bytes
type Buffer struct{ buf []byte }
func (b *Buffer) Bytes() []byte { return b.buf }
func NewBufferString(s string) *Buffer { return &Buffer{[]byte(s)} }
""",
}


@case
def a_note_added_to_a_type_in_a_method_body_makes_the_review_due_again():
    writes_record = {**STANDARD, "site/permit.go": """\
package m
import "encoding/json"
type Permit struct{ id int }
func (p Permit) MarshalJSON() ([]byte, error) { return json.Marshal(Record{ID: p.id}) }
"""}
    before = {**writes_record, "site/record.go": "package m\ntype Record struct{ ID int }\n"}
    after = {**writes_record, "site/record.go": "package m\ntype Record struct{ ID int; Note string }\n"}
    signed = "m.Permit\n" + offered(audit(before, "m.Permit").stdout)[0]
    assert audit(before, signed).returncode == 0
    assert audit(after, signed).returncode == 3, "the sign-off outlived a new field"

    check(audit(after, "m.Permit\nreviewed m.Permit = 63e61d27fb9ae297\n"), 3, """\
m.Permit
  REVIEW  (whole value)  Permit
                           m.Permit has the method (m.Permit).MarshalJSON (permit.go:4)
                           covers permit.go, record.go
                           signed off only for 63e61d27fb9ae297
                           to sign off: reviewed m.Permit = 49927057685e541a

NEEDS REVIEW: 0 keys, 0 unapproved, 0 lost fields, 1 to review by hand
""")


@case
def bodies_are_followed_to_any_depth_but_only_those_of_encoding_methods():
    check(audit({
        **STANDARD,
        "site/permit.go": """\
package m
import ("encoding/json"; "m/shared")
type Permit struct{ id int }
func (p Permit) MarshalJSON() ([]byte, error) {
\ttype wire struct{ shared.Record }
\treturn json.Marshal(wire{})
}
func (Permit) Check() any { return Staff{} }
""",
        "site/shared/record.go": "package shared\ntype Record struct{ Day Day }\n",
        "site/shared/day.go": "package shared\ntype Day int\n",
        "site/shared/day_json.go": 'package shared\nimport "encoding/json"\n'
            "func (Day) MarshalJSON() ([]byte, error) { return json.Marshal(date{}) }\n",
        "site/shared/date.go": "package shared\ntype date struct{ Year int }\n",
        "site/staff.go": "package m\ntype Staff struct{ Home string }\n",
    }, "m.Permit\n"), 3, """\
m.Permit
  REVIEW  (whole value)  Permit
                           m.Permit has the method (m.Permit).MarshalJSON (permit.go:4)
                           covers permit.go, shared/date.go, shared/day.go, shared/day_json.go, shared/record.go
                           to sign off: reviewed m.Permit = 5d680a17a270483c

NEEDS REVIEW: 0 keys, 0 unapproved, 0 lost fields, 1 to review by hand
""")


@case
def a_standard_type_in_a_body_adds_nothing():
    check(audit({**STANDARD, "site/permit.go": """\
package m
import "bytes"
type Permit struct{ id int }
func (Permit) MarshalJSON() ([]byte, error) {
\tvar out *bytes.Buffer = bytes.NewBufferString("1")
\treturn out.Bytes(), nil
}
"""}, "m.Permit\nreviewed m.Permit = 1fe9dcf8025fe112\n"), 0, """\
m.Permit
  REVIEW  (whole value)  Permit
                           m.Permit has the method (m.Permit).MarshalJSON (permit.go:4)
                           signed off

PASSED: 0 keys, 0 unapproved, 0 lost fields, 0 to review by hand, 1 signed off
""")
