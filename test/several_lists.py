#!/usr/bin/env python3
"""Runs a small module through the built program with several lists, and compares whole reports."""
from audits import METHOD, audit, case, check, check_refused, struct

SITE = {
    "permit.go": "package m\n"
        + struct("Permit", 'ID int `json:"id"`', 'Note string `json:"note"`', 'Day Day `json:"day"`'),
    "notice.go": "package m\n" + struct("Notice", 'ID int `json:"id"`', 'Text string `json:"text"`'),
    "day.go": f"package m\ntype Day int\nfunc (Day) MarshalJSON{METHOD}\n",
    "roster.go": "//go:build staff\n\npackage m\n" + struct("Roster", 'ID int `json:"id"`'),
}
PERMIT = "m.Permit\n  id = Permit.ID\n  note = Permit.Note\n  day = Permit.Day\n"
SIGNED = "reviewed m.Day = 914e30aa8ef9fb38\n"


def audit_lists(approved, also, options=()):
    """`also` has each extra list's text by its file's name, or None if the file is missing."""
    files = {f"site/{name}": text for name, text in SITE.items()}
    files |= {name: text for name, text in also.items() if text is not None}
    lists = [word for name in also for word in ["--also", name]]
    return audit(files, approved, *options, *lists)


@case
def keys_and_sign_offs_add_up_and_a_list_may_name_no_type():
    check(audit_lists("m.Permit\n  id\n  day = Permit.Day\n", {
        "extra.txt": "m.Permit\n  note = Permit.Note\n  id", "common/signed.txt": SIGNED, "empty.txt": "",
    }), 0, """\
m.Permit
  approved  id    Permit.ID (permit.go:3)
  approved  note  Permit.Note (permit.go:4)
  approved  day   Permit.Day (permit.go:5)
  REVIEW    day   Permit.Day (permit.go:5)
                    m.Day has the method (m.Day).MarshalJSON (day.go:3)
                    signed off

PASSED: 3 keys, 0 unapproved, 0 lost fields, 0 to review by hand, 1 signed off
""")


@case
def each_type_gets_one_section_where_it_is_first_named_and_keeps_its_own_keys():
    check(audit_lists(f"m.Notice\n  id = Notice.ID\n{SIGNED}", {
        "staff.txt": "m.Roster\nm.Notice\n  text = Notice.Text\n", "permits.txt": PERMIT,
    }, ["--tags", "staff"]), 1, """\
m.Notice
  approved  id    Notice.ID (notice.go:3)
  approved  text  Notice.Text (notice.go:4)

m.Roster
  UNAPPROVED  id  Roster.ID (roster.go:5)

m.Permit
  approved  id    Permit.ID (permit.go:3)
  approved  note  Permit.Note (permit.go:4)
  approved  day   Permit.Day (permit.go:5)
  REVIEW    day   Permit.Day (permit.go:5)
                    m.Day has the method (m.Day).MarshalJSON (day.go:3)
                    signed off

FAILED: 6 keys, 1 unapproved, 0 lost fields, 0 to review by hand, 1 signed off
""")


@case
def pins_and_unused_keys_are_printed_once_in_the_order_of_the_lists():
    check(audit_lists(
        f"m.Permit\n  id = Permit.Record.ID\n  note = Permit.Remark\n  phone\n  day = Permit.Day\n{SIGNED}",
        {"extra.txt": """\
m.Permit
  fax
  phone
  note = Permit.Public.Note
  note = Permit.Remark
  id = Permit.ID
  day = Permit.Issued
"""}), 1, """\
m.Permit
  approved    id     Permit.ID (permit.go:3)
  UNAPPROVED  note   Permit.Note (permit.go:4)
                       approved only for Permit.Remark
                       approved only for Permit.Public.Note
  approved    day    Permit.Day (permit.go:5)
  REVIEW      day    Permit.Day (permit.go:5)
                       m.Day has the method (m.Day).MarshalJSON (day.go:3)
                       signed off
  unused      phone  approved, but no field was found for it
  unused      fax    approved, but no field was found for it

FAILED: 3 keys, 1 unapproved, 0 lost fields, 0 to review by hand, 1 signed off
""")


@case
def old_stamps_and_unused_sign_offs_are_printed_once_in_the_order_of_the_lists():
    check(audit_lists(
        "reviewed m.Day = 2222222222222222\nreviewed m.Week = 0000000000000000\n",
        {"extra.txt": PERMIT + """\
reviewed m.Hour = 0000000000000000
reviewed m.Day = 1111111111111111
reviewed m.Day = 2222222222222222
reviewed m.Week = 1111111111111111
"""}), 3, """\
m.Permit
  approved  id    Permit.ID (permit.go:3)
  approved  note  Permit.Note (permit.go:4)
  approved  day   Permit.Day (permit.go:5)
  REVIEW    day   Permit.Day (permit.go:5)
                    m.Day has the method (m.Day).MarshalJSON (day.go:3)
                    covers day.go
                    signed off only for 2222222222222222
                    signed off only for 1111111111111111
                    to sign off: reviewed m.Day = 914e30aa8ef9fb38

unused sign-off: m.Week
unused sign-off: m.Hour
NEEDS REVIEW: 3 keys, 0 unapproved, 0 lost fields, 1 to review by hand
""")


@case
def a_list_that_is_wrong_or_missing_is_refused_by_its_name():
    check_refused(audit_lists(SIGNED + PERMIT, {"extra.txt": "# More keys\n  phone\n"}), "extra.txt: line 2")
    check_refused(audit_lists(SIGNED + PERMIT, {"missing.txt": None}), "missing.txt")


@case
def some_list_has_to_name_a_type():
    check_refused(audit_lists(SIGNED, {"extra.txt": "# Nothing yet\n"}), "names no type")
