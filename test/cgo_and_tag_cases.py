#!/usr/bin/env python3
"""Compares whole reports for small modules whose files depend on CGO_ENABLED, or on how tags are
quoted. cgo_builds.py and random_tags.py try the same rules on random input."""
from audits import audit, case, check, check_refused

APPROVED = "m.Permit\n  ID = Permit.ID\n"


def permit(tag, file_with, file_without):
    """Permit has a note unless the build has the tag."""
    return {
        f"site/{file_with}": f"//go:build {tag}\n\npackage m\ntype Permit struct{{ ID int }}\n",
        f"site/{file_without}":
            f"//go:build !{tag}\n\npackage m\ntype Permit struct{{ ID int; Note string }}\n",
    }


def passed(position):
    return f"""\
m.Permit
  approved  ID  Permit.ID ({position})

PASSED: 1 key, 0 unapproved, 0 lost fields, 0 to review by hand
"""


def failed(position):
    return f"""\
m.Permit
  approved    ID    Permit.ID ({position})
  UNAPPROVED  Note  Permit.Note ({position})

FAILED: 2 keys, 1 unapproved, 0 lost fields, 0 to review by hand
"""


BY_CGO = permit("cgo", "with.go", "without.go")
BY_TAG = permit("prod", "prod.go", "dev.go")


@case
def cgo_enabled_is_needed_where_it_chooses_a_file():
    # If CGO_ENABLED isn't set, the build depends on whether its machine has a C compiler.
    check_refused(audit(BY_CGO, APPROVED), "CGO_ENABLED", "with.go")
    check(audit(BY_CGO, APPROVED, CGO_ENABLED="0"), 1, failed("without.go:4"))
    check(audit(BY_CGO, APPROVED, CGO_ENABLED="1"), 0, passed("with.go:4"))

    imports_c = {"site/permit.go": 'package m\nimport "C"\ntype Permit struct{ ID int }\n'}
    check_refused(audit(imports_c, APPROVED), "CGO_ENABLED", "permit.go")


@case
def cgo_enabled_is_not_needed_for_a_skipped_file_or_a_standard_or_unloaded_package():
    check(audit({
        "site/permit.go": 'package m\nimport "os/user"\ntype Permit struct{ ID user.ID }\n',
        "site/staff.go": "//go:build cgo && staff\n\npackage m\ntype Roster struct{}\n",
        "site/tool/tool.go": 'package tool\nimport "C"\n',
        "goroot/src/os/user/user.go": "package user\ntype ID int\n",
        "goroot/src/os/user/lookup.go": "//go:build !cgo\n\npackage user\nconst pure = true\n",
    }, APPROVED), 0, passed("permit.go:3"))


@case
def a_double_quote_or_a_carriage_return_or_a_tab_is_part_of_a_tag():
    check(audit(BY_TAG, APPROVED, GOFLAGS='-tags="prod"'), 1, failed("dev.go:4"))
    for tags in ['"prod"', "netgo,prod\r", "netgo\tprod"]:
        check(audit(BY_TAG, APPROVED, "--tags", tags), 1, failed("dev.go:4"))


@case
def a_list_with_a_space_or_a_single_quote_is_split_at_white_space_and_unquoted():
    for tags in ['netgo "prod"', "'prod'", "netgo prod\r"]:
        check(audit(BY_TAG, APPROVED, "--tags", tags), 0, passed("prod.go:4"))


@case
def each_list_of_tags_is_split_by_itself():
    check(audit(BY_TAG, APPROVED, "--tags", "a b", "--tags", "netgo,prod"), 0, passed("prod.go:4"))
    check(audit(BY_TAG, APPROVED, "--tags", "a b", "--tags", '"prod"'), 1, failed("dev.go:4"))


@case
def tags_or_flags_that_go_cannot_split_are_refused():
    for tags in ["'prod", 'netgo "prod', "netgo,a prod"]:
        check_refused(audit(BY_TAG, APPROVED, "--tags", tags, "--tags", "prod"), "--tags")
    for flags in ["'-tags=prod", "-tags prod", "-tags='netgo prod'", "-tags='prod -tags=prod", "-tags"]:
        check_refused(audit(BY_TAG, APPROVED, GOFLAGS=flags), "GOFLAGS")
        check_refused(audit(BY_TAG, APPROVED, "--tags", "prod", GOFLAGS=flags), "GOFLAGS")
