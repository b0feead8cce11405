#!/usr/bin/env python3
"""Runs small modules through the built program, where Go's settings decide which files are read."""
from audits import audit, check, check_refused

APPROVED = "m.Permit\n  ID = Permit.ID\n"


def permit(tag, file_with, file_without):
    """Permit has a note unless the build has the tag."""
    return {
        f"site/{file_with}": f"//go:build {tag}\n\npackage m\ntype Permit struct{{ ID int }}\n",
        f"site/{file_without}":
            f"//go:build !{tag}\n\npackage m\ntype Permit struct{{ ID int; Note string }}\n",
    }


def passed(position):
    return f"""\
m.Permit
  approved  ID  Permit.ID ({position})

PASSED: 1 key, 0 unapproved, 0 lost fields, 0 to review by hand
"""


def failed(position):
    return f"""\
m.Permit
  approved    ID    Permit.ID ({position})
  UNAPPROVED  Note  Permit.Note ({position})

FAILED: 2 keys, 1 unapproved, 0 lost fields, 0 to review by hand
"""


# If CGO_ENABLED isn't set, the build depends on whether its machine has a C compiler.
BY_CGO = permit("cgo", "with.go", "without.go")
check_refused(audit(BY_CGO, APPROVED), "CGO_ENABLED", "with.go")
check(audit(BY_CGO, APPROVED, CGO_ENABLED="0"), 1, failed("without.go:4"))
check(audit(BY_CGO, APPROVED, CGO_ENABLED="1"), 0, passed("with.go:4"))

IMPORTS_C = {"site/permit.go": 'package m\nimport "C"\ntype Permit struct{ ID int }\n'}
check_refused(audit(IMPORTS_C, APPROVED), "CGO_ENABLED", "permit.go")

# It isn't needed for a file that's left out anyway, or a package that's standard or isn't loaded.
check(audit({
    "site/permit.go": 'package m\nimport "os/user"\ntype Permit struct{ ID user.ID }\n',
    "site/staff.go": "//go:build cgo && staff\n\npackage m\ntype Roster struct{}\n",
    "site/tool/tool.go": 'package tool\nimport "C"\n',
    "goroot/src/os/user/user.go": "package user\ntype ID int\n",
    "goroot/src/os/user/lookup.go": "//go:build !cgo\n\npackage user\nconst pure = true\n",
}, APPROVED), 0, passed("permit.go:3"))

# The build takes a double quote, a carriage return or a tab as part of a tag.
BY_TAG = permit("prod", "prod.go", "dev.go")
check(audit(BY_TAG, APPROVED, GOFLAGS='-tags="prod"'), 1, failed("dev.go:4"))
for tags in ['"prod"', "netgo,prod\r", "netgo\tprod"]:
    check(audit(BY_TAG, APPROVED, "--tags", tags), 1, failed("dev.go:4"))

# But a space or a single quote makes it split the list at white space, and remove quotes.
for tags in ['netgo "prod"', "'prod'", "netgo prod\r"]:
    check(audit(BY_TAG, APPROVED, "--tags", tags), 0, passed("prod.go:4"))

# Each --tags is split by itself.
check(audit(BY_TAG, APPROVED, "--tags", "a b", "--tags", "netgo,prod"), 0, passed("prod.go:4"))
check(audit(BY_TAG, APPROVED, "--tags", "a b", "--tags", '"prod"'), 1, failed("dev.go:4"))

for tags in ["'prod", 'netgo "prod', "netgo,a prod"]:
    check_refused(audit(BY_TAG, APPROVED, "--tags", tags, "--tags", "prod"), "--tags")
for flags in ["'-tags=prod", "-tags prod", "-tags='netgo prod'", "-tags='prod -tags=prod", "-tags"]:
    check_refused(audit(BY_TAG, APPROVED, GOFLAGS=flags), "GOFLAGS")
    check_refused(audit(BY_TAG, APPROVED, "--tags", "prod", GOFLAGS=flags), "GOFLAGS")
