#!/usr/bin/env python3
"""Audits with a GOROOT whose src is a link, as it is in Debian's and Ubuntu's packages of Go."""
import os, re, shlex
from audits import check, check_refused, run, write

CLOCK = """\
package clock
import "example.com/zones"
type Time struct{ Zone zones.Zone }
func (*Time) MarshalJSON() ([]byte, error) { return nil, nil }
"""
for folder in ["plain", "share/go-1.26"]:
    write({
        "src/clock/clock.go": CLOCK,
        "src/vendor/example.com/zones/zones.go": "package zones\ntype Zone struct{ Name string }\n",
    }, folder)
write({
    "plain/VERSION": "go1.26.0\n",
    "lib/go-1.26/VERSION": "go1.26.0\n",
    "site/go.mod": "module m\n\ngo 1.24\n",
    "site/permit.go": 'package m\nimport "clock"\ntype Permit struct{ Due clock.Time }\n',
    "approved": "m.Permit\n",
})
os.symlink("../../share/go-1.26/src", "lib/go-1.26/src")


def audit(go_root, *options):
    return run(os.environ["PROGRAM"], "site", "approved", "--goroot", go_root, *options)


def audit_as_advised(go_root):
    """Adds the option that the message shows, if there is one."""
    result = audit(go_root)
    advice = re.search(r"so add (--[^)\n]*)", result.stderr)
    return audit(go_root, *shlex.split(advice[1])) if advice else result


usual = audit("plain")
assert "covers clock/clock.go, vendor/example.com/zones/zones.go\n" in usual.stdout, usual
check(audit_as_advised("lib/go-1.26"), usual.returncode, usual.stdout)
