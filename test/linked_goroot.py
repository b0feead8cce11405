#!/usr/bin/env python3
"""Audits with a GOROOT whose src is a link, as it is in Debian's and Ubuntu's packages of Go."""
import os, re, shlex, shutil
from audits import check, check_refused, go_mod, run_program, write

CLOCK = """\
package clock
import "example.com/zones"
type Time struct{ Zone zones.Zone }
func (*Time) MarshalJSON() ([]byte, error) { return nil, nil }
"""
for folder in ["plain", "share/go-1.26"]:
    write({
        "src/clock/clock.go": CLOCK,
        "src/vendor/example.com/zones/zones.go": "package zones\ntype Zone struct{ Name string }\n",
    }, folder)
write({
    "plain/VERSION": "go1.26.0\n",
    "lib/go-1.26/VERSION": "go1.26.0\n",
    "site/go.mod": go_mod(),
    "site/permit.go": 'package m\nimport "clock"\ntype Permit struct{ Due clock.Time }\n',
    "approved": "m.Permit\n",
})
os.symlink("../../share/go-1.26/src", "lib/go-1.26/src")


def run_with(go_root, *options):
    return run_program(*options, module="site", go_root=go_root)


def run_as_advised(go_root):
    """Adds the option that the message shows, if there is one."""
    result = run_with(go_root)
    advice = re.search(r"so add (--[^)\n]*)", result.stderr)
    return run_with(go_root, *shlex.split(advice[1])) if advice else result


usual = run_with("plain")
assert "covers clock/clock.go, vendor/example.com/zones/zones.go\n" in usual.stdout, usual
check(run_as_advised("lib/go-1.26"), usual.returncode, usual.stdout)

# The report is the same however the link is written, and however GOROOT is named.
os.symlink("share/go-1.26/src", "hop")
for at, target in enumerate(["../share/go-1.26/src/", os.path.abspath("share/go-1.26/src"), "../hop", "inside"]):
    go_root = f"go {at}"
    write({"VERSION": "go1.26.0\n"}, go_root)
    shutil.copytree("plain/src", f"{go_root}/inside")
    os.symlink(target, f"{go_root}/src")
    os.symlink(go_root, f"link{at}")
    for spelling in [go_root, f"{go_root}/", os.path.abspath(go_root), f"link{at}"]:
        check(run_as_advised(spelling), usual.returncode, usual.stdout)

# Nothing else can be read, even beside the link's target, or by way of another link in it.
write({"share/go-1.26/secret.go": "package m\ntype Secret struct{}\n"})
for link in ["site/secret.go", "share/go-1.26/src/clock/secret.go"]:
    os.symlink(os.path.abspath("share/go-1.26/secret.go"), link)
    check_refused(run_as_advised("lib/go-1.26"), "secret.go: permission denied")
    os.remove(link)

# The option may name the link's target, but no other folder.
check(run_with("lib/go-1.26", "--goroot-src", "share/go-1.26/src"), usual.returncode, usual.stdout)
check(run_with("plain", "--goroot-src", "plain/src"), usual.returncode, usual.stdout)
for other in ["share/go-1.26", "plain/src", "missing", "."]:
    check_refused(run_with("lib/go-1.26", "--goroot-src", other), "--goroot-src has to be lib/go-1.26/src")

# A module that imports no standard package needs nothing from there.
write({"site/permit.go": "package m\ntype Permit struct{}\n"})
assert run_with("lib/go-1.26").returncode == 0
