#!/usr/bin/env python3
"""Checks that the audit never reads another copy of a package than the one that the feed runs.

A shared module's old version has the key ID, and its new one adds Note. Each way of asking for one
is vendored, and then audited with each way of building. The audit has to list the keys that the
feed really prints, or stop. It may only stop where the vendor folder is in doubt.
"""
import json, os, pathlib, re, sys, zipfile
from audits import go, go_mod, run_program, write

SHARED = "example.gov/shared"
VERSIONS = {"v1.0.0": ("old", "ID"), "v1.1.0": ("new(copy)", "ID, Note")}
REQUESTS = [
    f"require {SHARED} v1.0.0",
    f'require(\r\n\t"{SHARED}" v1.1.0// Not v1.0.0.\r\n)',
    f"require {SHARED} v1.0.0\nreplace {SHARED} => {SHARED} v1.1.0",
    f"require ()\nrequire {SHARED} v1.0.0\nreplace {SHARED} => ../old",
    f'require {SHARED} v1.0.0\nreplace (\n{SHARED} v1.0.0 => "../new(copy)"\n{SHARED} => ../old\n)',
    f"require {SHARED} v1.1.0\nreplace {SHARED} v1.1.0 => ../old\nexclude {SHARED} v1.0.0",
    f"require {SHARED} v1.1.0\nreplace {SHARED} v1.0.0 => ../old\nreplace {SHARED} => {SHARED} v1.0.0",
]

# The go command gets modules only from the folder that publish_versions fills.
OFFLINE = {
    "GOPROXY": pathlib.Path("team/proxy").resolve().as_uri(), "GOMODCACHE": os.path.abspath("team/cache"),
    "GOSUMDB": "off", "GOFLAGS": "-modcacherw", "GOWORK": "",
}


def publish_versions():
    """Puts each version in a folder, and in another that Go takes for a module proxy."""
    for version, (folder, fields) in VERSIONS.items():
        files = {"go.mod": go_mod(SHARED), "shared.go": f"package shared\ntype Record struct{{ {fields} int }}"}
        write(files, f"team/{folder}")
        write({f"{version}.mod": go_mod(SHARED)}, f"team/proxy/{SHARED}/@v")
        with zipfile.ZipFile(f"team/proxy/{SHARED}/@v/{version}.zip", "w") as archive:
            for name, text in files.items():
                archive.writestr(f"{SHARED}@{version}/{name}", text)


def ask_for(request, module="portal"):
    write({"go.mod": f"{go_mod(module)}\n{request}\n"})


def compare(case, doubt, type_name="portal/feed.Feed", **settings):
    """`doubt` is a part of the message that the audit has to stop with, or None."""
    write({"approved": type_name})
    result = run_program(**OFFLINE | settings)
    listed = re.findall(r"UNAPPROVED +(\w+)", result.stdout)
    if doubt:
        is_right = result.returncode == 2 and doubt in result.stderr
    else:
        is_right = listed == list(json.loads(go("run", ".", **OFFLINE | settings)))
    if not is_right:
        problems.append(f"{case!r} {settings}: listed {listed} {result.stderr}")


problems = []
publish_versions()
write({
    "main.go": """package main
import ("encoding/json"; "os"; "portal/feed")
func main() { json.NewEncoder(os.Stdout).Encode(feed.Feed{}) }
""",
    "feed/feed.go": f'package feed\nimport "{SHARED}"\ntype Feed struct{{ shared.Record }}',
}, "team/portal")
os.chdir("team/portal")

for vendored in REQUESTS:
    ask_for(vendored)
    go("mod", "tidy", **OFFLINE)
    go("mod", "vendor", **OFFLINE)
    for request in REQUESTS:
        ask_for(request)
        compare([vendored, request], None if request == vendored else "go.mod asks for")

    # These builds pass over vendor. A version never changes, but a folder may have been edited.
    ask_for(vendored)
    is_folder = "=> ../" in go("list", "-m", SHARED, **OFFLINE)
    for mode in ["-mod=vendor", "-mod=mod", "-mod=readonly"]:
        compare(vendored, mode if is_folder and mode != "-mod=vendor" else None, GOFLAGS=mode)

    for folder in [".", "..", "../elsewhere"]:
        go_work = os.path.abspath(f"{folder}/go.work")
        uses = [f'use "{os.path.abspath(module)}"\n' for module in [".", "../new(copy)"]]
        write({go_work: "go 1.24\n" + "".join(uses)})
        for setting in ["", "auto", "off", go_work]:
            is_used = setting == go_work or (setting != "off" and folder != "../elsewhere")
            compare([vendored, folder], "go.work" if is_used else None, GOWORK=setting)
        os.remove(go_work)

os.remove("vendor/modules.txt")
compare("no modules.txt", "so run go mod vendor")

# A feed that imports no other module depends on neither vendor nor a workspace.
write({
    "feed/feed.go": 'package feed\nimport _ "cmp"\ntype Feed struct{ ID int }',
    "go.work": "go 1.24\nuse .\n",
})
compare("no imports", None)
os.rename("vendor", "../vendor")
write({"vendor": ""})
compare("a file that's named vendor", None, GOFLAGS="-mod=readonly")

ask_for("", module="log")
compare("a module that's named like a standard package", "is in both", "log.Logger")

if problems:
    sys.exit("\n".join([*problems, f"{len(problems)} audits are wrong"]))
