#!/usr/bin/env python3
"""Checks that the audit never guesses whether the build has cgo.

It makes modules whose files have random constraints, and asks the go command which ones it builds
with cgo and without. The audit has to read just those, or else stop if they differ and it wasn't
told which to use. An argument chooses another seed.
"""
import collections, random, re, sys
from audits import check_refused, go_mod, run, run_program, write

rng = random.Random(int(sys.argv[1]) if len(sys.argv) > 1 else 1)
CONSTRAINTS = ["cgo", "!cgo", "a", "!a", "cgo && a", "!cgo || a", "cgo || !cgo", "cgo && ignore"]
METHODS = ["MarshalJSON", "MarshalText", "MarshalJSONTo", "AppendText"]
LISTING = "{{if not .Standard}}{{$p := .Name}}{{range .GoFiles}}{{$p}}/{{.}} {{end}}" \
    "{{range .CgoFiles}}{{$p}}/{{.}} {{end}}{{end}}"

# The feed's stamp covers every file that's read, since each has one of its types' encoding methods.
FIXED = {
    "go.mod": go_mod(),
    "approved": "m/feed.T\n",
    "feed/t.go": 'package feed\nimport ("m/part"; _ "os/user")\ntype T struct{ part part.T }\n'
        "func (T) MarshalJSON() {}\n",
    "part/t.go": "package part\ntype T struct{}\n",
    "spare/t.go": "package spare\ntype T struct{}\n",
}

# This is laid out as the real os/user is, which takes the audit a second to read with its imports.
write({
    "VERSION": "go1.24.0\n",
    "src/os/user/c.go": 'package user\nimport "C"\ntype id = C.uid_t\n',
    "src/os/user/with.go": "//go:build cgo\n\npackage user\nvar current id\n",
    "src/os/user/without.go": "//go:build !cgo\n\npackage user\nvar current int\n",
}, "goroot")


def random_files():
    for package in ["feed", "part", "spare"]:
        for method in rng.sample(METHODS[1:], rng.randint(0, 2)):
            suffix = rng.choice(["", "", "", "_test", "_plan9"])
            constraint = f"//go:build {rng.choice(CONSTRAINTS)}\n\n" if rng.random() < 0.7 else ""
            imports = 'import "C"\n' if suffix != "_test" and rng.random() < 0.2 else ""
            text = f"{constraint}package {package}\n{imports}func (T) {method}() {{}}\n"
            yield f"{package}/{method}{suffix}.go", text


seen = collections.Counter()
for number in range(100):
    folder, files, tags = f"module{number}", dict(random_files()), rng.choice(["", "a", "cgo", "a,cgo"])
    write({**FIXED, **files}, folder)
    built = {}
    for value in "01":
        command = ["go", "list", "-e", "-deps", "-tags", tags, "-f", LISTING, "./feed"]
        built[value] = set(run(*command, folder=folder, CGO_ENABLED=value).stdout.split())

    in_doubt = built["0"] ^ built["1"]
    seen[bool(in_doubt)] += 1
    for value in ["0", "1", None, rng.choice(["", "true", "2", "01", "1 "])]:
        settings = {} if value is None else {"CGO_ENABLED": value}
        result = run_program("--tags", tags, go_root="../goroot", folder=folder, **settings)
        if in_doubt and value not in built:
            check_refused(result, "CGO_ENABLED")
            assert any(file in result.stderr for file in in_doubt), (files, result)
        else:
            read = set(re.findall(r"\w+/\w+\.go", result.stdout))
            assert (result.returncode, read) == (3, built.get(value, built["0"])), (files, settings, result)

assert min(seen[True], seen[False]) >= 5, f"too few cases: {seen}"
