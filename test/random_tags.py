#!/usr/bin/env python3
"""Writes GOFLAGS and --tags with random quotes, spaces and slips. The audit has to read just the
files that the go command builds, and to stop wherever that refuses to build.

An argument chooses another seed.
"""
import collections, random, re, sys
from audits import go_mod, run, run_program, write

rng = random.Random(int(sys.argv[1]) if len(sys.argv) > 1 else 1)
TAGS = ["a", "b", "race"]
SPACES = [" ", " ", " ", "  ", "\t", "\n", "\r", "\f", "\v", "\u00a0"]


def quote(text):
    return rng.choice(["%s"] * 12 + ["'%s'", '"%s"'] * 2 + ["'%s", '%s"']) % text


def join(words, separators):
    text = "".join(word + rng.choice(separators) for word in words)
    return text if rng.random() < 0.2 else text[:-1]


def tag_list():
    tags = [quote(rng.choice(["a", "b", "a", "b", ""])) for _ in range(rng.randint(1, 3))]
    return quote(join(tags, rng.choice([[","], [","], SPACES, [",", "", *SPACES]])))


def flag():
    if rng.random() < 0.3:
        return quote(rng.choice(["-trimpath", "-race", "--race=1", "-race=false", '-race="1"', "-tags"]))
    return quote(rng.choice(["-tags="] * 12 + ["--tags=", "---tags=", "tags=", "-="]) + tag_list())


parts = "; ".join(f"Part{tag}" for tag in TAGS)
write({
    "go.mod": go_mod(),
    "approved": "m.Feed\n",
    "feed.go": f"package m\ntype Feed struct{{ {parts} }}\n",
    **{f"{word}-{tag}.go": f"//go:build {sign}{tag}\n\npackage m\ntype Part{tag} struct{{ F{tag} int }}\n"
       for tag in TAGS for word, sign in [("with", ""), ("without", "!")]},
}, "module")

problems, seen = [], collections.Counter()
for _ in range(600):
    flags = join([flag() for _ in range(rng.choice([0, 1, 1, 2]))], SPACES)
    options = ["--tags", tag_list()] if not flags or rng.random() < 0.2 else []
    settings = {"folder": "module", "CGO_ENABLED": "1", "GOFLAGS": flags}
    build = run("go", "build", "-n", *options, **settings)  # This prints its commands.
    result = run_program(*options, **settings)

    built, read = (set(re.findall(r"with\w*-\w+\.go", text)) for text in [build.stderr, result.stdout])
    seen["refused" if build.returncode else "tagged" if "with-a.go" in built else "plain"] += 1
    if read != built or result.returncode != (2 if build.returncode else 1):
        problems.append(f"{flags!r} {options}: exit {result.returncode}, missed {built - read or ''}")

assert len(seen) == 3 and min(seen.values()) >= 50, f"too few cases: {seen}"
if problems:
    sys.exit("\n".join([*problems, f"{len(problems)} audits differ from the build"]))
