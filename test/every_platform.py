#!/usr/bin/env python3
"""Checks on every platform, with random settings, that the audit reads just the files that the go
command builds."""
import random, re, sys
from audits import go, go_mod, run, run_program, write

LEVELS = {
    "GO386": "softfloat", "GOAMD64": "v3", "GOARM": "6", "GOARM64": "v9.0", "GOMIPS": "softfloat",
    "GOMIPS64": "softfloat", "GOPPC64": "power10", "GORISCV64": "rva22u64",
}
EXPERIMENTS = ["", "arenas", "fieldtrack,arenas", "arenas,noarenas", "boringcrypto"]
FLAGS = ["-tags=a", "--tags=a,b", "'-tags=b c'", '"-tags=c"', "-tags='a'", "-tags=", "-trimpath"]
SANITIZERS = ["-race", "--race=true", "-race -race=false", "-msan", "-asan"]
OPTIONS = [[], [], [], ["--tags", "c"], ["--tags", "a,b"], ["--tags", "'a' b"]]
TAGS = """a b c cgo unix gc race msan asan go1.24 go1.999 boringcrypto goexperiment.arenas
    goexperiment.fieldtrack 386.softfloat amd64.v2 amd64.v4 arm.7 arm64.v8.5 mips.softfloat
    mips64.softfloat ppc64.power9 riscv64.rva22u64""".split()


def write_module(tags):
    """Gives the feed a field from one of two files, by whether each tag is set."""
    for at, tag in enumerate(tags):
        for word, constraint in [("with", tag), ("without", f"!{tag}")]:
            source = f"//go:build {constraint}\n\npackage builds\ntype Part{at} struct{{ F{at} int }}\n"
            write({f"{word}-{tag}.go": source}, "module")
    parts = "; ".join(f"Part{at}" for at in range(len(tags)))
    write({
        "feed.go": f"package builds\ntype Feed struct{{ {parts} }}\n",
        "go.mod": go_mod("builds"),
        "approved": "builds.Feed\n",
    }, "module")


def compare(platform, options=[], **settings):
    settings["GOOS"], settings["GOARCH"] = platform.split("/")
    build = run("go", "build", "-n", *options, folder="module", **settings)  # This prints its commands.
    result = run_program(*options, folder="module", **settings)
    assert build.returncode == 0 or "unsupported GOOS/GOARCH" in build.stderr, build.stderr

    built, read = (set(re.findall(r"with\w*-\S+\.go", text)) for text in [build.stderr, result.stdout])
    if read != built or result.returncode != (1 if built else 2):
        problems.append(f"{settings} {options}: exit {result.returncode}, missed {built - read or ''}")


rng, problems = random.Random(1), []
platforms = go("tool", "dist", "list").split()
assert "linux/amd64" in platforms
write_module(TAGS + sorted({name for platform in platforms for name in platform.split("/")}))

for platform in platforms:
    for levels in [{}, LEVELS]:
        compare(
            platform, rng.choice(OPTIONS), **levels, CGO_ENABLED=rng.choice("01"),
            GOEXPERIMENT=rng.choice(EXPERIMENTS),
            GOFLAGS=" ".join(rng.sample(FLAGS, rng.randint(0, 2))),
        )
    system, processor = platform.split("/")
    mistakes = [platform.title(), platform[1:], platform[:-1], f"{processor}/{system}", f"{system}/wasm"]
    compare(rng.choice(mistakes), CGO_ENABLED="0")

for flags in SANITIZERS:
    compare("linux/amd64", CGO_ENABLED="1", GOFLAGS=flags)

if problems:
    sys.exit("\n".join([*problems, f"{len(problems)} audits differ from the build"]))
