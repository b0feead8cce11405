#!/usr/bin/env python3
"""Checks that the audit reads just the files that the go command builds, whatever the settings."""
import os, pathlib, random, re, subprocess, sys

LEVELS = {
    "GO386": "softfloat", "GOAMD64": "v3", "GOARM": "6", "GOARM64": "v9.0", "GOMIPS": "softfloat",
    "GOMIPS64": "softfloat", "GOPPC64": "power10", "GORISCV64": "rva22u64",
}
EXPERIMENTS = ["", "arenas", "fieldtrack,arenas", "arenas,noarenas", "boringcrypto"]
FLAGS = ["-tags=a", "--tags=a,b", "'-tags=b c'", '"-tags=c"', "-tags='a'", "-tags=", "-trimpath"]
SANITIZERS = ["-race", "--race=true", "-race -race=false", "-msan", "-asan"]
OPTIONS = [[], [], [], ["--tags", "c"], ["--tags", "a,b"], ["--tags", "'a' b"]]
TAGS = """a b c cgo unix gc race msan asan go1.24 go1.999 boringcrypto goexperiment.arenas
    goexperiment.fieldtrack 386.softfloat amd64.v2 amd64.v4 arm.7 arm64.v8.5 mips.softfloat
    mips64.softfloat ppc64.power9 riscv64.rva22u64""".split()


def run(command, settings={}):
    environment = {**os.environ, "GOENV": "off", **settings}
    return subprocess.run(command, env=environment, capture_output=True, text=True)


def write_module(tags):
    """Gives the feed a field from one of two files, by whether each tag is set."""
    os.mkdir("module")  # Go ignores a go.mod that's directly in TMPDIR, where a script starts.
    os.chdir("module")
    for at, tag in enumerate(tags):
        for word, constraint in [("with", tag), ("without", f"!{tag}")]:
            pathlib.Path(f"{word}-{tag}.go").write_text(
                f"//go:build {constraint}\n\npackage builds\ntype Part{at} struct{{ F{at} int }}\n")
    parts = "; ".join(f"Part{at}" for at in range(len(tags)))
    pathlib.Path("feed.go").write_text(f"package builds\ntype Feed struct{{ {parts} }}\n")
    pathlib.Path("go.mod").write_text("module builds\n\ngo 1.24\n")
    pathlib.Path("approved").write_text("builds.Feed\n")


def compare(platform, options=[], **settings):
    settings["GOOS"], settings["GOARCH"] = platform.split("/")
    build = run(["go", "build", "-n", *options], settings)  # This prints its commands.
    audit = run([os.environ["PROGRAM"], ".", "approved", "--goroot", go_root, *options], settings)
    assert build.returncode == 0 or "unsupported GOOS/GOARCH" in build.stderr, build.stderr

    built, read = (set(re.findall(r"with\w*-\S+\.go", text)) for text in [build.stderr, audit.stdout])
    if read != built or audit.returncode != (1 if built else 2):
        problems.append(f"{settings} {options}: exit {audit.returncode}, missed {built - read or ''}")


rng, problems = random.Random(1), []
go_root = run(["go", "env", "GOROOT"]).stdout.strip()
platforms = run(["go", "tool", "dist", "list"]).stdout.split()
assert "linux/amd64" in platforms
write_module(TAGS + sorted({name for platform in platforms for name in platform.split("/")}))

for platform in platforms:
    for levels in [{}, LEVELS]:
        compare(
            platform, rng.choice(OPTIONS), **levels, CGO_ENABLED=rng.choice("01"),
            GOEXPERIMENT=rng.choice(EXPERIMENTS),
            GOFLAGS=" ".join(rng.sample(FLAGS, rng.randint(0, 2))),
        )
    system, processor = platform.split("/")
    mistakes = [platform.title(), platform[1:], platform[:-1], f"{processor}/{system}", f"{system}/wasm"]
    compare(rng.choice(mistakes), CGO_ENABLED="0")

for flags in SANITIZERS:
    compare("linux/amd64", CGO_ENABLED="1", GOFLAGS=flags)

if problems:
    sys.exit("\n".join([*problems, f"{len(problems)} audits differ from the build"]))
