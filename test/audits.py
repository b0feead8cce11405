"""Helps the scripts here to run a small module through the built program."""
import os, pathlib, subprocess, tempfile


def write(files, folder="."):
    for name, text in files.items():
        path = pathlib.Path(folder, name)
        path.parent.mkdir(parents=True, exist_ok=True)
        path.write_bytes(text.encode())


def run(*command, folder=".", **settings):
    """Leaves CGO_ENABLED and GOFLAGS unset, unless they're among the settings."""
    inherited = {name: value for name, value in os.environ.items() if name not in ["CGO_ENABLED", "GOFLAGS"]}
    environment = {**inherited, "GOENV": "off", **settings}
    return subprocess.run(command, cwd=folder, env=environment, capture_output=True, encoding="utf-8")


def audit(files, approved, *options, **settings):
    """`files` has the module in site/, and any standard packages in goroot/src/."""
    given = {"site/go.mod": "module m\n\ngo 1.24\n", "goroot/VERSION": "go1.24.0\n"}
    with tempfile.TemporaryDirectory() as folder:
        write({**given, **files, "approved.txt": approved}, folder)
        arguments = ["site", "approved.txt", "--goroot", "goroot", *options]
        return run(os.environ["PROGRAM"], *arguments, folder=folder, **settings)


def check(result, exit_code, report):
    assert result.stdout == report, f"expected\n{report}\nand found\n{result.stdout}{result.stderr}"
    assert result.returncode == exit_code, f"exited with {result.returncode} after\n{report}"


def check_refused(result, *parts):
    assert (result.returncode, result.stdout) == (2, ""), result
    assert all(part in result.stderr for part in parts), result


def case(function):
    """Runs a function where it's defined, so that a check that fails has a name in the traceback."""
    function()
