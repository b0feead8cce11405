"""Helps the scripts here to write Go modules, run the built program on them and check its reports."""
import functools, os, pathlib, re, subprocess, tempfile

METHOD = "() ([]byte, error) { return nil, nil }"  # This follows an encoding method's name.


def struct(name, *fields):
    """Declares a struct with a line for each field."""
    return f"type {name} struct {{\n" + "".join(f"\t{field}\n" for field in fields) + "}\n"


def go_mod(module="m"):
    return f"module {module}\n\ngo 1.24\n"


def write(files, folder="."):
    """Go ignores a go.mod or a go.work that's directly in TMPDIR, where a script starts. So give
    a folder for a module that the go command has to read."""
    for name, text in files.items():
        path = pathlib.Path(folder, name)
        path.parent.mkdir(parents=True, exist_ok=True)
        path.write_bytes(text.encode())


def run(*command, folder=".", **settings):
    """Leaves CGO_ENABLED and GOFLAGS unset, unless they're among the settings."""
    inherited = {name: value for name, value in os.environ.items() if name not in ["CGO_ENABLED", "GOFLAGS"]}
    environment = {**inherited, "GOENV": "off", **settings}
    return subprocess.run(command, cwd=folder, env=environment, capture_output=True, encoding="utf-8")


def go(*arguments, **settings):
    """Returns what the go command prints. It has to succeed."""
    result = run("go", *arguments, **settings)
    assert result.returncode == 0, result.stderr
    return result.stdout


@functools.cache
def installed_go_root():
    return go("env", "GOROOT").strip()


def run_program(*options, module=".", approved="approved", go_root=None, **settings):
    """Runs the built program on files that have been written. It takes `folder` as `run` does."""
    arguments = [module, approved, "--goroot", go_root or installed_go_root(), *options]
    return run(os.environ["PROGRAM"], *arguments, **settings)


def audit(files, approved, *options, **settings):
    """Audits a module in a new folder. `files` has it in site/, and any standard packages in
    goroot/src/."""
    given = {"site/go.mod": go_mod(), "goroot/VERSION": "go1.24.0\n"}
    with tempfile.TemporaryDirectory() as folder:
        write({**given, **files, "approved": approved}, folder)
        return run_program(*options, module="site", go_root="goroot", folder=folder, **settings)


def sections_of(report):
    """Returns each published type's part of a report."""
    return report.split("\n\n")[:-1]


def offered(report):
    """Returns the sign-offs that a report, or a part of one, offers as lines for the list."""
    return re.findall("to sign off: (.*)", report)


def check(result, exit_code, report):
    assert result.stdout == report, f"expected\n{report}\nand found\n{result.stdout}{result.stderr}"
    assert result.returncode == exit_code, f"exited with {result.returncode} after\n{report}"


def check_refused(result, *parts):
    assert (result.returncode, result.stdout) == (2, ""), result
    assert all(part in result.stderr for part in parts), result


def case(function):
    """Runs a function where it's defined, so that a check that fails has a name in the traceback."""
    function()
