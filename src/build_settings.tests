// These run main with the tags and the CGO_ENABLED that choose a build's files.
import server/scenarios { run_command, write_file }
import ./main { arguments, refusal, run_audit, with_settings, with_tool }

test "a field that a build tag adds fails the audit" with scenarios {
  with_tool(() => {
    for options in ["--tags staff", "--tags other,staff", "--tags staff --tags other"] {
      result = run_audit("cases/builds.T\n Public", options)
      expect result.exit_code == 1
      expect result.stdout.contains("UNAPPROVED  Note    T.Note (builds/staff.go:5)")
    }
  })
}

test "the audit stops if it can't tell whether the build has cgo" with scenarios {
  asks = "cgo decides whether builds/cgo.go is built, so set CGO_ENABLED to 0 or 1"
  with_settings([], () => {
    write_file("list", "cases/builds.T\n Public")
    for setting in ["", "CGO_ENABLED= ", "CGO_ENABLED=true "] {
      expect run_command(setting + arguments)
        == refusal("testdata/cases: {asks}, as in the feed's build")
    }

    expect run_command("CGO_ENABLED=0 {arguments}").exit_code == 0
  })
}
