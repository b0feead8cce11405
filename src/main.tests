// These run main on a simulated machine, with the real Go loader and the modules in testdata/. The
// tests of pins, sign-offs, several lists and build settings have their own files, and share the
// helpers here.
import server/scenarios { CommandResult, run_command, start_command, write_file }

pub fn with_tool(scene: fn()) { with_settings(["CGO_ENABLED=1"], scene) }

pub fn with_settings(settings: [Text], scene: fn()) {
  scenarios.run(main, autostart: false, settings: settings, scene: scene)
}

pub const arguments = "testdata/cases list --goroot testdata/goroot"
pub const permit_keys = "cases/pins.Permit\n id\n note"

pub fn run_audit(list: Str, options: Str = "") -> CommandResult {
  write_file("list", list)
  run_command("{arguments} {options}")
}

pub fn refusal(message: Str) -> CommandResult {
  CommandResult { exit_code: 2, stderr: "fieldaudit: {message}\n" }
}

// Returns the sign-offs that a report offers, as lines for the list.
pub fn offered(result: CommandResult) -> List<Text> {
  result.stdout.lines().filter_map(line => line.trim().strip_prefix("to sign off: "))
}

test "an audit passes when every key is approved" with scenarios {
  stdout = """
    cases/builds.T
      approved  Public  T.Public (builds/public.go:5)

    PASSED: 1 key, 0 unapproved, 0 lost fields, 0 to review by hand

    """
  with_tool(() => {
    expect run_audit("cases/builds.T\n Public") == CommandResult { stdout }
  })
}

test "one type's approvals don't cover another's keys" with scenarios {
  with_tool(() => {
    result = run_audit("cases/embedding.Record\n ID\n Note\ncases/embedding.Lifted\n ID\n Title")
    expect result.exit_code == 1
    expect result.stdout.lines().filter(line => line.contains("UNAPPROVED"))
      == ["  UNAPPROVED  Note   Lifted.Record.audit.Note (embedding/embedding.go:4)"]
  })
}

test "approving every key doesn't clear a review" with scenarios {
  with_tool(() => {
    result = run_audit("cases/methods.ByPointer\n Secret")
    expect result.exit_code == 3
    expect result.stdout.lines().last()
      == "NEEDS REVIEW: 1 key, 0 unapproved, 0 lost fields, 1 to review by hand"
  })
}

test "a method isn't overlooked because its type has an argument from C" with scenarios {
  with_tool(() => {
    expect run_audit("cases/builds.PromotedPastC\n Title").exit_code == 3
  })
}

test "lost fields alone don't fail the audit" with scenarios {
  with_tool(() => {
    expect run_audit("cases/embedding.Diamond\n Note").exit_code == 0
  })
}

test "there's no verdict unless all of the input can be read" with scenarios {
  with_tool(() => {
    expect run_command(arguments) == refusal("list: no such file or folder")
    expect run_audit("") == refusal("list: it names no type, so there's nothing to audit")
    expect run_audit("a.B\na.B") == refusal("list: line 2: this type is listed twice")
    expect run_audit("cases/builds.T\n Public\ncases/broken/undefined.T")
      == refusal("testdata/cases: broken/undefined/undefined.go:3:16: undefined: Missing")
    expect run_command("testdata/goroot list --goroot testdata/goroot")
      == refusal("testdata/goroot: open go.mod: no such file or directory")
  })
}

test "a wrong command line doesn't pass" with scenarios {
  with_tool(() => {
    for wrong in ["testdata/cases list", "{arguments} --tag staff"] {
      write_file("list", "cases/builds.T\n Public")
      result = run_command(wrong)
      expect result.exit_code == 2 and result.stdout == ""
    }
  })
}

test "an audit whose report is lost doesn't pass" with scenarios {
  with_tool(() => {
    write_file("list", "cases/builds.T\n Public")
    process = start_command(arguments)
    process.close_output()
    expect process.wait_for_exit(1m) == 2
  })
}
