// These run main on a simulated machine, with the real Go loader and the modules in testdata/.
import server/scenarios { CommandResult, run_command, start_command, write_file }

fn with_tool(scene: fn()) {
  scenarios.run(main, autostart: false, settings: ["CGO_ENABLED=1"], scene: scene)
}

const arguments = "testdata/cases list --goroot testdata/goroot"

fn run_audit(list: Str, options: Str = "") -> CommandResult {
  write_file("list", list)
  run_command("{arguments} {options}")
}

// The first list is the usual one, and the others are in also1, also2 and so on.
fn run_audit_of(texts: [Str], options: Str = "") -> CommandResult {
  var also = ""
  for at in 1..texts.size {
    write_file("also{at}", texts[at])
    also.add(" --also also{at}")
  }

  run_audit(texts[0], options + also)
}

fn refusal(message: Str) -> CommandResult {
  CommandResult { exit_code: 2, stderr: "fieldaudit: {message}\n" }
}

test "an audit passes when every key is approved" with scenarios {
  stdout = """
    cases/builds.T
      approved  Public  T.Public (builds/public.go:5)

    PASSED: 1 key, 0 unapproved, 0 lost fields, 0 to review by hand

    """
  with_tool(() => {
    expect run_audit("cases/builds.T\n Public") == CommandResult { stdout }
  })
}

test "a field that a build tag adds fails the audit" with scenarios {
  with_tool(() => {
    for options in ["--tags staff", "--tags other,staff", "--tags staff --tags other"] {
      result = run_audit("cases/builds.T\n Public", options)
      expect result.exit_code == 1
      expect result.stdout.contains("UNAPPROVED  Note    T.Note (builds/staff.go:5)")
    }
  })
}

test "the audit stops if it can't tell whether the build has cgo" with scenarios {
  asks = "cgo decides whether builds/cgo.go is built, so set CGO_ENABLED to 0 or 1"
  scenarios.run(main, autostart: false, () => {
    write_file("list", "cases/builds.T\n Public")
    for setting in ["", "CGO_ENABLED= ", "CGO_ENABLED=true "] {
      expect run_command(setting + arguments)
        == refusal("testdata/cases: {asks}, as in the feed's build")
    }

    expect run_command("CGO_ENABLED=0 {arguments}").exit_code == 0
  })
}

test "one type's approvals don't cover another's keys" with scenarios {
  with_tool(() => {
    result = run_audit("cases/embedding.Record\n ID\n Note\ncases/embedding.Lifted\n ID\n Title")
    expect result.exit_code == 1
    expect result.stdout.lines().filter(line => line.contains("UNAPPROVED"))
      == ["  UNAPPROVED  Note   Lifted.Record.audit.Note (embedding/embedding.go:4)"]
  })
}

const permit_keys = "cases/pins.Permit\n id\n note"
const rec_keys = "cases/pins.Rec\n Salary\n Kid\n Kid.Age\n Kid.Next = Rec.Kid.Next\n Kid.Next.**"

test "a pin catches a leak that a bare key lets through" with scenarios {
  with_tool(() => {
    for (list, pin) in [(permit_keys, "Permit.Record.Note"), (rec_keys, "Kid")] {
      expect run_audit(list, "--tags leak").exit_code == 0
      expect run_audit("{list} = {pin}", "--tags leak").exit_code == 1
      expect run_audit("{list} = {pin}") == CommandResult { stdout: run_audit(list).stdout }
    }
  })
}

test "a field that takes over a pinned key fails its own type, and no other" with scenarios {
  stdout = """
    cases/pins.Permit
      UNAPPROVED  note  Permit.StaffNote (pins/leak.go:9)
                          approved only for Permit.Record.Note
      approved    id    Permit.Record.ID (pins/pins.go:4)
      hidden      note  Permit.Record.Note (pins/pins.go:5)
                          outranked by Permit.StaffNote (pins/leak.go:9)

    cases/pins.Record
      approved  id    Record.ID (pins/pins.go:4)
      approved  note  Record.Note (pins/pins.go:5)

    FAILED: 4 keys, 1 unapproved, 0 lost fields, 0 to review by hand

    """
  with_tool(() => {
    list = "{permit_keys} = Permit.Record.Note\ncases/pins.Record\n id\n note"
    expect run_audit(list, "--tags leak") == CommandResult { exit_code: 1, stdout }
  })
}

test "a ** that comes to repeat another object is shown with its chain, then its pin"
    with scenarios {
  stdout = """
    cases/pins.Rec
      approved    Salary       Rec.Salary (pins/pins.go:9)
      approved    Kid          Rec.Kid (pins/pins.go:10)
      approved    Kid.Age      Rec.Kid.Age (pins/leak.go:13)
      approved    Kid.Next     Rec.Kid.Next (pins/leak.go:14)
      UNAPPROVED  Kid.Next.**  Rec.Kid.Next (pins/leak.go:14)
                                 repeats the keys of the whole value
                                 through field Kid (pins/pins.go:10)
                                 approved only for Kid

    FAILED: 5 keys, 1 unapproved, 0 lost fields, 0 to review by hand

    """
  with_tool(() => {
    expect run_audit("{rec_keys} = Kid", "--tags leak") == CommandResult { exit_code: 1, stdout }
  })
}

test "an empty pin is refused, and so is one that a bare line would void" with scenarios {
  clash = "this key is listed both with a pin and without, which would void the pin"
  with_tool(() => {
    expect run_audit("{permit_keys} = ")
      == refusal("list: line 3: expected a pin such as Permit.Record.Note after the =")
    expect run_audit("{permit_keys}\n note = Permit.Record.Note")
      == refusal("list: line 4: {clash}")
    expect run_audit("{permit_keys} = Permit.Record.Note\n note")
      == refusal("list: line 4: {clash}")
  })
}

test "approving every key doesn't clear a review" with scenarios {
  with_tool(() => {
    result = run_audit("cases/methods.ByPointer\n Secret")
    expect result.exit_code == 3
    expect result.stdout.lines().last()
      == "NEEDS REVIEW: 1 key, 0 unapproved, 0 lost fields, 1 to review by hand"
  })
}

// Returns the sign-offs that a report offers, as lines for the list.
fn offered(result: CommandResult) -> List<Text> {
  result.stdout.lines().filter_map(line => line.trim().strip_prefix("to sign off: "))
}

test "copying the offered line signs off every row of its type" with scenarios {
  stdout = """
    cases/methods.ByValue
      REVIEW  (whole value)  ByValue
                               methods.ByValue has the method (methods.ByValue).MarshalJSON (methods/methods.go:7)
                               signed off

    cases/methods.Ambiguous
    """
  with_tool(() => {
    list = "cases/methods.ByValue\ncases/methods.Ambiguous\n Secret"
    [by_value, _, time] = offered(run_audit(list)) else panic("expected three reviews")
    partly = run_audit("{by_value}\n{list}")
    expect partly.exit_code == 3 and partly.stdout.starts_with(stdout)
    expect offered(partly) == [time]
    expect partly.stdout.lines().last()
      == "NEEDS REVIEW: 1 key, 0 unapproved, 0 lost fields, 1 to review by hand, 2 signed off"

    fully = run_audit("{by_value}\n{list}\n{time}")
    expect fully.exit_code == 0
    expect fully.stdout.lines().last()
      == "PASSED: 1 key, 0 unapproved, 0 lost fields, 0 to review by hand, 3 signed off"
  })
}

test "a sign-off approves no key" with scenarios {
  with_tool(() => {
    list = "cases/methods.ByPointer"
    result = run_audit("{list}\n{offered(run_audit(list))[0]}")
    expect result.exit_code == 1
    expect result.stdout.lines().last()
      == "FAILED: 1 key, 1 unapproved, 0 lost fields, 0 to review by hand, 1 signed off"
  })
}

test "a review is due until one of its type's stamps is today's" with scenarios {
  with_tool(() => {
    stale = ["1", "0", "1"].map(digit => "reviewed methods.ByValue = {digit.repeat(16)}\n").join("")
    result = run_audit("{stale}cases/methods.ByValue")
    today = offered(result)[0]
    expect result.exit_code == 3
    expect result.stdout.lines()[3..7].map(line => Text(line.trim())) == [
      "covers methods/methods.go",
      "signed off only for 1111111111111111",
      "signed off only for 0000000000000000",
      "to sign off: {today}",
    ]

    expect run_audit("{stale}{today}\n{stale}cases/methods.ByValue").exit_code == 0
  })
}

// AsText is declared in the same file as ByValue, so they have the same stamp.
test "today's stamp signs off only the type that's named, exactly" with scenarios {
  with_tool(() => {
    list = "cases/methods.ByValue"
    line = offered(run_audit(list))[0]
    for name in ["methods.AsText", "ByValue", "cases/methods.ByValue", "methods.byvalue"] {
      expect run_audit("{list}\n{line.replace("methods.ByValue", name)}").exit_code == 3
    }
  })
}

test "an unused sign-off is listed once, above the summary, and doesn't fail the audit"
    with scenarios {
  stdout = """
    cases/builds.T
      approved  Public  T.Public (builds/public.go:5)

    unused sign-off: m.Gone
    unused sign-off: builds.T
    PASSED: 1 key, 0 unapproved, 0 lost fields, 0 to review by hand

    """
  with_tool(() => {
    lines = [("m.Gone", "0"), ("builds.T", "0"), ("m.Gone", "1")].map(
      ((name, digit)) => "reviewed {name} = {digit.repeat(16)}\n"
    )
    expect run_audit("{lines.join("")}cases/builds.T\n Public") == CommandResult { stdout }
  })
}

test "a sign-off that's only out of date isn't unused" with scenarios {
  with_tool(() => {
    list = "cases/methods.ByValue\ncases/builds.T\nreviewed methods.ByValue = 0000000000000000"
    expect not run_audit(list).stdout.contains("unused")
  })
}

test "a review that can't be signed off stays due, even with its file's stamp" with scenarios {
  with_tool(() => {
    for (list, neighbor, name) in [
      ("cases/methods.marshaler", "cases/methods.ByValue", "methods.marshaler"),
      ("cases/methods.PointerSet", "cases/methods.ByValue", "methods.PointerSet"),
      ("cases/builds.Moment", "cases/builds.Sealed[int]", "builds.Moment"),
      ("cases/builds.PromotedPastC\n Title", "cases/builds.Sealed[int]", "builds.PromotedPastC"),
    ] {
      stamp = offered(run_audit(neighbor))[0].last_bytes(16)
      before = run_audit(list)
      stdout = before.stdout.replace("NEEDS", "unused sign-off: {name}\nNEEDS")
      expect offered(before).is_empty()
      expect run_audit("{list}\nreviewed {name} = {stamp}")
        == CommandResult { exit_code: 3, stdout }
    }
  })
}

test "a type with an invalid part in its name stays due, and has no lines about signing off"
    with scenarios {
  name = "box.Box[[]invalid type]"
  stdout = """
    cases/stamps.Forgotten
      REVIEW  (whole value)  Forgotten
                               {name} has the method ({name}).MarshalJSON (stamps/box/json.go:3)

    unused sign-off: {name}
    NEEDS REVIEW: 0 keys, 0 unapproved, 0 lost fields, 1 to review by hand

    """
  with_tool(() => {
    // This covers just the files that go/types remembers for the other.
    stamp = offered(run_audit("cases/stamps/box.Box[int]"))[0].last_bytes(16)
    expect run_audit("cases/stamps.Forgotten\nreviewed {name} = {stamp}")
      == CommandResult { exit_code: 3, stdout }
  })
}

test "a method isn't overlooked because its type has an argument from C" with scenarios {
  with_tool(() => {
    expect run_audit("cases/builds.PromotedPastC\n Title").exit_code == 3
  })
}

test "lost fields alone don't fail the audit" with scenarios {
  with_tool(() => {
    expect run_audit("cases/embedding.Diamond\n Note").exit_code == 0
  })
}

test "several lists give the report of one that has all of their lines" with scenarios {
  with_tool(() => {
    signed = offered(run_audit("cases/methods.ByValue"))[0]
    whole = run_audit("{permit_keys}\ncases/methods.ByValue\n{signed}")
    expect whole.exit_code == 0
    expect run_audit_of([
      signed,
      "cases/pins.Permit\n id",
      "",
      "cases/methods.ByValue\ncases/pins.Permit\n note",
    ]) == whole
  })
}

test "a bare key in another list doesn't let a leak past a pin" with scenarios {
  with_tool(() => {
    pinned = "{permit_keys} = Permit.Record.Note"
    for (options, exit_code) in [("", 0), ("--tags leak", 1)] {
      alone = run_audit(pinned, options)
      expect alone.exit_code == exit_code
      expect run_audit_of([permit_keys, pinned], options) == alone
      expect run_audit_of([pinned, permit_keys], options) == alone
    }
  })
}

// These hold one type, which takes its name and its stamp from whichever is loaded first.
const by_alias = "cases/spellings.ByAlias\n Box"
const by_name = "cases/spellings/other.ByName\n Box"

test "the lists' order doesn't decide which spelling signs off a type" with scenarios {
  with_tool(() => {
    for (alone, exit_code) in [(by_alias, 0), (by_name, 3)] {
      signed = offered(run_audit(alone))[0]
      expect run_audit_of([by_alias, by_name, signed]).exit_code == exit_code
      expect run_audit_of([by_name, by_alias, signed]).exit_code == exit_code
    }
  })
}

test "a list's own order still decides a type's spelling, even beside a smaller list"
    with scenarios {
  with_tool(() => {
    for (first, second) in [(by_alias, by_name), (by_name, by_alias)] {
      list = "{first}\n{second}\n{offered(run_audit(first))[0]}"
      expect run_audit(list).exit_code == 0
      expect run_audit_of([second, list]).exit_code == 0
    }
  })
}

test "each list starts afresh, and a mistake is named by its file" with scenarios {
  with_tool(() => {
    expect run_audit_of([permit_keys, "", "# More\n phone"])
      == refusal("also2: line 2: a key has to come after the type that it belongs to")
    expect run_audit_of([permit_keys, "a.B\na.B", "wrong"])
      == refusal("also1: line 2: this type is listed twice")
    expect run_audit(permit_keys, "--also missing") == refusal("missing: no such file or folder")
    expect run_audit_of(["", "# Nothing yet"])
      == refusal("list: it names no type, so there's nothing to audit")
  })
}

test "there's no verdict unless all of the input can be read" with scenarios {
  with_tool(() => {
    expect run_command(arguments) == refusal("list: no such file or folder")
    expect run_audit("") == refusal("list: it names no type, so there's nothing to audit")
    expect run_audit("a.B\na.B") == refusal("list: line 2: this type is listed twice")
    expect run_audit("cases/builds.T\n Public\ncases/broken/undefined.T")
      == refusal("testdata/cases: broken/undefined/undefined.go:3:16: undefined: Missing")
    expect run_command("testdata/goroot list --goroot testdata/goroot")
      == refusal("testdata/goroot: open go.mod: no such file or directory")
  })
}

test "a wrong command line doesn't pass" with scenarios {
  with_tool(() => {
    for wrong in ["testdata/cases list", "{arguments} --tag staff"] {
      write_file("list", "cases/builds.T\n Public")
      result = run_command(wrong)
      expect result.exit_code == 2 and result.stdout == ""
    }
  })
}

test "an audit whose report is lost doesn't pass" with scenarios {
  with_tool(() => {
    write_file("list", "cases/builds.T\n Public")
    process = start_command(arguments)
    process.close_output()
    expect process.wait_for_exit(1m) == 2
  })
}
