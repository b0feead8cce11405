// These run main with lists that have sign-offs.
import server/scenarios { CommandResult }
import ./main { offered, run_audit, with_tool }

test "copying the offered line signs off every row of its type" with scenarios {
  stdout = """
    cases/methods.ByValue
      REVIEW  (whole value)  ByValue
                               methods.ByValue has the method (methods.ByValue).MarshalJSON (methods/methods.go:7)
                               signed off

    cases/methods.Ambiguous
    """
  with_tool(() => {
    list = "cases/methods.ByValue\ncases/methods.Ambiguous\n Secret"
    [by_value, _, time] = offered(run_audit(list)) else panic("expected three reviews")
    partly = run_audit("{by_value}\n{list}")
    expect partly.exit_code == 3 and partly.stdout.starts_with(stdout)
    expect offered(partly) == [time]
    expect partly.stdout.lines().last()
      == "NEEDS REVIEW: 1 key, 0 unapproved, 0 lost fields, 1 to review by hand, 2 signed off"

    fully = run_audit("{by_value}\n{list}\n{time}")
    expect fully.exit_code == 0
    expect fully.stdout.lines().last()
      == "PASSED: 1 key, 0 unapproved, 0 lost fields, 0 to review by hand, 3 signed off"
  })
}

test "a sign-off approves no key" with scenarios {
  with_tool(() => {
    list = "cases/methods.ByPointer"
    result = run_audit("{list}\n{offered(run_audit(list))[0]}")
    expect result.exit_code == 1
    expect result.stdout.lines().last()
      == "FAILED: 1 key, 1 unapproved, 0 lost fields, 0 to review by hand, 1 signed off"
  })
}

test "a review is due until one of its type's stamps is today's" with scenarios {
  with_tool(() => {
    stale = ["1", "0", "1"].map(digit => "reviewed methods.ByValue = {digit.repeat(16)}\n").join("")
    result = run_audit("{stale}cases/methods.ByValue")
    today = offered(result)[0]
    expect result.exit_code == 3
    expect result.stdout.lines()[3..7].map(line => Text(line.trim())) == [
      "covers methods/methods.go",
      "signed off only for 1111111111111111",
      "signed off only for 0000000000000000",
      "to sign off: {today}",
    ]

    expect run_audit("{stale}{today}\n{stale}cases/methods.ByValue").exit_code == 0
  })
}

// AsText is declared in the same file as ByValue, so they have the same stamp.
test "today's stamp signs off only the type that's named, exactly" with scenarios {
  with_tool(() => {
    list = "cases/methods.ByValue"
    line = offered(run_audit(list))[0]
    for name in ["methods.AsText", "ByValue", "cases/methods.ByValue", "methods.byvalue"] {
      expect run_audit("{list}\n{line.replace("methods.ByValue", name)}").exit_code == 3
    }
  })
}

test "an unused sign-off is listed once, above the summary, and doesn't fail the audit"
    with scenarios {
  stdout = """
    cases/builds.T
      approved  Public  T.Public (builds/public.go:5)

    unused sign-off: m.Gone
    unused sign-off: builds.T
    PASSED: 1 key, 0 unapproved, 0 lost fields, 0 to review by hand

    """
  with_tool(() => {
    lines = [("m.Gone", "0"), ("builds.T", "0"), ("m.Gone", "1")].map(
      ((name, digit)) => "reviewed {name} = {digit.repeat(16)}\n"
    )
    expect run_audit("{lines.join("")}cases/builds.T\n Public") == CommandResult { stdout }
  })
}

test "a sign-off that's only out of date isn't unused" with scenarios {
  with_tool(() => {
    list = "cases/methods.ByValue\ncases/builds.T\nreviewed methods.ByValue = 0000000000000000"
    expect not run_audit(list).stdout.contains("unused")
  })
}

test "a review that can't be signed off stays due, even with its file's stamp" with scenarios {
  with_tool(() => {
    for (list, neighbor, name) in [
      ("cases/methods.marshaler", "cases/methods.ByValue", "methods.marshaler"),
      ("cases/methods.PointerSet", "cases/methods.ByValue", "methods.PointerSet"),
      ("cases/builds.Moment", "cases/builds.Sealed[int]", "builds.Moment"),
      ("cases/builds.PromotedPastC\n Title", "cases/builds.Sealed[int]", "builds.PromotedPastC"),
    ] {
      stamp = offered(run_audit(neighbor))[0].last_bytes(16)
      before = run_audit(list)
      stdout = before.stdout.replace("NEEDS", "unused sign-off: {name}\nNEEDS")
      expect offered(before).is_empty()
      expect run_audit("{list}\nreviewed {name} = {stamp}")
        == CommandResult { exit_code: 3, stdout }
    }
  })
}

test "a type with an invalid part in its name stays due, and has no lines about signing off"
    with scenarios {
  name = "box.Box[[]invalid type]"
  stdout = """
    cases/stamps.Forgotten
      REVIEW  (whole value)  Forgotten
                               {name} has the method ({name}).MarshalJSON (stamps/box/json.go:3)

    unused sign-off: {name}
    NEEDS REVIEW: 0 keys, 0 unapproved, 0 lost fields, 1 to review by hand

    """
  with_tool(() => {
    // This covers just the files that go/types remembers for the other.
    stamp = offered(run_audit("cases/stamps/box.Box[int]"))[0].last_bytes(16)
    expect run_audit("cases/stamps.Forgotten\nreviewed {name} = {stamp}")
      == CommandResult { exit_code: 3, stdout }
  })
}
