// These run main with lists that have pins.
import server/scenarios { CommandResult }
import ./main { permit_keys, refusal, run_audit, with_tool }

const rec_keys = "cases/pins.Rec\n Salary\n Kid\n Kid.Age\n Kid.Next = Rec.Kid.Next\n Kid.Next.**"

test "a pin catches a leak that a bare key lets through" with scenarios {
  with_tool(() => {
    for (list, pin) in [(permit_keys, "Permit.Record.Note"), (rec_keys, "Kid")] {
      expect run_audit(list, "--tags leak").exit_code == 0
      expect run_audit("{list} = {pin}", "--tags leak").exit_code == 1
      expect run_audit("{list} = {pin}") == CommandResult { stdout: run_audit(list).stdout }
    }
  })
}

test "a field that takes over a pinned key fails its own type, and no other" with scenarios {
  stdout = """
    cases/pins.Permit
      UNAPPROVED  note  Permit.StaffNote (pins/leak.go:9)
                          approved only for Permit.Record.Note
      approved    id    Permit.Record.ID (pins/pins.go:4)
      hidden      note  Permit.Record.Note (pins/pins.go:5)
                          outranked by Permit.StaffNote (pins/leak.go:9)

    cases/pins.Record
      approved  id    Record.ID (pins/pins.go:4)
      approved  note  Record.Note (pins/pins.go:5)

    FAILED: 4 keys, 1 unapproved, 0 lost fields, 0 to review by hand

    """
  with_tool(() => {
    list = "{permit_keys} = Permit.Record.Note\ncases/pins.Record\n id\n note"
    expect run_audit(list, "--tags leak") == CommandResult { exit_code: 1, stdout }
  })
}

test "a ** that comes to repeat another object is shown with its chain, then its pin"
    with scenarios {
  stdout = """
    cases/pins.Rec
      approved    Salary       Rec.Salary (pins/pins.go:9)
      approved    Kid          Rec.Kid (pins/pins.go:10)
      approved    Kid.Age      Rec.Kid.Age (pins/leak.go:13)
      approved    Kid.Next     Rec.Kid.Next (pins/leak.go:14)
      UNAPPROVED  Kid.Next.**  Rec.Kid.Next (pins/leak.go:14)
                                 repeats the keys of the whole value
                                 through field Kid (pins/pins.go:10)
                                 approved only for Kid

    FAILED: 5 keys, 1 unapproved, 0 lost fields, 0 to review by hand

    """
  with_tool(() => {
    expect run_audit("{rec_keys} = Kid", "--tags leak") == CommandResult { exit_code: 1, stdout }
  })
}

test "an empty pin is refused, and so is one that a bare line would void" with scenarios {
  clash = "this key is listed both with a pin and without, which would void the pin"
  with_tool(() => {
    expect run_audit("{permit_keys} = ")
      == refusal("list: line 3: expected a pin such as Permit.Record.Note after the =")
    expect run_audit("{permit_keys}\n note = Permit.Record.Note")
      == refusal("list: line 4: {clash}")
    expect run_audit("{permit_keys} = Permit.Record.Note\n note")
      == refusal("list: line 4: {clash}")
  })
}
