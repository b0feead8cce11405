// These run main with several lists. lists.tests tries combining them by itself.
import server/scenarios { CommandResult, write_file }
import ./main { offered, permit_keys, refusal, run_audit, with_tool }

// The first list is the usual one, and the others are in also1, also2 and so on.
fn run_audit_of(texts: [Str], options: Str = "") -> CommandResult {
  var also = ""
  for at in 1..texts.size {
    write_file("also{at}", texts[at])
    also.add(" --also also{at}")
  }

  run_audit(texts[0], options + also)
}

test "several lists give the report of one that has all of their lines" with scenarios {
  with_tool(() => {
    signed = offered(run_audit("cases/methods.ByValue"))[0]
    whole = run_audit("{permit_keys}\ncases/methods.ByValue\n{signed}")
    expect whole.exit_code == 0
    expect run_audit_of([
      signed,
      "cases/pins.Permit\n id",
      "",
      "cases/methods.ByValue\ncases/pins.Permit\n note",
    ]) == whole
  })
}

test "a bare key in another list doesn't let a leak past a pin" with scenarios {
  with_tool(() => {
    pinned = "{permit_keys} = Permit.Record.Note"
    for (options, exit_code) in [("", 0), ("--tags leak", 1)] {
      alone = run_audit(pinned, options)
      expect alone.exit_code == exit_code
      expect run_audit_of([permit_keys, pinned], options) == alone
      expect run_audit_of([pinned, permit_keys], options) == alone
    }
  })
}

// These hold one type, which takes its name and its stamp from whichever is loaded first.
const by_alias = "cases/spellings.ByAlias\n Box"
const by_name = "cases/spellings/other.ByName\n Box"

test "the lists' order doesn't decide which spelling signs off a type" with scenarios {
  with_tool(() => {
    for (alone, exit_code) in [(by_alias, 0), (by_name, 3)] {
      signed = offered(run_audit(alone))[0]
      expect run_audit_of([by_alias, by_name, signed]).exit_code == exit_code
      expect run_audit_of([by_name, by_alias, signed]).exit_code == exit_code
    }
  })
}

test "a list's own order still decides a type's spelling, even beside a smaller list"
    with scenarios {
  with_tool(() => {
    for (first, second) in [(by_alias, by_name), (by_name, by_alias)] {
      list = "{first}\n{second}\n{offered(run_audit(first))[0]}"
      expect run_audit(list).exit_code == 0
      expect run_audit_of([second, list]).exit_code == 0
    }
  })
}

test "each list starts afresh, and a mistake is named by its file" with scenarios {
  with_tool(() => {
    expect run_audit_of([permit_keys, "", "# More\n phone"])
      == refusal("also2: line 2: a key has to come after the type that it belongs to")
    expect run_audit_of([permit_keys, "a.B\na.B", "wrong"])
      == refusal("also1: line 2: this type is listed twice")
    expect run_audit(permit_keys, "--also missing") == refusal("missing: no such file or folder")
    expect run_audit_of(["", "# Nothing yet"])
      == refusal("list: it names no type, so there's nothing to audit")
  })
}
