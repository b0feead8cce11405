import ./cases

fn Audit.unapproved(self) -> List<Text> {
  @keys.filter(checked => not checked.is_approved).map(checked => key_paths.text(checked.key.path))
}

test "approving a key doesn't approve what's inside it" {
  expect cases.audited("nesting", "Containers", ["pointer", "grid", "by_name", "photo"])
      .unapproved()
    == ["pointer.town", "grid[][].town", "by_name.*", "by_name.*.town"]
}

test "only the exact path approves a key, and stars aren't wildcards" {
  near_miss = each("[].Town", "town", "[].*", "[].**", "**", `"[].town"`)
  audit = cases.audited("nesting", "Addresses", [near_miss])
  expect audit.unapproved() == ["[].town"]
  expect audit.unused.map(path => key_paths.text(path)) == [near_miss]
}

test "a lost field's approval is unused" {
  audit = cases.audited("nesting", "Person", ["Places", "Places.Address"])
  expect audit.lost.size == 2 and audit.unused.size == 1
}

test "the worst type decides the verdict" {
  clean = cases.audited("nesting", "Addresses", ["[].town"])
  with_method = cases.audited("methods", "ByPointer", ["Secret"])
  leaking = cases.audited("nesting", "Addresses", [])
  expect verdict([clean], cases.unsigned()) == :passed
  expect verdict([clean, with_method], cases.unsigned()) == :needs_review
  expect verdict([with_method, leaking, clean], cases.unsigned()) == :failed
}

test "only the exact origin matches a pin" {
  expect cases.audited("pins", "Permit", ["id", "note = Permit.Record.Note"]).unapproved() == []

  near_miss = each(
    "Permit.Note",
    "Record.Note",
    "Permit.Record",
    "permit.record.note",
    "pins.Permit.Record.Note",
    "Permit.Record.Note (pins/pins.go:5)",
    "Permit.Record.ID",
    "*",
  )
  audit = cases.audited("pins", "Permit", ["id", "note = {near_miss}"])
  expect audit.unapproved() == ["note"] and audit.unused.is_empty()
}

test "every kind of key can be pinned, and any one match approves it" {
  audit = cases.audited("pins", "Pair[int, string]", [
    `"a = b"=Pair[int, string].Left`,
    "labels = Pair[int, string].Tags",
    "labels\t=\tPair[int, string].Labels  ",
    "labels = Pair[int, string].Marks",
    "labels.* = Pair[int, string].Labels",
    "parent",
    "parent.** = the whole value",
    "steps",
    "steps[].next = Pair[int, string].Steps.Next",
    "steps[].next.**=steps[]",
  ])

  expect audit.keys.size == 8
    and audit.unused.is_empty()
    and verdict([audit], cases.unsigned()) == :passed
}

test "a ** is pinned to what it repeats, and not to its origin" {
  expect cases.audited("nesting", "Folder", ["* = Folder", "*.** = Folder"]).unapproved()
    == ["*.**"]
}

test "a pin says nothing of the keys inside its own" {
  expect cases.audited("pins", "Visit", ["extra", "holder = Visit.Inspector"]).unapproved()
    == ["holder.name"]
  expect cases.audited("pins", "Visit", ["extra", "holder = Visit.Owner", "holder.name"])
      .unapproved()
    == ["holder"]
}
