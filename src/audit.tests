import ./cases

fn Audit.unapproved(self) -> List<Text> {
  @keys.filter(checked => not checked.is_approved).map(checked => key_paths.text(checked.key.path))
}

test "approving a key doesn't approve what's inside it" {
  expect cases.audited("nesting", "Containers", ["pointer", "grid", "by_name", "photo"])
      .unapproved()
    == ["pointer.town", "grid[][].town", "by_name.*", "by_name.*.town"]
}

test "only the exact path approves a key, and stars aren't wildcards" {
  near_miss = each("[].Town", "town", "[].*", "[].**", "**", `"[].town"`)
  audit = cases.audited("nesting", "Addresses", [near_miss])
  expect audit.unapproved() == ["[].town"]
  expect audit.unused.map(path => key_paths.text(path)) == [near_miss]
}

test "a lost field's approval is unused" {
  audit = cases.audited("nesting", "Person", ["Places", "Places.Address"])
  expect audit.lost.size == 2 and audit.unused.size == 1
}

test "the worst type decides the verdict" {
  clean = cases.audited("nesting", "Addresses", ["[].town"])
  with_method = cases.audited("methods", "ByPointer", ["Secret"])
  leaking = cases.audited("nesting", "Addresses", [])
  expect verdict([clean]) == :passed
  expect verdict([clean, with_method]) == :needs_review
  expect verdict([with_method, leaking, clean]) == :failed
}
