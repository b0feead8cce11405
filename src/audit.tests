import ./cases

fn audit_of(folder: Str, name: Str, keys: [Str]) -> Audit {
  cases.Case { graph, root } = cases.load(folder, name)
  approved = approvals.parse("{folder}.{name}\n {keys.join("\n ")}")
  compare(graph, expansion.expand(graph, root), approved[0])
}

fn Audit.unapproved(self) -> List<Text> {
  @keys.filter(checked => not checked.is_approved).map(checked => key_paths.text(checked.key.path))
}

test "approving a key doesn't approve what's inside it" {
  expect audit_of("nesting", "Containers", ["pointer", "grid", "by_name", "photo"]).unapproved()
    == ["pointer.town", "grid[][].town", "by_name.*", "by_name.*.town"]
}

test "only the exact path approves a key, and stars aren't wildcards" {
  near_miss = each("[].Town", "town", "[].*", "[].**", "**", `"[].town"`)
  audit = audit_of("nesting", "Addresses", [near_miss])
  expect audit.unapproved() == ["[].town"]
  expect audit.unused.map(path => key_paths.text(path)) == [near_miss]
}

test "a lost field's approval is unused" {
  audit = audit_of("nesting", "Person", ["Places", "Places.Address"])
  expect audit.lost.size == 2 and audit.unused.size == 1
}

test "the worst type decides the verdict" {
  clean = audit_of("nesting", "Addresses", ["[].town"])
  with_method = audit_of("methods", "ByPointer", ["Secret"])
  leaking = audit_of("nesting", "Addresses", [])
  expect verdict([clean]) == :passed
  expect verdict([clean, with_method]) == :needs_review
  expect verdict([with_method, leaking, clean]) == :failed
}
