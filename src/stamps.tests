import ./cases { Case }

fn covered_in(case: Case) -> List<Text> {
  files = covered_files(case.graph, case.root)
  files.map(id => Text(case.graph.file(id).name.trim_prefix("stamps/"))).sorted()
}

fn covered(name: Str) -> List<Text> { covered_in(cases.load("stamps", name)) }

test "a type is covered wherever a declaration names it" {
  name = each(
    "Unexported",
    "Skipped",
    "Embedding",
    "Redefined",
    "Keyed",
    "Callback",
    "WithInterface",
    "Measured",
    "Constrained[int]",
  )
  expect covered(name) == ["leaf.go", "stamps.go"]
}

test "fields, parameters, constants and built-in types bring in no file" {
  expect covered("Lookalike[int]") == ["stamps.go"]
}

test "aliases and encoding methods are covered, at any depth and in any package" {
  expect covered("Deep") == ["alias.go", "stamps.go", "word.go", "word_text.go"]
  expect covered("DotImported") == ["box/box.go", "box/json.go", "dot.go"]
  expect covered("Dated") == ["stamps.go", "time/time.go", "vendor/example.com/zones/zones.go"]
}

test "a type's arguments are covered, but not the place where it's used" {
  boxes = cases.load("stamps", "Boxes")
  expect covered_in(boxes.type_of_field(each(0..7))) == ["box/box.go", "box/json.go", "leaf.go"]
  expect covered_in(boxes.type_of_field(7))
    == ["alias.go", "box/box.go", "box/json.go", "word.go", "word_text.go"]
}

test "an unnamed type covers nothing" {
  expect covered_in(cases.load("stamps", "Boxes").type_of_field(8)) == []
}

test "a name from C hides no Go type or method" {
  expect covered(each("BesideC", "PastC")) == ["cgo.go", "leaf.go"]
  expect covered("FromC") == ["cgo.go", "cgo_json.go"]
}
