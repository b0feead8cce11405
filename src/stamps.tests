import ./cases { Case }
import ./go_types { Declaration, DeclarationId, GoType, SourceFile }

fn covered_in(case: Case) -> List<Text> {
  files = covered_files(case.graph, case.root)
  files.map(id => Text(case.graph.file(id).name.trim_prefix("stamps/"))).sorted()
}

fn covered(name: Str) -> List<Text> { covered_in(cases.load("stamps", name)) }

test "a type is covered wherever a declaration names it" {
  name = each(
    "Unexported",
    "Skipped",
    "Embedding",
    "Redefined",
    "Keyed",
    "Callback",
    "WithInterface",
    "Measured",
    "Constrained[int]",
  )
  expect covered(name) == ["leaf.go", "stamps.go"]
}

test "fields, parameters, constants and built-in types bring in no file" {
  expect covered("Lookalike[int]") == ["stamps.go"]
}

test "aliases and encoding methods are covered, at any depth and in any package" {
  expect covered("Deep") == ["alias.go", "stamps.go", "word.go", "word_text.go"]
  expect covered("DotImported") == ["box/box.go", "box/json.go", "dot.go"]
  expect covered("Dated") == ["stamps.go", "time/time.go", "vendor/example.com/zones/zones.go"]
}

test "a type's arguments are covered, but not the place where it's used" {
  boxes = cases.load("stamps", "Boxes")
  expect covered_in(boxes.type_of_field(each(0..7))) == ["box/box.go", "box/json.go", "leaf.go"]
  expect covered_in(boxes.type_of_field(7))
    == ["alias.go", "box/box.go", "box/json.go", "word.go", "word_text.go"]
}

test "a name in a method's body is covered if it may be a type, unless it's a standard one" {
  expect covered(each("Shadowed", "Renamed[int]")) == ["bodies.go", "leaf.go"]
  expect covered("InAssembly") == ["bodies.go"]
}

test "an unnamed type covers nothing" {
  expect covered_in(cases.load("stamps", "Boxes").type_of_field(8)) == []
}

test "a name from C hides no Go type or method" {
  expect covered(each("BesideC", "PastC")) == ["cgo.go", "leaf.go"]
  expect covered("FromC") == ["cgo.go", "cgo_json.go"]
}

// Stamps a type that covers these files, each of which is a name and a hash.
fn stamp_of(files: [(Str, Str)]) -> Stamp {
  graph = Graph {
    types: [GoType { name: "m.T", shape: :scalar, encoders: [], declarations: [DeclarationId(0)] }],
    fields: [],
    declarations: [Declaration { names: [], files: List.filled_by(files.size, at => FileId(at)) }],
    files: files.map(((name, hash)) => SourceFile { name, sha256: hash }),
  }

  of_type(graph, TypeId(0))
}

// The digits below come from Python's hashlib.
test "a stamp is the hash of a list of the files' hashes" {
  when = cases.load("stamps", "Dated").type_of_field(0)
  expect of_type(when.graph, when.root) == Stamp {
    digits: "9ad139467f4c5154",
    files: ["time/time.go", "vendor/example.com/zones/zones.go"],
  }
}

test "files are ordered by their names' bytes and then by hash, and namesakes each have a line" {
  files = [
    ("é.go", "4"),
    ("b.go", "1"),
    ("b/a.go", "3"),
    ("B.go", "2"),
    ("b.go", "0"),
    ("b.go", "1"),
  ]
  expect stamp_of(files) == Stamp {
    digits: "7fa94b451876001d",
    files: ["B.go", "b.go", "b.go", "b.go", "b/a.go", "é.go"],
  }
}

test "a file is named as the report prints it" {
  expect stamp_of([("a\t\n\u{200e}b.go", "1"), ("a~.go", "2")])
    == Stamp { digits: "92defb23a6c11646", files: ["a~.go", "a\u{fffd}\u{fffd}b.go"] }
}
