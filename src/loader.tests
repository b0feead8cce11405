import ./cases

fn load_error(folder: Str, name: Str) -> Text {
  _ = cases.load(folder, name) catch e { return e.message }
  panic("it loaded")
}

test "tags are read as encoding/json reads them" {
  tags = cases.load("loading", "Tags").declared_fields().map(field => field.tag)
  expect tags == [
    :unnamed,
    :named("named"),
    :unnamed,
    :skipped,
    :named("-"),
    :unnamed,
    :unnamed,
    :named("año 1"),
    :unnamed,
  ]
}

test "a field's position starts at the module's folder" {
  expect cases.load("loading", "Tags").declared_fields()[0].position == "loading/loading.go:4"
}

test "structs that are written alike keep their own positions" {
  both = cases.load("loading", "Lookalikes")
  expect both.type_of_field(0).declared_fields()[0].position == "loading/loading.go:28"
  expect both.type_of_field(1).declared_fields()[0].position == "loading/loading.go:29"
}

test "identical instances of a generic type share an id" {
  ids = cases.load("loading", "Twins").declared_fields().map(field => field.type_id)
  expect ids[0] == ids[1] and ids[0] != ids[2]
}

// The proofs that no field is offered twice rely on this.
test "each field belongs to one struct, even if Go shares it between types" {
  graph = each(cases.load("loading", "Sharers"), cases.load("embedding", "Twice")).graph
  ids = graph.types.flat_map(go_type => if go_type.shape is :struct(fields) { fields } else { [] })
  expect ids.map(id => Int(id)).sorted() == List.filled_by(graph.fields.size, at => Int(at))
}

test "a generic type needs its type arguments" {
  box = cases.load("loading", "Box[Tags]")
  expect box.graph.go_type(box.root).name == "loading.Box[loading.Tags]"
  expect load_error("loading", "Box") == "cases/loading.Box is generic, so give its type arguments"
}

test "a name has to be that of a type in the package" {
  name = each("Absent", "Variable", "Box[", "", "string")
  expect load_error("loading", name) == "cases/loading has no type {name}"
}

test "source with an error is refused" {
  expect load_error("broken/syntax", "T").starts_with("broken/syntax/syntax.go:3:")
  expect load_error("broken/undefined", "T")
    == "broken/undefined/undefined.go:3:16: undefined: Missing"
  expect load_error("broken/cycle", "T").contains("cases/broken/cycle is in an import cycle")
}

test "an import path can't leave the module" {
  expect load_error("../cases/loading", "Tags") == `"cases/../cases/loading" isn't an import path`
}

test "the module and the standard library each have their own vendored packages" {
  importer = cases.load("imports", "T")
  expect importer.type_of_field(0).type_of_field(0).declared_names() == ["Standard"]
  expect importer.type_of_field(1).declared_names() == ["Vendored"]
}

test "a nested module is read from vendor, as the build would read it" {
  expect cases.load("imports", "T").type_of_field(2).declared_names() == ["Vendored"]
}

test "an import that can't be found is refused" {
  expect load_error("broken/unvendored", "T")
    .contains("example.com/absent isn't in the module, its vendor folder or GOROOT")
}

test "build tags choose the files, and test files are left out" {
  expect cases.load("builds", "T").declared_names() == ["Public"]
  expect cases.load("builds", "T", ["staff"]).declared_names() == ["Public", "Note"]
  expect load_error("builds", "OnlyInTests") == "cases/builds has no type OnlyInTests"
}

test "a type from C is opaque" {
  when = cases.load("builds", "WithC").type_of_field(0)
  expect when.graph.go_type(when.root).shape == :opaque(:from_c)
}

test "a map whose keys come from C isn't said to be unsupported" {
  keyed = cases.load("builds", "KeyedByC")
  expect keyed.graph.go_type(keyed.root).shape == :opaque(:from_c)
}

fn invalid_parts(name: Str) -> List<Bool> {
  case = cases.load("stamps", name)
  case.declared_fields().map(field => case.graph.go_type(field.type_id).has_invalid_part)
}

test "an invalid part is found wherever it is in a type's arguments" {
  expect invalid_parts("InvalidParts") == List.filled(11, true)
}

test "a tag's words, a type that's defined by one of C's and a union aren't invalid parts" {
  expect invalid_parts("ValidParts") == [false, false, false]
}
