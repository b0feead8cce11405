import ./cases

fn load_error(folder: Str, name: Str) -> Text {
  _ = cases.load(folder, name) catch e { return e.message }
  panic("it loaded")
}

test "tags are read as encoding/json reads them" {
  tags = cases.load("loading", "Tags").declared_fields().map(field => field.tag)
  expect tags == [
    :unnamed,
    :named("named"),
    :unnamed,
    :skipped,
    :named("-"),
    :unnamed,
    :unnamed,
    :named("año 1"),
    :unnamed,
  ]
}

test "a field's position starts at the module's folder" {
  expect cases.load("loading", "Tags").declared_fields()[0].position == "loading/loading.go:4"
}

test "identical instances of a generic type share an id" {
  ids = cases.load("loading", "Twins").declared_fields().map(field => field.type_id)
  expect ids[0] == ids[1] and ids[0] != ids[2]
}

test "a generic type needs its type arguments" {
  box = cases.load("loading", "Box[Tags]")
  expect box.graph.go_type(box.root).name == "loading.Box[loading.Tags]"
  expect load_error("loading", "Box") == "cases/loading.Box is generic, so give its type arguments"
}

test "a name has to be a type's" {
  name = each("Absent", "Variable", "Box[", "")
  expect load_error("loading", name) == "cases/loading has no type {name}"
}

test "source with an error is refused" {
  expect load_error("broken/syntax", "T").starts_with("broken/syntax/syntax.go:3:")
  expect load_error("broken/undefined", "T")
    == "broken/undefined/undefined.go:3:16: undefined: Missing"
  expect load_error("broken/cycle", "T").contains("cases/broken/cycle is in an import cycle")
}

test "an import path can't leave the module" {
  expect load_error("../cases/loading", "Tags") == `"cases/../cases/loading" isn't an import path`
}
