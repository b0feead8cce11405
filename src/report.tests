import ./cases

fn shown(folder: Str, name: Str, keys: [Str] = []) -> Text {
  section(cases.load(folder, name).graph, cases.audited(folder, name, keys)).trim_suffix("\n")
}

test "an unapproved key is shown with each field that exposes it" {
  expect shown("embedding", "Lifted", ["Title", "ID", "Gone"]) == """
    embedding.Lifted
      approved    Title  Lifted.Title (embedding/embedding.go:15)
      approved    ID     Lifted.Record.ID (embedding/embedding.go:10)
      UNAPPROVED  Note   Lifted.Record.audit.Note (embedding/embedding.go:4)
                           through embedded Record (embedding/embedding.go:14)
                           through embedded audit (embedding/embedding.go:9)
      unused      Gone   approved, but no field was found for it
    """
}

test "a dropped field is shown with its rival" {
  expect shown("nesting", "Person", ["Places"]) == """
    nesting.Person
      approved  Places          Person.Places (nesting/nesting.go:21)
      lost      Places.Address  Person.Places.Home.Address (nesting/nesting.go:16)
                                  cancels with Person.Places.Work.Address (nesting/nesting.go:17)
      lost      Places.Address  Person.Places.Work.Address (nesting/nesting.go:17)
                                  cancels with Person.Places.Home.Address (nesting/nesting.go:16)
      hidden    Places.Address  Person.Places.Old.Home.Address (nesting/nesting.go:16)
                                  outranked by Person.Places.Home.Address (nesting/nesting.go:16)
    """
}

test "a key may come from no field at all" {
  expect shown("nesting", "Folder") == """
    nesting.Folder
      UNAPPROVED  *     Folder
      UNAPPROVED  *.**  Folder
                          repeats the keys of the whole value
    """
}

test "a review says whose method it is" {
  expect shown("methods", "Promoted").lines() == [
    "methods.Promoted",
    "  REVIEW  (whole value)  Promoted",
    " ".repeat(27) + "methods.Promoted has the method (time.Time).MarshalJSON (time/time.go:8)",
    " ".repeat(27) + "that method comes from an embedded field, and leaves out the other fields",
  ]
}

test "a review says when a method may be skipped" {
  expect shown("methods", "ByPointer").ends_with(", which is skipped for a value with no address")
  expect shown("methods", "Misdeclared").ends_with(", which encoding/json doesn't call")
}

test "the summary counts over all types" {
  audits = [
    cases.audited("embedding", "Diamond", []),
    cases.audited("methods", "ByPointer", ["Secret"]),
  ]
  expect summary(audits) == "FAILED: 2 keys, 1 unapproved, 2 lost fields, 1 to review by hand\n"
}
