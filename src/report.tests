import ./cases

fn shown(folder: Str, name: Str, keys: [Str] = []) -> Text {
  graph = cases.load(folder, name).graph
  audited = cases.audited(folder, name, keys)
  section(graph, audited, sign_offs.judge(graph, [audited], Map())).trim_suffix("\n")
}

test "an unapproved key is shown with each field that exposes it" {
  expect shown("embedding", "Lifted", ["Title", "ID", "Gone"]) == """
    embedding.Lifted
      approved    Title  Lifted.Title (embedding/embedding.go:15)
      approved    ID     Lifted.Record.ID (embedding/embedding.go:10)
      UNAPPROVED  Note   Lifted.Record.audit.Note (embedding/embedding.go:4)
                           through embedded Record (embedding/embedding.go:14)
                           through embedded audit (embedding/embedding.go:9)
      unused      Gone   approved, but no field was found for it
    """
}

test "the chain has the named fields as well as the embedded ones" {
  expect shown("nesting", "Thread", ["Replies"]) == """
    nesting.Thread
      approved    Replies                 Thread.Replies (nesting/nesting.go:40)
      UNAPPROVED  Replies[].Replies       Thread.Replies.Thread.Replies (nesting/nesting.go:40)
                                            through field Replies (nesting/nesting.go:40)
                                            through embedded Thread (nesting/nesting.go:40)
      UNAPPROVED  Replies[].Replies[].**  Thread.Replies.Thread.Replies (nesting/nesting.go:40)
                                            repeats the keys of Replies[]
                                            through field Replies (nesting/nesting.go:40)
                                            through embedded Thread (nesting/nesting.go:40)
    """
}

test "each pin of an unapproved key is shown once, and a missing key has one row" {
  lines = [
    "holder = Visit.Owner",
    "holder = Visit.Inspect",
    "holder = Visit.Owner",
    "holder = visit.inspector",
    "holder.name",
    "extra = Visit.Extra",
    "fee = Visit.Fee",
    "due",
    "fee = Visit.Cost",
  ]

  expect shown("pins", "Visit", lines) == """
    pins.Visit
      UNAPPROVED  holder       Visit.Inspector (pins/pins.go:29)
                                 approved only for Visit.Owner
                                 approved only for Visit.Inspect
                                 approved only for visit.inspector
      approved    holder.name  Visit.Inspector.Name (pins/pins.go:25)
      approved    extra        Visit.Extra (pins/pins.go:30)
      REVIEW      extra        Visit.Extra (pins/pins.go:30)
                                 any is an interface, so its keys depend on what it holds
      unused      fee          approved, but no field was found for it
      unused      due          approved, but no field was found for it
    """
}

test "an origin that's copied from the report matches, however its type is spelled" {
  name = "Pair[int,{each("", "  ", "\t", "/*=\u{200e}*/")}string]"
  first_row = shown("pins", name).lines()[1]
  origin = first_row.trim_prefix(`  UNAPPROVED  "a = b"`).trim_suffix("(pins/pins.go:14)")
  expect cases.audited("pins", name, [`"a = b" =` + origin]).keys[0].is_approved
}

test "a dropped field is shown with its rival" {
  expect shown("nesting", "Person", ["Places"]) == """
    nesting.Person
      approved  Places          Person.Places (nesting/nesting.go:21)
      lost      Places.Address  Person.Places.Home.Address (nesting/nesting.go:16)
                                  cancels with Person.Places.Work.Address (nesting/nesting.go:17)
      lost      Places.Address  Person.Places.Work.Address (nesting/nesting.go:17)
                                  cancels with Person.Places.Home.Address (nesting/nesting.go:16)
      hidden    Places.Address  Person.Places.Old.Home.Address (nesting/nesting.go:16)
                                  outranked by Person.Places.Home.Address (nesting/nesting.go:16)
    """
}

test "a key may come from no field at all" {
  expect shown("nesting", "Folder") == """
    nesting.Folder
      UNAPPROVED  *     Folder
      UNAPPROVED  *.**  Folder
                          repeats the keys of the whole value
    """
}

test "a review says whose method it is" {
  expect shown("methods", "Promoted").lines() == [
    "methods.Promoted",
    "  REVIEW  (whole value)  Promoted",
    " ".repeat(27) + "methods.Promoted has the method (time.Time).MarshalJSON (time/time.go:8)",
    " ".repeat(27) + "that method comes from an embedded field, and leaves out the other fields",
    " ".repeat(27) + "covers methods/methods.go, time/time.go, vendor/example.com/zones/zones.go",
    " ".repeat(27) + "to sign off: reviewed methods.Promoted = 3962b8a1a005c892",
  ]
}

test "a review says when a method may be skipped" {
  expect shown("methods", "ByPointer")
    .lines()[3]
    .ends_with(", which is skipped for a value with no address")
  expect shown("methods", "Misdeclared").lines()[3].ends_with(", which encoding/json doesn't call")
}

test "a review says why a type's keys can't be known" {
  expect shown("methods", "Opaque", ["Anything", "Anything.*", "Channel", "BadKeys"]) == """
    methods.Opaque
      approved  Anything    Opaque.Anything (methods/methods.go:68)
      approved  Anything.*  Opaque.Anything (methods/methods.go:68)
      approved  Channel     Opaque.Channel (methods/methods.go:69)
      approved  BadKeys     Opaque.BadKeys (methods/methods.go:70)
      REVIEW    Anything.*  Opaque.Anything (methods/methods.go:68)
                              any is an interface, so its keys depend on what it holds
      REVIEW    Channel     Opaque.Channel (methods/methods.go:69)
                              chan int can't be encoded as JSON
      REVIEW    BadKeys     Opaque.BadKeys (methods/methods.go:70)
                              map[float64]int can't be encoded as JSON
    """

  expect shown("builds", "WithC", ["When"]) == """
    builds.WithC
      approved  When  WithC.When (builds/cgo.go:6)
      REVIEW    When  WithC.When (builds/cgo.go:6)
                        invalid type comes from C, so its fields aren't known
    """
}

test "a review says when the type is embedded, or is a map's key" {
  expect shown("methods", "Ambiguous").contains("  embedded time.Time has the method ")
  expect shown("methods", "Parts").contains("  the key type methods.AsText has the method ")
}

test "the line that signs a type off has just its name, however it's used" {
  expect shown("methods", "Ambiguous").contains("  to sign off: reviewed time.Time = ")
  expect shown("methods", "Parts").contains("  to sign off: reviewed methods.AsText = ")
}

test "a map that JSON can't hold can be signed off only if its method is sure to be called" {
  expect shown("methods", "Set").contains("  to sign off: reviewed methods.Set = ")
  expect shown("methods", "PointerSet").ends_with("  methods.PointerSet can't be encoded as JSON")
}

test "an embedded type from C marks its parent, where its fields would appear" {
  expect shown("builds", "EmbedsC", ["Title"]) == """
    builds.EmbedsC
      approved  Title          EmbedsC.Title (builds/cgo.go:14)
      REVIEW    (whole value)  EmbedsC.moment (builds/cgo.go:12)
                                 embedded builds.moment comes from C, so its fields aren't known
      REVIEW    (whole value)  EmbedsC.Moment (builds/cgo.go:13)
                                 embedded builds.Moment comes from C, so its fields aren't known
    """
}

test "a tag publishes an embedded type from C, even if it isn't exported" {
  may_get = "builds.NamesC may get an encoding method from"
  expect shown("builds", "NamesC") == """
    builds.NamesC
      UNAPPROVED  when           NamesC.moment (builds/cgo.go:18)
      REVIEW      (whole value)  NamesC
                                   {may_get} embedded moment (builds/cgo.go:18), which depends on C
                                   {may_get} embedded Moment (builds/cgo.go:19), which depends on C
      REVIEW      when           NamesC.moment (builds/cgo.go:18)
                                   builds.moment comes from C, so its fields aren't known
    """
}

test "the summary says PASSED only when no review remains" {
  clean = cases.audited("nesting", "Addresses", ["[].town"])
  to_review =
    each(cases.audited("methods", "ByValue", []), cases.audited("builds", "WithC", ["When"]))
  expect summary([clean], cases.unsigned()).starts_with("PASSED: ")
  expect summary([clean, to_review, clean], cases.unsigned()).starts_with("NEEDS REVIEW: ")
}

test "the summary counts over all types" {
  audits = [
    cases.audited("embedding", "Diamond", []),
    cases.audited("methods", "ByPointer", ["Secret"]),
  ]
  expect summary(audits, cases.unsigned())
    == "FAILED: 2 keys, 1 unapproved, 2 lost fields, 1 to review by hand\n"
}
