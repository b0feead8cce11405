import ./cases

// Returns a line for each member, with its fate, its name and its chain.
fn outcome(name: Str) -> List<Text> {
  case = cases.load("embedding", name)
  found = flatten(case.graph, case.root).members
  settled = fates(found)
  List.filled_by(found.size, at => {
    fate = match settled[at] {
      :published => "published"
      :canceled(_) => "canceled"
      :hidden(_) => "hidden"
    }

    "{fate} {found[at].name} {case.graph.selector("", found[at].chain())}"
  })
}

test "fields are lifted through pointers and unexported structs" {
  expect outcome("Lifted")
    == ["published Title .Title", "published ID .Record.ID", "published Note .Record.audit.Note"]
}

test "only an embedded struct with no name in its tag is lifted" {
  expect outcome("NotLifted")
    == ["published Code .Code", "published audit .audit", "published Inner .Inner"]
}

test "a field that's tagged with a dash hides nothing" {
  expect outcome("Shadowed")
    == ["published Note .Summary", "published ID .Record.ID", "hidden Note .Record.audit.Note"]
}

test "a struct that's embedded twice cancels its own fields, but not those that it embeds" {
  expect outcome("Diamond") == [
    "canceled ID .Left.Record.ID",
    "canceled ID .Right.Record.ID",
    "published Note .Left.Record.audit.Note",
  ]
}

test "embedded structs that are written alike are the same struct" {
  expect outcome("Twice")
    == ["published ID .First.Record.ID", "published Note .First.Record.audit.Note"]
}

test "a struct may embed itself" {
  expect outcome("Loop") == ["published ID .ID", "hidden ID .Loop.ID"]
}
