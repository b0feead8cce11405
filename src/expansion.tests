import ./cases

// Returns a line for each key, and then for each dropped field.
fn lines(folder: Str, name: Str) -> List<Text> {
  cases.Case { graph, root } = cases.load(folder, name)
  found = expand(graph, root)
  var all = found.keys.map(key => {
    repeats = key.repeats.map(outer => " as at '{key_paths.text(outer)}'") else ""
    "{key_paths.text(key.path)} from {graph.selector("T", key.chain)}{repeats}"
  })

  for (word, fields) in [("lost", found.lost), ("hidden", found.hidden)] {
    for field in fields {
      all.push("{word} {graph.selector("T", field.chain)} by {graph.selector("T", field.rival)}")
    }
  }

  all
}

test "keys are found through pointers, slices, arrays and maps" {
  expect lines("nesting", "Containers") == [
    "pointer from T.Pointer",
    "pointer.town from T.Pointer.Town",
    "grid from T.Grid",
    "grid[][].town from T.Grid.Town",
    "by_name from T.ByName",
    "by_name.* from T.ByName",
    "by_name.*.town from T.ByName.Town",
    "photo from T.Photo",
  ]
}

test "a published type needn't be a struct" {
  expect lines("nesting", "Addresses") == ["[].town from T.Town"]
}

test "an array of no items has no keys" { expect lines("nesting", "NoAddresses").is_empty() }

test "a dropped field has no key, and nor has anything inside it" {
  expect lines("nesting", "Person") == [
    "Places from T.Places",
    "lost T.Places.Home.Address by T.Places.Work.Address",
    "lost T.Places.Work.Address by T.Places.Home.Address",
    "hidden T.Places.Old.Home.Address by T.Places.Home.Address",
  ]
}

test "a recursive type ends in a key that says what it repeats" {
  expect lines("nesting", "Office") == [
    "Head from T.Head",
    "Head.Deputies from T.Head.Deputies",
    "Head.Deputies[].** from T.Head.Deputies as at 'Head'",
    "Head.Office from T.Head.Office",
    "Head.Office.** from T.Head.Office as at ''",
  ]
}

test "recursion may go through a map, an embedding or no object at all" {
  expect lines("nesting", "Folder") == ["* from T", "*.** from T as at ''"]
  expect lines("nesting", "Nest").is_empty()
  expect lines("nesting", "Thread") == [
    "Replies from T.Replies",
    "Replies[].Replies from T.Replies.Thread.Replies",
    "Replies[].Replies[].** from T.Replies.Thread.Replies as at 'Replies[]'",
  ]
}

test "a method that's always called takes the place of the fields" {
  expect lines("methods", each("ByValue", "AsText", "Promoted")).is_empty()
}

test "the fields appear wherever a method might not be called" {
  name = each("ByPointer", "Misdeclared", "OnlyV2", "Redefined")
  expect lines("methods", name) == ["Secret from T.Secret"]
}

test "a method that only looks like MarshalJSON hides no field" {
  name = each("Streamed", "Lookalikes", "WithParameter", "WrongBytes", "WrongError")
  expect lines("methods", name) == ["Secret from T.Secret"]
}

test "two embedded methods cancel, and the fields behind them appear" {
  expect lines("methods", "Ambiguous") == ["Secret from T.ByValue.Secret"]
}

test "a pointer receiver is bypassed where the value has no address" {
  expect lines("methods", "Addresses").filter(line => line.contains("Secret")) == [
    "Value.Secret from T.Value.Secret",
    "Array[].Secret from T.Array.Secret",
    "Map.*.Secret from T.Map.Secret",
  ]
}

test "recursion isn't cut short of a key that only the inner value has" {
  expect lines("methods", "Trees").filter(line => line.contains("Secret"))
    == ["[].Branches.*.Owner.Secret from T.Branches.Owner.Secret"]
}
