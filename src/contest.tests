fn plain(name: Str, depth: Size) -> Contender { Contender { name, depth, is_tagged: false } }
fn tagged(name: Str, depth: Size) -> Contender { Contender { name, depth, is_tagged: true } }

expect settle([]).is_empty()

test "names that differ only in case don't compete" {
  expect settle([plain("ID", 0), tagged("id", 0)]) == [:published, :published]
}

test "depth counts before tagging" {
  expect settle([tagged("ID", 1), plain("ID", 0)]) == [:hidden(by: 1), :published]
}

test "one tag beats any number of untagged fields at its depth" {
  expect settle([plain("ID", 1), plain("ID", 1), tagged("ID", 1)])
    == [:hidden(by: 2), :hidden(by: 2), :published]
}

test "equals cancel each other, and a deeper field doesn't take their place" {
  equal = each(plain("ID", 1), tagged("ID", 1))
  expect settle([equal, equal, tagged("ID", 2)])
    == [:canceled(by: 1), :canceled(by: 0), :hidden(by: 0)]
}

test "a third equal doesn't survive the other two" {
  expect settle([plain("ID", 1), plain("ID", 1), plain("ID", 1)]).all(fate => fate is :canceled(_))
}
