import ./cases
import ./key_paths

fn marked(name: Str) -> List<Text> {
  cases.Case { graph, root } = cases.load("methods", name)
  find(graph, expansion.expand(graph, root).places).map(review => {
    var reasons = review.encoders.map(encoder => "{encoder.receiver}.{encoder.method}")
    if review.obstacle is some(:opaque(opacity)) { reasons.push(opacity.name) }
    "{review.place.used_as.name} at '{key_paths.text(review.place.path)}': {reasons.join(", ")}"
  })
}

test "a type with an encoding method is marked, whether or not it's called" {
  expect marked("ByValue") == ["value at '': methods.ByValue.MarshalJSON"]
  expect marked("ByPointer") == ["value at '': *methods.ByPointer.MarshalJSON"]
  expect marked("AsText") == ["value at '': methods.AsText.MarshalText"]
  expect marked("Misdeclared") == ["value at '': methods.Misdeclared.MarshalJSON"]
  expect marked("OnlyV2") == ["value at '': methods.OnlyV2.AppendText"]
  expect marked("Streamed") == ["value at '': methods.Streamed.MarshalJSONTo"]
  expect marked("StreamedByPointer") == ["value at '': *methods.StreamedByPointer.MarshalJSONTo"]
  expect marked("Lookalikes")
    == ["value at '': methods.Lookalikes.MarshalJSONTo, methods.Lookalikes.AppendText"]
}

test "a method that may be skipped is listed with the one that takes over" {
  expect marked("Fallback")
    == ["value at '': *methods.ByPointer.MarshalJSON, methods.AsText.MarshalText"]
}

test "a defined type doesn't inherit methods" { expect marked("Redefined").is_empty() }

test "a promoted method marks the struct that it takes over" {
  expect marked("Promoted") == ["value at '': time.Time.MarshalJSON"]
}

test "a method is promoted even from a field that isn't published" {
  expect marked("FromInterface") == ["value at '': methods.marshaler.MarshalJSON"]
  expect marked("FromSkipped") == ["value at '': methods.ByValue.MarshalJSON"]
}

test "an embedded type is marked when its method isn't promoted" {
  expect marked("Ambiguous")
    == ["embedded at '': methods.ByValue.MarshalJSON", "embedded at '': time.Time.MarshalJSON"]
}

test "a type is marked once in each place" {
  expect marked("Addresses") == ["Value", "Pointer", "Slice[]", "Array[]", "Map.*", "Lifted"].map(
    path => "value at '{path}': *methods.ByPointer.MarshalJSON"
  )
}

test "map keys and bytes are marked, but unpublished fields aren't" {
  expect marked("Parts") == [
    "map_key at 'Keys.*': methods.AsText.MarshalText",
    "map_key at 'PointerKeys.*': methods.AsText.MarshalText",
    "value at 'Bytes[]': *methods.Octet.MarshalText",
  ]
}

test "interfaces, and types that can't be encoded, are marked" {
  expect marked("Opaque") == [
    "value at 'Anything.*': interface",
    "value at 'Channel': unsupported",
    "value at 'BadKeys': unsupported",
  ]

  expect marked("Unusual") == [
    "value at 'Complex': unsupported",
    "value at 'Function': unsupported",
    "value at 'Method': interface",
  ]
}

test "a method is named even if JSON couldn't hold its type without it" {
  expect marked("Set") == ["value at '': methods.Set.MarshalJSON"]
  expect marked("PointerSet") == ["value at '': *methods.PointerSet.MarshalJSON, unsupported"]
}
