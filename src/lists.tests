import ./key_paths

fn combined(texts: [Str]) -> ApprovedList { combine(texts.map(text => approvals.parse(text))) }

// Writes a list out again, since `==` ignores the order of its Maps and Sets.
fn written(list: ApprovedList) -> Text {
  var lines = List<Text>()
  for approval in list.approvals {
    lines.push("{approval.type_name.import_path}.{approval.type_name.name}")
    for path, scope in approval.keys {
      match scope {
        :any_field => lines.push(" {key_paths.text(path)}")
        :pinned(pins) => lines += pins.map(pin => " {key_paths.text(path)} = {pin}")
      }
    }
  }

  for name, stamps in list.sign_offs { lines += stamps.map(digits => "reviewed {name} = {digits}") }
  lines.join("\n")
}

const stamp = "0123456789abcdef"
const other_stamp = "0000000000000000"

test "a list is the same alone, beside an empty one, and repeated" {
  text = "a.Z\n y = Z.Y\n y = Z.A\n x\na.B\nreviewed m.T = {stamp}"
  expect written(combined([text])) == text
  expect written(combined([each("", text), text, each("", text)])) == text
}

test "types, keys and pins are kept once, where they first come" {
  list = combined(["a.Z\n y = Z.Y\n x", "a.C\n x\na.Z\n w\n x\n y = Z.A\n y = Z.Y", "a.B\na.C\n y"])
  expect written(list) == "a.Z\n y = Z.Y\n y = Z.A\n x\n w\na.C\n x\n y\na.B"
}

test "sign-offs are kept once, where they first come, even from a list with no type" {
  list = combined([
    "reviewed m.Z = {stamp}",
    "a.B\nreviewed m.A = {stamp}\nreviewed m.Z = {other_stamp}\nreviewed m.Z = {stamp}",
  ])
  expect written(list)
    == "a.B\nreviewed m.Z = {stamp}\nreviewed m.Z = {other_stamp}\nreviewed m.A = {stamp}"
}

test "a bare key in one list doesn't void a pin in another" {
  (bare, pinned) = ("a.B\n id", "a.B\n id = B.ID")
  expect written(combined([bare, pinned])) == pinned
  expect written(combined([pinned, bare])) == pinned
}

expect combined([each("", "# a.B\n", "reviewed m.T = {stamp}")]) fails NoTypes {}
expect combined(["reviewed m.T = {stamp}", "", "# a.B\n"]) fails NoTypes {}

fn loaded(texts: [Str]) -> Text {
  load_order(texts.map(text => approvals.parse(text))).map(type_name => type_name.name).join("")
}

test "the largest list is loaded first, and ties go by their types, however they're given" {
  var texts: List<Str> = ["a.Z\na.Y\na.X", "a.C\na.E", "a.C\na.D", "a.X", ""]
  for at in 1..texts.size { texts.swap(at, each(0..=at)) }
  expect loaded(texts) == "ZYXCDE"
}
