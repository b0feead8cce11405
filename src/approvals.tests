test "each key belongs to the type above it" {
  [first, second, third] = parse(
    "a.gov/b.C\n  id\n\n  # why\n\tx[].y \nb.Empty\nb.Page[D]\n  type"
  ).approvals else panic("expected three types")

  expect first.type_name == TypeName { import_path: "a.gov/b", name: "C" }
  expect first.keys.keys().map(path => key_paths.text(path)) == ["id", "x[].y"]
  expect second.keys.is_empty()
  expect third.type_name.name == "Page[D]" and third.keys.size == 1
}

test "a list may be saved on Windows" {
  expect parse("\u{feff}a.B\r\n  id\r\n") == parse("a.B\n  id")
}

expect parse(each("", "# a.B\n")) == ApprovedList {}
expect parse("\n  id\na.B") fails Error.at_line(2, :key_before_type)
expect parse("a.B\n  id\na.B") fails Error.at_line(3, :repeated_type)
expect parse("a.B\n  id, name") fails Error.at_line(2, :bad_key)
expect parse(each("id", "a.", ".B", "Page[a.B]")) fails Error.at_line(1, :bad_type)

fn scopes(lines: Str) -> List<(Text, Scope)> {
  parse("a.B\n{lines}").approvals[0].keys.map((path, scope) => (key_paths.text(path), scope))
}

fn pinned(pins: [Text]) -> Scope { :pinned(Set.of(pins)) }

test "spaces and tabs around a pin are optional" {
  line = " x[].y{each("", " ", "\t ")}={each("", " ", " \t")}B.X.Y{each("", " \t", "\r\n")}"
  expect scopes(line) == [("x[].y", pinned(["B.X.Y"]))]
}

test "a pin is all that follows the first = outside a quoted name" {
  expect scopes(` "a = b"`) == [(`"a = b"`, :any_field)]
  expect scopes(` "="."=".** = "=" # why`) == [(`"="."=".**`, pinned([`"=" # why`]))]
  expect scopes(" id == B.ID") == [("id", pinned(["= B.ID"]))]
}

test "a key may be repeated, if it's always bare or always pinned" {
  expect scopes(" id\n x = B.X\n id\n \"x\" = B.Y\n x = B.X")
    == [("id", :any_field), ("x", pinned(["B.X", "B.Y"]))]
}

expect parse("a.B\n  id ={each("", " \t")}") fails Error.at_line(2, :empty_pin)
expect parse("a.B\n  {each("", "a b", "a.", `"a`)} = B.A") fails Error.at_line(2, :bad_key)
expect parse("a.B\n  x = B.X\n  id\n  \"x\"\n  x") fails Error.at_line(4, :pinned_and_bare)
expect parse("a.B\n  x\n  x = B.X\n  id") fails Error.at_line(3, :pinned_and_bare)

const stamp = "0123456789abcdef"
const other_stamp = "0000000000000000"

fn sign_offs(text: Str) -> List<(Text, List<Text>)> {
  parse(text).sign_offs.map((name, listed) => (name, listed.keys()))
}

test "a sign-off's type and stamp are trimmed" {
  line = "reviewed{each(" ", "\t", " \t ")}m.T{each("", " \t")}={each("", "\t ")}{stamp}"
  expect sign_offs("a.B\n{line}{each("", " \t", "\r\n")}") == [("m.T", [stamp])]
}

test "a sign-off's type runs to the line's last =" {
  name = `m.Box[struct{A int "json:\"a = b\""}]`
  expect sign_offs("a.B\nreviewed {name} = {stamp}") == [(name, [stamp])]
}

test "sign-offs may stand anywhere, and each stamp is kept once, in order" {
  text = """
    reviewed m.Z = {stamp}
    a.B
      id
    reviewed m.A = {stamp}
    reviewed m.Z = {other_stamp}
      reviewed = B.Reviewed
    reviewed m.Z = {stamp}
    """
  expect sign_offs(text) == [("m.Z", [stamp, other_stamp]), ("m.A", [stamp])]
  expect parse(text).approvals == parse("a.B\n id\n reviewed = B.Reviewed").approvals
}

test "an import path may begin with the word reviewed" {
  path = each("reviewed", "reviewed/feed", "reviewed.gov/feed")
  expect parse("{path}.B").approvals[0].type_name.import_path == path
}

test "a sign-off needs a type, an = and a whole stamp" {
  rest = each("", " ", " m.T", " m.T {stamp}", " = {stamp}", "\t={stamp}")
  expect parse("a.B\nreviewed{rest}") fails Error.at_line(2, :bad_sign_off)

  wrong = each("", stamp[1..], "{stamp}0", "{stamp[1..]}g", stamp.upper_ascii(), "{stamp} # why")
  expect parse("a.B\nreviewed m.T = {wrong}") fails Error.at_line(2, :bad_stamp)
}

expect sign_offs("reviewed m.T = {stamp}") == [("m.T", [stamp])]
expect parse("reviewed m.T = {stamp}\n  id\na.B") fails Error.at_line(2, :key_before_type)
expect parse("a.B\n  reviewed m.T = {stamp}") fails Error.at_line(2, :bad_key)
