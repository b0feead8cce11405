expect text([:key("holders"), :item, :item, :key("año")]) == "holders[][].año"
expect text([:item, :map_key, :key("@id"), :repeat]) == "[].*.@id.**"

test "a name that looks like a path, a map's keys or a comment is quoted" {
  name = each("a.b", "a[]", "*", "**", "#a", " a")
  expect text([:key(name)]) == "\"{name}\""
}

test "a path reads back as it was written" (path: KeyPath) { expect parse(text(path)) == path }

test "a plain name may be quoted too" { expect parse(`"a"."b"`) == parse("a.b") }

test "a malformed path is refused" {
  written = each(".a", "a.", "a..b", "a b", "a[", "a[0]", "a[]b", "a.[]", "a*", "***", `"a`, `""`)
  expect parse(written) is none
}
