test "each key belongs to the type above it" {
  [first, second, third] = parse("a.gov/b.C\n  id\n\n  # why\n\tx[].y \nb.Empty\nb.Page[D]\n  type")
    else panic("expected three types")

  expect first.type_name == TypeName { import_path: "a.gov/b", name: "C" }
  expect first.keys.keys().map(path => key_paths.text(path)) == ["id", "x[].y"]
  expect second.keys.is_empty()
  expect third.type_name.name == "Page[D]" and third.keys.size == 1
}

test "a list may be saved on Windows" {
  expect parse("\u{feff}a.B\r\n  id\r\n") == parse("a.B\n  id")
}

expect parse(each("", "# a.B\n")) fails Error.no_types
expect parse("\n  id\na.B") fails Error.at_line(2, :key_before_type)
expect parse("a.B\n  id\na.B") fails Error.at_line(3, :repeated_type)
expect parse("a.B\n  id, name") fails Error.at_line(2, :bad_key)
expect parse(each("id", "a.", ".B", "Page[a.B]")) fails Error.at_line(1, :bad_type)
