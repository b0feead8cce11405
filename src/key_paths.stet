// Where a key is in a JSON document. The report and the approved list write it the same way, as in
// holders[].address."post.code".
import scan

// Go allows no quote in a field's name, or in the name that a tag gives it.
pub type Name = Text where not it.is_empty() and not it.has('"')

pub type Step =
  | key(Name)
  | item     // [] is each item of an array.
  | map_key  // * is each key of a Go map, which the data chooses.
  | repeat   // ** is the keys of an enclosing object again, in a recursive type.

pub type KeyPath = List<Step>

// A name with any other character is quoted, so that it can't be taken for a different path.
fn is_plain(c: Char) -> Bool {
  c is 'a'..='z' | 'A'..='Z' | '0'..='9' | '_' | '-' | '@' | '$' | ':' or Int(c) > 127
}

pub fn text(path: [Step]) -> Text {
  var written = ""
  for step in path {
    if step is not :item and not written.is_empty() { written.add(".") }
    match step {
      :key(name) if name.chars.all(is_plain) => written.add(name)
      :key(name) => written.add("\"{name}\"")
      :item => written.add("[]")
      :map_key => written.add("*")
      :repeat => written.add("**")
    }
  }

  written
}

// Names the object that a ** repeats, in the report and in a pin.
pub fn object_text(path: [Step]) -> Text {
  if path.is_empty() { "the whole value" } else { text(path) }
}

pub fn parse(written: Str) -> KeyPath? {
  var input = scan.new(written), path = KeyPath()
  while not input.is_at_end() {
    if input.eat("[]") {
      path.push(:item)
    } else {
      if not path.is_empty() and not input.eat(".") { return none }
      path.push(try parse_key(edit input))
    }
  }

  path
}

fn parse_key(edit input: scan.Scanner) -> Step? {
  if input.eat("**") { return :repeat }
  if input.eat("*") { return :map_key }
  if not input.eat("\"") { return :key(try Name.of(input.eat_chars_while(is_plain))) }

  name = try Name.of(input.eat_until('"'))
  if input.eat("\"") { :key(name) } else { none }
}
