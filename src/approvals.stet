// Reads the approved list. It names each published type, with its approved keys indented below:
//
//     example.gov/portal/feed.Permit
//       id
//       holder.name
import ./key_paths { KeyPath }
import ./loader { TypeName }

pub data Approval { type_name: TypeName, keys: Set<KeyPath> = Set() }

pub table Mistake | message: LogLine {
  bad_type        | "expected a type such as example.gov/feed.Permit, or an indented key"
  repeated_type   | "this type is listed twice"
  bad_key         | "expected a key such as holders[].name, with quotes around an unusual name"
  key_before_type | "a key has to come after the type that it belongs to"
}

pub type Error = at_line(Int, Mistake) | no_types

pub Error is Shown {
  fn text(self) -> LogLine {
    match self {
      :at_line(number, mistake) => "line {number}: {mistake.message}"
      :no_types => "it names no type, so there's nothing to audit"
    }
  }
}

pub fn parse(text: Str) -> List<Approval> {
  // A list that was emptied by mistake can't pass as a clean audit.
  claim if succeeds { result.size > 0 }

  var approvals = List<Approval>()
  for index, line in text.trim_prefix("\u{feff}").lines() {
    add_line(edit approvals, line) catch mistake { fail Error.at_line(index + 1, mistake) }
  }

  if approvals.is_empty() { fail Error.no_types }
  approvals
}

fn add_line(edit approvals: List<Approval>, line: Str) {
  content = line.trim()
  if content.is_empty() or content.starts_with("#") { return }

  if line[0].is_space() {
    edit approval = approvals.last() else fail Mistake.key_before_type
    approval.keys.add(key_paths.parse(content) else fail Mistake.bad_key)
  } else {
    type_name = parse_type_name(content) else fail Mistake.bad_type
    if approvals.any(earlier => earlier.type_name == type_name) { fail Mistake.repeated_type }
    approvals.push(Approval { type_name })
  }
}

fn parse_type_name(text: Str) -> TypeName? {
  dot = try text.cut('[').0.find_last('.')
  if dot == 0 or dot == text.size - 1 { return none }
  TypeName { import_path: text[..dot], name: text[dot + 1..] }
}
