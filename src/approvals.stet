// Reads an approved list. It names each published type, with its approved keys indented below:
//
//     example.gov/portal/feed.Permit
//       id
//       holder.name = Permit.Holder.Name
//     reviewed shared.Holder = 3f2a9c1d04be7a10
import ./key_paths { KeyPath }
import ./loader { TypeName }
import ./stamps

const blank = ascii_set(" \t")

// What a key is approved for. Pins are kept in the list's order.
pub type Scope = any_field | pinned(Set<Text>)

pub data Approval { type_name: TypeName, keys: Map<KeyPath, Scope> = Map() }

// Whether the list approves the key at `path`, if `pin` is the one that matches it.
pub spec fn Approval.allows(self, path: KeyPath, pin: Text) -> Bool {
  scope = @keys.get(path) else return false
  match scope {
    :any_field => true
    :pinned(pins) => pins.has(pin)
  }
}

// The stamps that are listed for each type's name. Both are kept in the list's order.
pub type SignOffs = Map<Text, Set<Text>>

pub spec fn lists_stamp(sign_offs: SignOffs, name: Text, stamp: Text) -> Bool {
  sign_offs.get(name) is some(listed) and listed.has(stamp)
}

pub data ApprovedList { approvals: List<Approval> = [], sign_offs: SignOffs = Map() }

pub table Mistake | message: LogLine {
  bad_type        | "expected a type such as example.gov/feed.Permit, or an indented key"
  repeated_type   | "this type is listed twice"
  bad_key         | "expected a key such as holders[].name, with quotes around an unusual name"
  key_before_type | "a key has to come after the type that it belongs to"
  empty_pin       | "expected a pin such as Permit.Record.Note after the ="
  pinned_and_bare | "this key is listed both with a pin and without, which would void the pin"
  bad_sign_off    | "expected a sign-off such as reviewed shared.Holder = 3f2a9c1d04be7a10"
  bad_stamp       | "expected a stamp of 16 lowercase hex digits after the ="
}

pub type Error = at_line(Int, Mistake)

pub Error is Shown {
  fn text(self) -> LogLine {
    :at_line(number, mistake) = self
    "line {number}: {mistake.message}"
  }
}

pub fn parse(text: Str) -> ApprovedList {
  var list = ApprovedList {}
  for index, line in text.trim_prefix("\u{feff}").lines() {
    list.add_line(line) catch mistake { fail Error.at_line(index + 1, mistake) }
  }

  list
}

fn ApprovedList.add_line(edit self, line: Str) {
  content = line.trim()
  if content.is_empty() or content.starts_with("#") { return }

  if line[0].is_space() {
    edit approval = @approvals.last() else fail Mistake.key_before_type
    (key, pin) = cut_pin(content)
    if key.is_empty() { fail Mistake.bad_key }
    approval.add(key_paths.parse(key) else fail Mistake.bad_key, pin)
  } else if content.split_in(blank).first() == "reviewed" {
    (name, some(stamp)) =
      content.trim_prefix("reviewed").cut_last('=') else fail Mistake.bad_sign_off
    @add_sign_off(name.trim(), stamp.trim())
  } else {
    type_name = parse_type_name(content) else fail Mistake.bad_type
    if @approvals.any(earlier => earlier.type_name == type_name) { fail Mistake.repeated_type }
    @approvals.push(Approval { type_name })
  }
}

fn ApprovedList.add_sign_off(edit self, name: Str, stamp: Str) {
  claim fails
    == (name == ""
      or stamp.size != 16
      or any byte in stamp.bytes { not ('0' <= byte <= '9' or 'a' <= byte <= 'f') })

  // A line signs off just what it says, takes nothing away, and approves no key.
  claim identical(@approvals, old @approvals)
  claim if succeeds {
    every asked: Text {
      every digits: Text {
        lists_stamp(@sign_offs, asked, digits)
          == (lists_stamp(old @sign_offs, asked, digits) or (asked == name and digits == stamp))
      }
    }
  }

  if name.is_empty() { fail Mistake.bad_sign_off }
  if not stamps.is_well_formed(stamp) { fail Mistake.bad_stamp }
  @sign_offs.get_or_insert(name, Set()).add(stamp)
}

// Splits a key's line at the first = that isn't in a quoted name.
fn cut_pin(line: Str) -> (Str, Str?) {
  var is_quoted = false
  for at, byte in line.bytes {
    if byte == '"' { is_quoted = not is_quoted }
    if byte == '=' and not is_quoted { return (line[..at].trim(), line[at + 1..].trim()) }
  }

  (line, none)
}

fn Approval.add(edit self, path: KeyPath, pin: Str?) {
  claim fails == match (old @keys).get(path) {
    none => pin == ""
    some(:any_field) => pin is not none
    some(:pinned(_)) => pin is none or pin == ""
  }

  // A line approves just what it says, and takes nothing away from the lines before it.
  claim if succeeds {
    every asked: KeyPath {
      every origin: Text {
        @allows(asked, origin)
          == ((old self).allows(asked, origin)
            or (asked == path and (pin is none or pin == origin)))
      }
    }
  }

  // No line voids a pin.
  claim every asked: KeyPath {
    if (old @keys).get(asked) is some(:pinned(_)) { @keys.get(asked) is some(:pinned(_)) }
  }

  if pin is some(text) {
    if text.is_empty() { fail Mistake.empty_pin }
    match edit @keys.get_or_insert(path, :pinned(Set())) {
      :pinned(pins) => pins.add(text)
      :any_field => fail Mistake.pinned_and_bare
    }
  } else if @keys.get_or_insert(path, :any_field) is :pinned(_) {
    fail Mistake.pinned_and_bare
  }
}

fn parse_type_name(text: Str) -> TypeName? {
  dot = try text.cut('[').0.find_last('.')
  if dot == 0 or dot == text.size - 1 { return none }
  TypeName { import_path: text[..dot], name: text[dot + 1..] }
}
