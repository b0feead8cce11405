// Combines several approved lists into one.
import ./approvals { Approval, ApprovedList, Scope, SignOffs, lists_stamp }
import ./key_paths { KeyPath }
import ./loader { TypeName }

type Keys = Map<KeyPath, Scope>

// What a list can say about a published type. Together, these decide which keys it approves.
type Fact = is_named | has_key(KeyPath) | is_pinned(KeyPath) | has_pin(KeyPath, Text)

spec fn has_fact(keys: Keys, fact: Fact) -> Bool {
  match fact {
    :is_named => true
    :has_key(path) => keys.has(path)
    :is_pinned(path) => keys.get(path) is some(:pinned(_))
    :has_pin(path, pin) => keys.get(path) is some(:pinned(pins)) and pins.has(pin)
  }
}

spec fn says(listed: [Approval], name: TypeName, fact: Fact) -> Bool {
  any approval in listed { approval.type_name == name and has_fact(approval.keys, fact) }
}

spec fn has_gathered(by_type: Map<TypeName, Keys>, name: TypeName, fact: Fact) -> Bool {
  by_type.get(name) is some(keys) and has_fact(keys, fact)
}

pub data NoTypes {}

pub NoTypes is Shown {
  fn text(self) -> LogLine { "it names no type, so there's nothing to audit" }
}

// Types, keys, pins and stamps are each kept once, in the order that they first come.
pub fn combine(take lists: List<ApprovedList>) -> ApprovedList {
  // Lists that were emptied by mistake can't pass as a clean audit.
  claim if succeeds { result.approvals.size > 0 }
  claim fails == every list in old lists { list.approvals.size == 0 }

  // It says just what some list says, whatever their order. So no list voids another's pin.
  claim if succeeds {
    every name: TypeName {
      every fact: Fact {
        says(result.approvals, name, fact)
          == any list in old lists { says(list.approvals, name, fact) }
      }
    }
  }

  claim if succeeds {
    every name: Text {
      every stamp: Text {
        lists_stamp(result.sign_offs, name, stamp)
          == any list in old lists { lists_stamp(list.sign_offs, name, stamp) }
      }
    }
  }

  // No type is audited twice, with part of its keys each time.
  claim if succeeds {
    every at, approval in result.approvals {
      every earlier in 0..at { result.approvals[earlier].type_name != approval.type_name }
    }
  }

  var by_type = Map<TypeName, Keys>(), sign_offs = SignOffs()
  for at, list in take lists {
    invariant every name: TypeName {
      every fact: Fact {
        has_gathered(by_type, name, fact)
          == any i in 0..at { says((old lists)[i].approvals, name, fact) }
      }
    }

    add_sign_offs(edit sign_offs, list.sign_offs)
    add_approvals(edit by_type, list.approvals)
  }

  if by_type.is_empty() { fail NoTypes {} }
  var combined = List<Approval>()
  for (type_name, keys) in take by_type.into_list() { combined.push(Approval { type_name, keys }) }
  ApprovedList { approvals: combined, sign_offs }
}

fn add_approvals(edit by_type: Map<TypeName, Keys>, take more: List<Approval>) {
  claim by_type.is_empty() == ((old by_type).is_empty() and (old more).size == 0)
  claim every name: TypeName {
    every fact: Fact {
      has_gathered(by_type, name, fact)
        == (has_gathered(old by_type, name, fact) or says(old more, name, fact))
    }
  }

  for at, approval in take more {
    invariant every name: TypeName {
      every fact: Fact {
        has_gathered(by_type, name, fact)
          == (has_gathered(old by_type, name, fact) or says((old more)[..at], name, fact))
      }
    }

    if edit by_type.get(approval.type_name) is some(keys) {
      add_keys(edit keys, approval.keys)
    } else {
      by_type[approval.type_name] = approval.keys
    }
  }
}

// A key that's pinned on either side is pinned, or a bare line in another list would void its pins.
fn add_keys(edit keys: Keys, more: Keys) {
  claim every fact: Fact {
    has_fact(keys, fact) == (has_fact(old keys, fact) or has_fact(more, fact))
  }

  for path, scope in more {
    invariant every fact: Fact {
      is_done = match fact {
        :is_named => true
        :has_key(asked) | :is_pinned(asked) | :has_pin(asked, _) => not _rest.has(asked)
      }

      has_fact(keys, fact) == (has_fact(old keys, fact) or (is_done and has_fact(more, fact)))
    }

    edit kept = keys.get_or_insert(path, :any_field)
    :pinned(added) = scope else continue
    match edit kept {
      :pinned(pins) => pins.add_all(added)
      :any_field => kept = scope
    }
  }
}

fn add_sign_offs(edit sign_offs: SignOffs, more: SignOffs) {
  claim every name: Text {
    every stamp: Text {
      lists_stamp(sign_offs, name, stamp)
        == (lists_stamp(old sign_offs, name, stamp) or lists_stamp(more, name, stamp))
    }
  }

  for name, stamps in more {
    invariant every asked: Text {
      every stamp: Text {
        lists_stamp(sign_offs, asked, stamp)
          == (lists_stamp(old sign_offs, asked, stamp)
            or (not _rest.has(asked) and lists_stamp(more, asked, stamp)))
      }
    }

    sign_offs.get_or_insert(name, Set()).add_all(stamps)
  }
}

// Go's loader names and stamps a type as it's first found, and Box[Label] and Box[Word] may be one
// type. So the lists are loaded in an order that doesn't depend on the one they're given in. The
// largest goes first, so that a small extra list doesn't make the common one's reviews due.
pub fn load_order(lists: [ApprovedList]) -> Set<TypeName> {
  claim every name: TypeName {
    result.has(name) == any list in lists { says(list.approvals, name, :is_named) }
  }

  names = lists.map(list => list.approvals.map(approval => approval.type_name))
  prove every name: TypeName {
    every at, list in lists { names[at].has(name) == says(list.approvals, name, :is_named) }
  }

  sorted = names.sorted_by(listed => (-listed.size, listed[..]))

  var order = Set<TypeName>()
  for at, listed in sorted {
    invariant every name: TypeName {
      order.has(name) == any i in 0..at { sorted[i].has(name) }
    }

    order.extend(listed)
  }

  order
}
