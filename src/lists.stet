// Combines several approved lists into one.
import ./approvals { Approval, ApprovedList, Scope, SignOffs }
import ./key_paths { KeyPath }
import ./loader { TypeName }

// Types, keys, pins and stamps are each kept once, in the order that they first come.
pub fn combine(lists: [ApprovedList]) -> ApprovedList {
  // Lists that were emptied by mistake can't pass as a clean audit.
  claim if succeeds { result.approvals.size > 0 }

  var by_type = Map<TypeName, Map<KeyPath, Scope>>(), sign_offs = SignOffs()
  for list in lists {
    for approval in list.approvals {
      add_keys(edit by_type.get_or_insert(approval.type_name, Map()), approval.keys)
    }

    for name, stamps in list.sign_offs { sign_offs.get_or_insert(name, Set()).add_all(stamps) }
  }

  if by_type.is_empty() { fail approvals.Error.no_types }
  ApprovedList {
    approvals: by_type.map((type_name, keys) => Approval { type_name, keys }),
    sign_offs,
  }
}

// A key that's pinned on either side is pinned, or a bare line in another list would void its pins.
fn add_keys(edit keys: Map<KeyPath, Scope>, more: Map<KeyPath, Scope>) {
  for path, scope in more {
    edit kept = keys.get_or_insert(path, :any_field)
    :pinned(added) = scope else continue
    match edit kept {
      :pinned(pins) => pins.add_all(added)
      :any_field => kept = scope
    }
  }
}

// Go's loader names and stamps a type as it's first found, and Box[Label] and Box[Word] may be one
// type. So the lists are loaded in an order that doesn't depend on the one they're given in. The
// largest goes first, so that a small extra list doesn't make the common one's reviews due.
pub fn load_order(lists: [ApprovedList]) -> Set<TypeName> {
  var names = lists.map(list => list.approvals.map(approval => approval.type_name))
  names.sort_by(listed => (-listed.size, listed[..]))
  Set.of(names.join([]))
}
