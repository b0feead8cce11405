// Compares a published type's keys with its approved ones, and decides whether the audit passes.
import ./approvals { Approval }
import ./encoding_rules { shape_of }
import ./expansion { Dropped, Expansion, Key, Place }
import ./expansion_rules {
  is_endless, is_listed, is_real_key, is_really_dropped, shows_dropped, stands_in_for,
}
import ./go_types { Graph, TypeId }
import ./key_paths { KeyPath }
import ./loader { TypeName }
import ./reviews { Review }
import ./routes {
  calls_method, cancels, flattened, is_object, is_reached, leads_to, shapes_keys_of,
}
import ./sign_offs { Ledger }
import ./tables

// `unmatched_pins` has the key's pins if none of them matches it.
pub data CheckedKey { key: Key, is_approved: Bool, unmatched_pins: List<Text> = [] }

pub data Audit {
  type_name: TypeName,
  keys: List<CheckedKey>,
  lost: List<Dropped>,
  hidden: List<Dropped>,
  to_review: List<Review>,  // Whether or not they're signed off.
  unused: List<KeyPath>,    // Approved, but not found, so a new field could take one unnoticed.
}

// Whether the value at `path` is inside a recursive type, where a ** stands for its keys.
pub spec fn Audit.repeats_at(self, path: KeyPath) -> Bool {
  any checked in @keys { stands_in_for(checked.key, path) }
}

pub fn of_type(graph: Graph, root: TypeId, approval: Approval) -> Audit {
  // No key gets out unnoticed: it's on the list, or it's reported with the chain that exposes it.
  claim every outer: Place {
    every inner: Place {
      if is_reached(graph, root, outer)
          and is_object(graph, outer.type_id)
          and leads_to(graph, outer, inner) {
        result.repeats_at(outer.path) or any checked in result.keys {
          checked.key == Key { path: inner.path, chain: inner.chain }
        }
      }
    }
  }

  // A pinned key needs one pin to match, and otherwise is reported with all of them.
  claim every checked in result.keys {
    if approval.keys.get(checked.key.path) is some(:pinned(pins)) {
      checked.is_approved == pins.has(pin_of(graph, approval.type_name, checked.key))
        and checked.unmatched_pins == if checked.is_approved { [] } else { pins.keys() }
    } else {
      checked.is_approved == approval.keys.has(checked.key.path)
        and checked.unmatched_pins.size == 0
    }
  }

  // A key whose pins don't match isn't passed off as one that has left the feed.
  claim every path: KeyPath {
    result.unused.has(path)
      == (approval.keys.has(path) and not any checked in result.keys { checked.key.path == path })
  }

  // Nothing on the list removes a key, a dropped field or a review, as only the types decide those.
  claim result.keys.map(checked => checked.key) == expansion.expand(graph, root).keys
  claim result.lost == expansion.expand(graph, root).lost
  claim result.hidden == expansion.expand(graph, root).hidden
  claim result.to_review == reviews.find(graph, expansion.expand(graph, root).places)

  // Nobody is sent after a key that the encoder can't write.
  claim every checked in result.keys { is_real_key(graph, root, checked.key) }

  // No field is canceled in silence, however it's nested.
  claim every outer: Place {
    every at: Size {
      every rival: Size {
        if is_reached(graph, root, outer)
            and shape_of(graph, outer.type_id) is :struct(_)
            and not calls_method(graph, outer)
            and cancels(flattened(graph, outer.type_id).members, at, rival) {
          result.repeats_at(outer.path)
            or any field in result.lost { shows_dropped(graph, outer, at, field, is_lost: true) }
        }
      }
    }
  } by {
    // The prover can do without this, but only after a long search.
    expanded = expansion.expand(graph, root)
    if is_listed(graph, expanded, outer) {
      expansion_rules.lists_lost(graph, expanded, outer, at, rival)
    }
  }

  // Nobody is told that a field stays out of the feed unless a rival really keeps it out.
  claim every field in result.lost { is_really_dropped(graph, root, field, is_lost: true) }
  claim every field in result.hidden { is_really_dropped(graph, root, field, is_lost: false) }

  // No method or interface writes to the feed without a review, however deep it is.
  claim every place: Place {
    if is_reached(graph, root, place)
        and graph.types.get(Int(place.type_id)) is some(go_type)
        and reviews.needs_review(go_type) {
      (any review in result.to_review { review.place.type_id == place.type_id })
        and (result.repeats_at(place.path)
          or is_endless(graph, place.type_id)
          or any review in result.to_review { review.place == place })
    }
  }

  // A struct that's only lifted from is marked too, and so is the type of a map's keys.
  claim every outer: Place {
    every id: TypeId {
      if is_reached(graph, root, outer)
          and shapes_keys_of(graph, outer, id)
          and graph.types.get(Int(id)) is some(go_type)
          and reviews.needs_review(go_type) {
        result.repeats_at(outer.path)
          or any review in result.to_review { review.place.type_id == id }
      }
    }
  } by {
    expanded = expansion.expand(graph, root)
    if is_listed(graph, expanded, outer) { expansion_rules.lists_type(graph, expanded, outer, id) }
  }

  found = expansion.expand(graph, root)
  prove every outer: Place {
    every inner: Place {
      if is_object(graph, outer.type_id)
          and is_listed(graph, found, outer)
          and leads_to(graph, outer, inner) {
        expansion_rules.has_key(found, inner)
      }
    }
  } by {
    expansion_rules.lists_key(graph, found, outer, inner)
  }

  compare(graph, found, approval)
}

fn compare(graph: Graph, found: Expansion, approval: Approval) -> Audit {
  // Every key is kept with its chain, and is approved only if the list allows its path and its pin.
  claim result.keys.size == found.keys.size
  claim every at, key in found.keys { result.keys[at].key == key }
  claim every at, key in found.keys {
    result.keys[at].is_approved == approval.allows(key.path, pin_of(graph, approval.type_name, key))
  }

  // Nothing on the list can silence a lost field or an encoding method.
  claim result.lost == found.lost and result.hidden == found.hidden
  claim every place in found.places {
    if graph.types.get(Int(place.type_id)) is some(go_type) and reviews.needs_review(go_type) {
      any review in result.to_review { review.place == place }
    }
  }

  paths = Set.of(found.keys.map(key => key.path))
  Audit {
    type_name: approval.type_name,
    keys: found.keys.map(key => check(graph, approval, key)),
    lost: found.lost,
    hidden: found.hidden,
    to_review: reviews.find(graph, found.places),
    unused: approval.keys.filter((path, _) => not paths.has(path)).keys(),
  }
}

fn check(graph: Graph, approval: Approval, key: Key) -> CheckedKey {
  scope = approval.keys.get(key.path) else return CheckedKey { key, is_approved: false }
  if scope is :pinned(pins) and not pins.has(pin_of(graph, approval.type_name, key)) {
    return CheckedKey { key, is_approved: false, unmatched_pins: pins.keys() }
  }

  CheckedKey { key, is_approved: true }
}

// Returns the one pin that matches a key.
fn pin_of(graph: Graph, type_name: TypeName, key: Key) -> Text {
  if key.repeats is some(outer) { return key_paths.object_text(outer) }

  // The list may have a tab among a type's arguments. A pin is trimmed when it's read.
  tables.as_printed(graph.selector(type_name.name, key.chain)).trim_end()
}

pub type Verdict = passed | needs_review | failed

pub fn verdict(audits: [Audit], ledger: Ledger) -> Verdict {
  claim (result is :failed) == any audit in audits {
    any checked in audit.keys { not checked.is_approved }
  }

  claim (result is :passed) == every audit in audits {
    (every review in audit.to_review { ledger.clears(review) })
      and every checked in audit.keys { checked.is_approved }
  }

  if audits.any(audit => audit.keys.any(checked => not checked.is_approved)) { return :failed }
  is_clear = audits.all(audit => audit.to_review.all(review => ledger.clears(review)))
  if is_clear { :passed } else { :needs_review }
}
