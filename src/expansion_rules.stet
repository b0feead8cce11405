// Says what a right expansion is, in words that only claims use.
import ./encoding_rules { behind_pointer, shape_of }
import ./expansion { Dropped, Expansion, Key, Place }
import ./go_types { Graph, TypeId }
import ./key_paths { Step }
import ./lifting
import ./routes {
  calls_method, cancels, chain_to, flattened, holds, is_hidden_by, is_object, is_path_to,
  is_reached, is_value_of, leads_to, wins,
}

// Whether the encoder can write this key, from the field at the end of its chain. For a **, it's
// the value before the ** that it can write.
pub spec fn is_real_key(graph: Graph, root: TypeId, key: Key) -> Bool {
  opaque
  any outer: Place {
    is_reached(graph, root, outer)
      and is_object(graph, outer.type_id)
      and if key.repeats is none {
        any inner: Place {
          leads_to(graph, outer, inner) and key.path == inner.path and key.chain == inner.chain
        }
      } else {
        key.path == outer.path + [:repeat] and key.chain == outer.chain
      }
  }
}

// Whether `field` shows that a member of the struct at `outer` is lost, or else that it's hidden.
pub spec fn shows_dropped(
  graph: Graph,
  outer: Place,
  at: Int,
  field: Dropped,
  is_lost: Bool,
) -> Bool {
  members = flattened(graph, outer.type_id).members
  0 <= at < members.size
    and is_path_to(outer, members[at], field.path)
    and field.chain == chain_to(outer, members[at])
    and any by, rival in members {
      field.rival == chain_to(outer, rival)
        and if is_lost { cancels(members, at, by) } else { is_hidden_by(members, at, by) }
    }
}

pub spec fn is_really_dropped(graph: Graph, root: TypeId, field: Dropped, is_lost: Bool) -> Bool {
  opaque
  any outer: Place {
    is_reached(graph, root, outer)
      and shape_of(graph, outer.type_id) is :struct(_)
      and not calls_method(graph, outer)
      and any at in 0..flattened(graph, outer.type_id).members.size {
        shows_dropped(graph, outer, at, field, is_lost)
      }
  }
}

pub spec fn lists_nothing_false(graph: Graph, root: TypeId, found: Expansion) -> Bool {
  (every key in found.keys { is_real_key(graph, root, key) })
    and (every field in found.lost { is_really_dropped(graph, root, field, is_lost: true) })
    and every field in found.hidden { is_really_dropped(graph, root, field, is_lost: false) }
}

pub spec fn has_key(found: Expansion, place: Place) -> Bool {
  found.keys.has(Key { path: place.path, chain: place.chain })
}

// Whether a member of the struct at `outer` is listed as it should be: as a key, hidden or lost.
pub spec fn accounts_for(graph: Graph, found: Expansion, outer: Place, at: Int) -> Bool {
  opaque
  members = flattened(graph, outer.type_id).members
  member = members.get(at) else return false
  if wins(members, at) {
    any inner in found.places {
      is_value_of(graph, outer, member, inner) and has_key(found, inner)
    }
  } else if any rival in members { lifting.outranks(rival, member) } {
    any field in found.hidden { shows_dropped(graph, outer, at, field, is_lost: false) }
  } else {
    any field in found.lost { shows_dropped(graph, outer, at, field, is_lost: true) }
  }
}

// Whether all that's directly in a map or a struct is listed, with the types that it depends on.
pub spec fn is_expanded(graph: Graph, found: Expansion, outer: Place) -> Bool {
  opaque
  if shape_of(graph, outer.type_id) is :map(key, _) {
    return (any inner in found.places { holds(graph, outer, inner) and has_key(found, inner) })
      and any listed in found.places {
        listed.type_id == behind_pointer(graph, key) and listed.path == outer.path + [:map_key]
      }
  }

  flat = flattened(graph, outer.type_id)
  (every at in 0..flat.members.size { accounts_for(graph, found, outer, at) })
    and every source in flat.embedded {
      any listed in found.places {
        listed.type_id == source.type_id and listed.path == outer.path
      }
    }
}

// Whether the encoder writes no key for `place` that it doesn't write for `listed`.
pub spec fn subsumes(listed: Place, place: Place) -> Bool {
  listed.used_as is :value
    and listed.type_id == place.type_id
    and (place.is_addressable or not listed.is_addressable)
}

// Whether a ** at `place` names an object further out that subsumes it.
pub spec fn is_repeated(found: Expansion, place: Place) -> Bool {
  any outer in found.places {
    subsumes(outer, place)
      and outer.path.is_prefix_of(place.path)
      and outer.path.size < place.path.size
      and any key in found.keys {
        key.path == place.path + [:repeat]
          and key.chain == place.chain
          and key.repeats == outer.path
      }
  }
}

// Whether `key` is a ** that stands for the keys of the value at `path`.
pub spec fn stands_in_for(key: Key, path: [Step]) -> Bool {
  key.repeats is not none
    and key.path.last() is some(:repeat)
    and key.path[..key.path.size - 1].is_prefix_of(path)
}

// Whether the value at `place`, and all that's directly in it, is listed at that very path.
pub spec fn is_listed(graph: Graph, found: Expansion, place: Place) -> Bool {
  found.places.has(place)
    and if is_object(graph, place.type_id) and not calls_method(graph, place) {
      is_expanded(graph, found, place)
    }
}

pub spec fn wrapped_type(graph: Graph, id: TypeId) -> TypeId? {
  if shape_of(graph, id) is :pointer(inner) | :slice(inner) | :array(inner) { inner } else { none }
}

// Whether a type is pointers, slices and arrays all the way down, as `type Nest []Nest` is.
pub spec fn is_endless(graph: Graph, id: TypeId) -> Bool {
  any cycle: List<TypeId> {
    cycle.has(id) and every each in cycle {
      wrapped_type(graph, each) is some(inner) and cycle.has(inner)
    }
  }
}

pub proof fn key_is_real(graph: Graph, root: TypeId, outer: Place, inner: Place) {
  require is_reached(graph, root, outer),
    is_object(graph, outer.type_id),
    leads_to(graph, outer, inner)
  claim is_real_key(graph, root, Key { path: inner.path, chain: inner.chain })
  claim is_reached(graph, root, inner)

  routes.next_is_reached(graph, root, outer, inner)
}

pub proof fn dropped_is_real(
  graph: Graph,
  root: TypeId,
  outer: Place,
  at: Int,
  field: Dropped,
  is_lost: Bool,
) {
  require is_reached(graph, root, outer), shape_of(graph, outer.type_id) is :struct(_)
  require not calls_method(graph, outer), shows_dropped(graph, outer, at, field, is_lost)
  claim is_really_dropped(graph, root, field, is_lost)
}

pub proof fn lists_key(graph: Graph, found: Expansion, outer: Place, inner: Place) {
  require is_object(graph, outer.type_id),
    is_listed(graph, found, outer),
    leads_to(graph, outer, inner)
  claim has_key(found, inner)
}

pub proof fn lists_lost(graph: Graph, found: Expansion, outer: Place, at: Int, rival: Int) {
  require shape_of(graph, outer.type_id) is :struct(_), not calls_method(graph, outer)
  require is_listed(graph, found, outer),
    cancels(flattened(graph, outer.type_id).members, at, rival)
  claim any field in found.lost { shows_dropped(graph, outer, at, field, is_lost: true) }
}

pub proof fn lists_type(graph: Graph, found: Expansion, outer: Place, id: TypeId) {
  require is_listed(graph, found, outer), routes.shapes_keys_of(graph, outer, id)
  claim any place in found.places { place.type_id == id }
}
