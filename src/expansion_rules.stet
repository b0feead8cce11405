// Says what a right expansion is, in words that only claims use.
import ./encoding_rules { shape_of }
import ./expansion { Dropped, Expansion, Key, Place }
import ./go_types { Graph, TypeId }
import ./routes {
  calls_method, cancels, chain_to, flattened, is_hidden_by, is_object, is_path_to, is_reached,
  leads_to,
}

// Whether the encoder can write this key, from the field at the end of its chain. For a **, it's
// the value before the ** that it can write.
pub spec fn is_real_key(graph: Graph, root: TypeId, key: Key) -> Bool {
  opaque
  any outer: Place {
    is_reached(graph, root, outer)
      and is_object(graph, outer.type_id)
      and if key.repeats is none {
        any inner: Place {
          leads_to(graph, outer, inner) and key.path == inner.path and key.chain == inner.chain
        }
      } else {
        key.path == outer.path + [:repeat] and key.chain == outer.chain
      }
  }
}

// Whether `field` shows that a member of the struct at `outer` is lost, or else that it's hidden.
pub spec fn shows_dropped(
  graph: Graph,
  outer: Place,
  at: Int,
  field: Dropped,
  is_lost: Bool,
) -> Bool {
  members = flattened(graph, outer.type_id).members
  0 <= at < members.size
    and is_path_to(outer, members[at], field.path)
    and field.chain == chain_to(outer, members[at])
    and any by, rival in members {
      field.rival == chain_to(outer, rival)
        and if is_lost { cancels(members, at, by) } else { is_hidden_by(members, at, by) }
    }
}

pub spec fn is_really_dropped(graph: Graph, root: TypeId, field: Dropped, is_lost: Bool) -> Bool {
  opaque
  any outer: Place {
    is_reached(graph, root, outer)
      and shape_of(graph, outer.type_id) is :struct(_)
      and not calls_method(graph, outer)
      and any at in 0..flattened(graph, outer.type_id).members.size {
        shows_dropped(graph, outer, at, field, is_lost)
      }
  }
}

pub spec fn lists_nothing_false(graph: Graph, root: TypeId, found: Expansion) -> Bool {
  (every key in found.keys { is_real_key(graph, root, key) })
    and (every field in found.lost { is_really_dropped(graph, root, field, is_lost: true) })
    and every field in found.hidden { is_really_dropped(graph, root, field, is_lost: false) }
}

pub proof fn key_is_real(graph: Graph, root: TypeId, outer: Place, inner: Place) {
  require is_reached(graph, root, outer),
    is_object(graph, outer.type_id),
    leads_to(graph, outer, inner)
  claim is_real_key(graph, root, Key { path: inner.path, chain: inner.chain })
  claim is_reached(graph, root, inner)

  routes.next_is_reached(graph, root, outer, inner)
}

pub proof fn dropped_is_real(
  graph: Graph,
  root: TypeId,
  outer: Place,
  at: Int,
  field: Dropped,
  is_lost: Bool,
) {
  require is_reached(graph, root, outer), shape_of(graph, outer.type_id) is :struct(_)
  require not calls_method(graph, outer), shows_dropped(graph, outer, at, field, is_lost)
  claim is_really_dropped(graph, root, field, is_lost)

  unfold is_really_dropped(graph, root, field, is_lost)
}
