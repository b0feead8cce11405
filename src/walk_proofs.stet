// What the walk in expansion.stet keeps true as it goes, and why that leaves nothing out.
import ./expansion { Expansion, Place }
import ./expansion_rules {
  accounts_for, subsumes, is_endless, is_listed, is_expanded, is_repeated, stands_in_for,
  wrapped_type,
}
import ./go_types { Graph, TypeId }
import ./routes { Route, calls_method, flattened, holds, is_object, is_reached, is_route, leads_to }

// Whether the walk has taken every step that the encoder takes from `place`, or had reason not to.
pub spec fn is_finished(graph: Graph, found: Expansion, place: Place) -> Bool {
  opaque
  if place.used_as is not :value or calls_method(graph, place) { return true }
  if is_object(graph, place.type_id) {
    return is_expanded(graph, found, place) or is_repeated(found, place)
  }

  if wrapped_type(graph, place.type_id) is none { return true }
  any inner: Place {
    holds(graph, place, inner) and is_visited(graph, found, inner)
  }
}

pub spec fn is_visited(graph: Graph, found: Expansion, place: Place) -> Bool {
  found.places.has(place)
    or (is_endless(graph, place.type_id) and any listed in found.places { subsumes(listed, place) })
}

pub spec fn extends(before: Expansion, after: Expansion) -> Bool {
  (every key in before.keys { after.keys.has(key) })
    and (every field in before.lost { after.lost.has(field) })
    and (every field in before.hidden { after.hidden.has(field) })
    and every place in before.places { after.places.has(place) }
}

// Nothing was removed, and every place that was added is finished.
pub spec fn advances(graph: Graph, before: Expansion, after: Expansion) -> Bool {
  extends(before, after)
    and every place in after.places { before.places.has(place) or is_finished(graph, after, place) }
}

pub spec fn encloses(found: Expansion, enclosing: [Place], place: Place) -> Bool {
  every outer in enclosing {
    found.places.has(outer)
      and outer.used_as is :value
      and outer.path.is_prefix_of(place.path)
      and outer.path.size < place.path.size
  }
}

// Whether the wrappers were all visited, and hold nothing but each other and `place`.
pub spec fn wrap(graph: Graph, found: Expansion, wrappers: [TypeId], place: Place) -> Bool {
  every id in wrappers {
    wrapped_type(graph, id) is some(inner)
      and (inner == place.type_id or wrappers.has(inner))
      and any listed in found.places {
        listed.type_id == id
          and listed.used_as is :value
          and (place.is_addressable or not listed.is_addressable)
      }
  }
}

pub proof fn stays_accounted(
  graph: Graph,
  before: Expansion,
  after: Expansion,
  place: Place,
  at: Int,
) {
  require extends(before, after), accounts_for(graph, before, place, at)
  claim accounts_for(graph, after, place, at)
}

pub proof fn stays_expanded(graph: Graph, before: Expansion, after: Expansion, place: Place) {
  require extends(before, after), is_expanded(graph, before, place)
  claim is_expanded(graph, after, place)

  prove every at in 0..flattened(graph, place.type_id).members.size {
    if accounts_for(graph, before, place, at) { accounts_for(graph, after, place, at) }
  }
}

pub proof fn stays_finished(graph: Graph, before: Expansion, after: Expansion, place: Place) {
  require extends(before, after), is_finished(graph, before, place)
  claim is_finished(graph, after, place)

  if is_expanded(graph, before, place) { stays_expanded(graph, before, after, place) }
}

pub proof fn advances_on(graph: Graph, first: Expansion, second: Expansion, third: Expansion) {
  require advances(graph, first, second), advances(graph, second, third)
  claim advances(graph, first, third)

  prove every place in second.places {
    if is_finished(graph, second, place) { is_finished(graph, third, place) }
  } by {
    stays_finished(graph, second, third, place)
  }
}

// The walk began at the root, and finished every place that it came to.
pub spec fn is_complete(graph: Graph, root: TypeId, found: Expansion) -> Bool {
  found.places.has(Place { type_id: root })
    and every place in found.places { is_finished(graph, found, place) }
}

spec fn is_in_repeat(found: Expansion, place: Place) -> Bool {
  any key in found.keys { stands_in_for(key, place.path) }
}

spec fn is_subsumed(graph: Graph, found: Expansion, place: Place) -> Bool {
  any listed in found.places { subsumes(listed, place) and is_listed(graph, found, listed) }
}

// Each ** names a shorter path, so following them ends at an object that was expanded.
proof fn repeats_end(graph: Graph, root: TypeId, found: Expansion, listed: Place) {
  require is_complete(graph, root, found), found.places.has(listed), listed.used_as is :value
  decreases listed.path.size
  claim is_subsumed(graph, found, listed)
  claim is_listed(graph, found, listed) or is_in_repeat(found, listed)

  if not is_listed(graph, found, listed) {
    prove every outer in found.places {
      if subsumes(outer, listed) and outer.path.size < listed.path.size {
        is_subsumed(graph, found, listed)
      }
    } by {
      repeats_end(graph, root, found, outer)
    }
  }
}

// The step that the encoder takes from `outer` was also taken from any place that subsumes it.
proof fn step_was_taken(
  graph: Graph,
  root: TypeId,
  found: Expansion,
  listed: Place,
  outer: Place,
  inner: Place,
) {
  require is_complete(graph, root, found), is_listed(graph, found, listed), subsumes(listed, outer)
  require leads_to(graph, outer, inner)
  claim any next in found.places { subsumes(next, inner) }
  claim if listed == outer { found.places.has(inner) or is_endless(graph, inner.type_id) }
}

spec fn is_not_missed(graph: Graph, found: Expansion, place: Place) -> Bool {
  is_subsumed(graph, found, place)
    and (is_listed(graph, found, place)
      or is_endless(graph, place.type_id)
      or is_in_repeat(found, place))
}

proof fn next_is_not_missed(
  graph: Graph,
  root: TypeId,
  found: Expansion,
  outer: Place,
  inner: Place,
) {
  require is_complete(graph, root, found),
    is_not_missed(graph, found, outer),
    leads_to(graph, outer, inner)
  require outer.used_as is :value
  claim is_not_missed(graph, found, inner) and inner.used_as is :value

  prove every listed in found.places {
    if subsumes(listed, outer) and is_listed(graph, found, listed) {
      any next in found.places { subsumes(next, inner) }
    }
  } by {
    step_was_taken(graph, root, found, listed, outer, inner)
  }

  prove every next in found.places {
    if subsumes(next, inner) { is_subsumed(graph, found, inner) }
  } by {
    repeats_end(graph, root, found, next)
  }

  if is_listed(graph, found, outer) { step_was_taken(graph, root, found, outer, outer, inner) }
}

proof fn misses_no_route(graph: Graph, root: TypeId, found: Expansion, places: [Place]) {
  require is_complete(graph, root, found), is_route(graph, root, places)
  claim places.last() is some(last) and last.used_as is :value and is_not_missed(graph, found, last)

  if places.size > 1 {
    misses_no_route(graph, root, found, places[..places.size - 1])
    next_is_not_missed(graph, root, found, places[places.size - 2], places[places.size - 1])
  }
}

pub proof fn misses_no_place(graph: Graph, root: TypeId, found: Expansion, place: Place) {
  require is_complete(graph, root, found), is_reached(graph, root, place)
  claim is_not_missed(graph, found, place)

  prove every route: Route {
    if is_route(graph, root, route.places) and route.places.last() == place {
      is_not_missed(graph, found, place)
    }
  } by {
    misses_no_route(graph, root, found, route.places)
  }
}
