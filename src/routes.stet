// Says where encoding/json can get to in a value, at any depth, in words that only claims use. A
// struct's members come from lifting.flatten, whose own claims say that they're the right ones.
import ./encoding_rules { behind_pointer, shape_of }
import ./expansion { Place }
import ./go_types { FieldId, Graph, TypeId }
import ./key_paths { Step }
import ./lifting { Flattened, Member, outranks, ties }

pub spec fn flattened(graph: Graph, id: TypeId) -> Flattened {
  if lifting.flatten(graph, id) returns _ {
    lifting.flatten(graph, id)
  } else {
    Flattened { members: [], embedded: [] }
  }
}

pub spec fn wins(members: [Member], at: Int) -> Bool {
  0 <= at < members.size and every i, other in members {
    if i != at and other.name == members[at].name { outranks(members[at], other) }
  }
}

pub spec fn cancels(members: [Member], at: Int, rival: Int) -> Bool {
  0 <= at < members.size
    and 0 <= rival < members.size
    and rival != at
    and ties(members[rival], members[at])
    and not any other in members { outranks(other, members[at]) }
}

pub spec fn is_hidden_by(members: [Member], at: Int, rival: Int) -> Bool {
  0 <= at < members.size and 0 <= rival < members.size and outranks(members[rival], members[at])
}

pub spec fn calls_method(graph: Graph, place: Place) -> Bool {
  go_type = graph.types.get(Int(place.type_id)) else return false
  any encoder in go_type.encoders {
    (encoder.called is :always or (encoder.called is :if_addressable and place.is_addressable))
      and not (go_type.up_to_c is some(c) and c.methods.has(encoder.method))
  }
}

// Whether `inner` is what a pointer, a slice, an array or a map holds.
pub spec fn holds(graph: Graph, outer: Place, inner: Place) -> Bool {
  inner.used_as is :value and inner.chain == outer.chain and match shape_of(graph, outer.type_id) {
    :pointer(target) =>
      inner.type_id == target and inner.path == outer.path and inner.is_addressable
    :slice(item) =>
      inner.type_id == item and inner.path == outer.path + [:item] and inner.is_addressable
    :array(item) => inner.type_id == item
      and inner.path == outer.path + [:item]
      and inner.is_addressable == outer.is_addressable
    :map(_, value) =>
      inner.type_id == value and inner.path == outer.path + [:map_key] and not inner.is_addressable
    :scalar | :struct(_) | :opaque(_) => false
  }
}

pub spec fn chain_to(outer: Place, member: Member) -> [FieldId] {
  outer.chain + member.through + [member.field]
}

pub spec fn is_path_to(outer: Place, member: Member, path: [Step]) -> Bool {
  path.last() is some(:key(name)) and name == member.name and path[..path.size - 1] == outer.path
}

pub spec fn passes_pointer(graph: Graph, member: Member) -> Bool {
  any id in member.through {
    graph.fields.get(Int(id)) is some(field) and shape_of(graph, field.type_id) is :pointer(_)
  }
}

// Whether `inner` is the value of one of a struct's members.
pub spec fn is_value_of(graph: Graph, outer: Place, member: Member, inner: Place) -> Bool {
  inner.used_as is :value
    and graph.fields.get(Int(member.field)) is some(field)
    and inner.type_id == field.type_id
    and is_path_to(outer, member, inner.path)
    and inner.chain == chain_to(outer, member)
    and inner.is_addressable == (outer.is_addressable or passes_pointer(graph, member))
}

// Whether the encoder goes straight from `outer` to `inner`.
pub spec fn leads_to(graph: Graph, outer: Place, inner: Place) -> Bool {
  if calls_method(graph, outer) { return false }
  if shape_of(graph, outer.type_id) is not :struct(_) { return holds(graph, outer, inner) }

  members = flattened(graph, outer.type_id).members
  any at, member in members {
    wins(members, at) and is_value_of(graph, outer, member, inner)
  }
}

// Whether the object at `outer` lifts fields from a type, or has map keys of that type.
pub spec fn shapes_keys_of(graph: Graph, outer: Place, id: TypeId) -> Bool {
  not calls_method(graph, outer) and match shape_of(graph, outer.type_id) {
    :struct(_) => any source in flattened(graph, outer.type_id).embedded { source.type_id == id }
    :map(key, _) => id == behind_pointer(graph, key)
    else => false
  }
}

// A Route has no limit on its length, where a List would.
pub spec data Route { places: List<Place> }

pub spec fn is_route(graph: Graph, root: TypeId, places: [Place]) -> Bool {
  last = places.last() else return false
  if places.size == 1 { return last == Place { type_id: root } }
  is_route(graph, root, places[..places.size - 1])
    and leads_to(graph, places[places.size - 2], last)
}

pub spec fn is_reached(graph: Graph, root: TypeId, place: Place) -> Bool {
  opaque
  any route: Route {
    is_route(graph, root, route.places) and route.places.last() == place
  }
}

pub spec fn is_object(graph: Graph, id: TypeId) -> Bool {
  shape_of(graph, id) is :struct(_) | :map(_, _)
}

proof fn route_reaches(graph: Graph, root: TypeId, route: Route, place: Place) {
  require is_route(graph, root, route.places), route.places.last() == place
  claim is_reached(graph, root, place)
}

pub proof fn root_is_reached(graph: Graph, root: TypeId) {
  claim is_reached(graph, root, Place { type_id: root })

  route_reaches(graph, root, Route { places: [Place { type_id: root }] }, Place { type_id: root })
}

pub proof fn next_is_reached(graph: Graph, root: TypeId, outer: Place, inner: Place) {
  require is_reached(graph, root, outer), leads_to(graph, outer, inner)
  claim is_reached(graph, root, inner)

  unfold is_reached(graph, root, outer)
  prove every route: Route {
    if is_route(graph, root, route.places) and route.places.last() == outer {
      is_reached(graph, root, inner)
    }
  } by {
    route_reaches(graph, root, Route { places: route.places + [inner] }, inner)
  }
}
