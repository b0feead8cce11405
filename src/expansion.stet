// Expands a published type into every key that its JSON can have.
import ./encoding_rules { shape_of }
import ./expansion_rules {
  accounts_for, subsumes, dropped_is_real, has_key, is_endless, is_listed, is_expanded, is_real_key,
  is_repeated, key_is_real, lists_nothing_false, stands_in_for,
}
import ./go_types { Chain, Graph, TypeId }
import ./key_paths { KeyPath, Step }
import ./lifting
import ./routes { calls_method, is_object, is_reached, is_value_of, wins }
import ./walk_proofs { advances, advances_on, encloses, is_visited, stays_accounted, wrap }

// For a path that ends in **, `repeats` is the enclosing object whose keys appear again there.
pub data Key { path: KeyPath, chain: Chain, repeats: KeyPath? = none }

// A field that doesn't get the key that it wants, because of `rival`.
pub data Dropped { path: KeyPath, chain: Chain, rival: Chain }

pub data Expansion {
  keys: List<Key> = [],
  lost: List<Dropped> = [],    // These cancel each other.
  hidden: List<Dropped> = [],  // These are outranked.
  places: List<Place> = [],    // Every use of a type that the JSON depends on.
}

pub type Use = value | embedded | map_key

// A value that the encoder reaches: its type, where it is in the JSON, and where it is in Go.
pub data Place {
  type_id: TypeId,
  path: KeyPath = [],
  chain: Chain = [],
  used_as: Use = :value,

  // Whether Go is sure to have the value's address. A published value may be passed as a copy.
  is_addressable: Bool = false,
}

// Whether a method is sure to encode the value, so that its fields say nothing about its keys.
fn Place.is_encoded_by_method(self, graph: Graph) -> Bool {
  claim result == calls_method(graph, self)

  go_type = graph.go_type(@type_id)
  go_type.encoders.any(encoder => go_type.is_sure_to_call(encoder, @is_addressable))
}

// Whether every key here is one that `outer` has too. A value with no address can have more, as it
// bypasses the methods that have pointer receivers.
fn Place.repeats(self, outer: Place) -> Bool {
  @type_id == outer.type_id and (@is_addressable or not outer.is_addressable)
}

fn Place.below(self, step: Step, type_id: TypeId) -> Place {
  Place { ..self, type_id, path: @path + [step] }
}

pub fn expand(graph: Graph, root: TypeId) -> Expansion {
  claim lists_nothing_false(graph, root, result)

  // Wherever the encoder can get to is listed, unless a ** stands for it or it can't lead to a key.
  claim every place: Place {
    if is_reached(graph, root, place) {
      is_listed(graph, result, place)
        or is_endless(graph, place.type_id)
        or any key in result.keys { stands_in_for(key, place.path) }
    }
  } by {
    walk_proofs.misses_no_place(graph, root, result, place)
  }

  // Neither of those hides anything. However deep a value is, one with all of its keys is listed.
  claim every place: Place {
    if is_reached(graph, root, place) {
      any listed in result.places { subsumes(listed, place) and is_listed(graph, result, listed) }
    }
  }

  // The object that a ** names has every key that it stands for.
  claim every place in result.places {
    is_listed(graph, result, place) or place.used_as is not :value or is_repeated(result, place)
  }

  proof routes.root_is_reached(graph, root)
  var walk = Walk { root: proof_only(root) }
  walk.visit(graph, Place { type_id: root })

  // The walk only proves single steps. The claims above follow by induction on a route.
  prove walk_proofs.is_complete(graph, root, walk.found)
  walk.found
}

// `enclosing` has the structs and maps that the walk is inside. Each method claims that it lists
// nothing false, and that it finishes every place that it adds.
type Walk { root: ProofOnly<TypeId>, found: Expansion = Expansion {}, enclosing: List<Place> = [] }

// `wrappers` has the pointers, slices and arrays that were passed since the last key.
fn Walk.visit(edit self, graph: Graph, place: Place, wrappers: [TypeId] = []) {
  proved require place.used_as is :value and is_reached(graph, @root, place)
  proved require lists_nothing_false(graph, @root, @found)
  proved require encloses(@found, @enclosing, place) and wrap(graph, @found, wrappers, place)
  claim @root == old @root and lists_nothing_false(graph, @root, @found)
  claim @enclosing == old @enclosing and advances(graph, old @found, @found)
  claim is_visited(graph, @found, place) and if wrappers.size == 0 { @found.places.has(place) }

  // A type such as `type Nest []Nest` goes on for ever, and never comes to a key.
  if wrappers.has(place.type_id) { return }

  @found.places.push(place)
  if place.is_encoded_by_method(graph) { return }

  inner = match graph.go_type(place.type_id).shape {
    :scalar | :opaque(_) => return
    :struct(_) | :map(_, _) => return @visit_object(graph, place)
    :pointer(target) => Place { ..place, type_id: target, is_addressable: true }
    :slice(item) => Place { ..place.below(:item, item), is_addressable: true }
    :array(item) => place.below(:item, item)
  }

  proof routes.next_is_reached(graph, @root, place, inner)
  @visit(graph, inner, wrappers + [place.type_id])
}

fn Walk.visit_object(edit self, graph: Graph, place: Place) {
  proved require place.used_as is :value and is_reached(graph, @root, place)
  proved require is_object(graph, place.type_id) and not calls_method(graph, place)
  proved require lists_nothing_false(graph, @root, @found)
  proved require encloses(@found, @enclosing, place) and @found.places.has(place)
  claim @root == old @root and lists_nothing_false(graph, @root, @found)
  claim @enclosing == old @enclosing and advances(graph, old @found, @found)
  claim is_expanded(graph, @found, place) or is_repeated(@found, place)

  if @enclosing.first_where(outer => place.repeats(outer)) is some(outer) {
    @found.keys.push(Key { path: place.path + [:repeat], chain: place.chain, repeats: outer.path })
    return
  }

  @enclosing.push(place)
  if graph.go_type(place.type_id).shape is :map(key, value) {
    @found.places.push(Place {
      ..place.below(:map_key, graph.without_pointer(key)),
      used_as: :map_key,
    })

    inner = Place { ..place.below(:map_key, value), is_addressable: false }
    proof key_is_real(graph, @root, place, inner)
    @visit_key(graph, inner)
  } else {
    @visit_members(graph, place)
  }

  _ = @enclosing.pop()
}

fn Walk.visit_members(edit self, graph: Graph, place: Place) {
  proved require place.used_as is :value and is_reached(graph, @root, place)
  proved require shape_of(graph, place.type_id) is :struct(_) and not calls_method(graph, place)
  proved require lists_nothing_false(graph, @root, @found)
  proved require every outer in @enclosing {
    @found.places.has(outer) and outer.used_as is :value and outer.path.is_prefix_of(place.path)
  }

  claim @root == old @root and lists_nothing_false(graph, @root, @found)
  claim @enclosing == old @enclosing and advances(graph, old @found, @found)
  claim is_expanded(graph, @found, place)

  lifting.Flattened { members, embedded } = lifting.flatten(graph, place.type_id)
  for at, source in embedded {
    invariant @root == old @root and lists_nothing_false(graph, @root, @found)
    invariant @enclosing == old @enclosing and walk_proofs.extends(old @found, @found)
    invariant every listed in @found.places {
      (old @found).places.has(listed) or listed.used_as is :embedded
    }

    invariant every i in 0..at {
      any listed in @found.places {
        listed.type_id == embedded[i].type_id and listed.path == place.path
      }
    }

    @found.places.push(Place {
      type_id: source.type_id,
      path: place.path,
      chain: place.chain + source.through,
      used_as: :embedded,
    })
  }

  for at, fate in lifting.fates(members) {
    invariant @root == old @root and lists_nothing_false(graph, @root, @found)
    invariant @enclosing == old @enclosing and advances(graph, old @found, @found)
    invariant every source in embedded {
      any listed in @found.places {
        listed.type_id == source.type_id and listed.path == place.path
      }
    }

    invariant every i in 0..at { accounts_for(graph, @found, place, i) }

    spec before = @found
    member = members[at]
    path = place.path + [:key(member.name)]
    chain = place.chain + member.chain()
    match fate {
      :published => {
        type_id = graph.field(member.field).type_id
        is_addressable = place.is_addressable or member.is_behind_pointer(graph)
        inner = Place { type_id, path, chain, is_addressable }
        prove wins(members, at) and is_value_of(graph, place, member, inner)
        proof key_is_real(graph, @root, place, inner)
        @visit_key(graph, inner)
      }
      :canceled(by) => {
        field = Dropped { path, chain, rival: place.chain + members[by].chain() }
        proof dropped_is_real(graph, @root, place, at, field, is_lost: true)
        @found.lost.push(field)
      }
      :hidden(by) => {
        field = Dropped { path, chain, rival: place.chain + members[by].chain() }
        proof dropped_is_real(graph, @root, place, at, field, is_lost: false)
        @found.hidden.push(field)
      }
    }

    prove advances(graph, before, @found)
    proof advances_on(graph, old @found, before, @found)
    prove every i in 0..at { accounts_for(graph, @found, place, i) } by {
      stays_accounted(graph, before, @found, place, i)
    }

    prove accounts_for(graph, @found, place, at)
  }
}

fn Walk.visit_key(edit self, graph: Graph, place: Place) {
  proved require place.used_as is :value and is_reached(graph, @root, place)
  proved require is_real_key(graph, @root, Key { path: place.path, chain: place.chain })
  proved require lists_nothing_false(graph, @root, @found)
  proved require encloses(@found, @enclosing, place)
  claim @root == old @root and lists_nothing_false(graph, @root, @found)
  claim @enclosing == old @enclosing and advances(graph, old @found, @found)
  claim @found.places.has(place) and has_key(@found, place)

  @found.keys.push(Key { path: place.path, chain: place.chain })
  @visit(graph, place)
}
