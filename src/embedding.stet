// Finds the structs whose fields are lifted into a struct, searching them as encoding/json does.
import ./encoding_rules { declares_each_field_once, fields_of, lifted_by, lifted_through }
import ./go_types { Chain, Field, FieldId, Graph, TypeId }

// A struct that offers its fields: the root itself, or one that's embedded by way of `through`.
pub data Source { type_id: TypeId, through: Chain }

// Returns the struct type that a field embeds, by value or by pointer. A type from C counts, since
// it may be a struct, and then it would publish its fields in its parent.
pub fn embedded_struct(graph: Graph, field: Field) -> TypeId? {
  if not field.is_embedded { return none }
  target = graph.without_pointer(field.type_id)
  if graph.go_type(target).shape is :struct(_) | :opaque(:from_c) { target } else { none }
}

pub fn declared_fields(graph: Graph, id: TypeId) -> [FieldId] {
  claim result == fields_of(graph, id)

  // C's fields aren't known.
  if graph.go_type(id).shape is :struct(fields) { fields } else { [] }
}

// Of the routes that end in one embedded field, only a shortest one is followed.
pub spec fn stands_for(followed: [FieldId], route: [FieldId]) -> Bool {
  followed.last() == route.last() and followed.size <= route.size
}

// No embedded field is followed twice.
pub spec fn are_distinct(sources: [Source]) -> Bool {
  every j in 0..sources.size {
    every i in 0..j { sources[i].through.last() != sources[j].through.last() }
  }
}

// Returns the root, and then the structs that it lifts fields from, shallowest first.
pub fn sources_of(graph: Graph, root: TypeId) -> List<Source> {
  claim result.size > 0 and every at, source in result { (source.through.size == 0) == (at == 0) }
  claim every source in result {
    lifted_through(graph, root, source.through) == source.type_id
  }

  claim every route: Chain {
    if lifted_through(graph, root, route) is some(id) {
      any source in result { source.type_id == id and stands_for(source.through, route) }
    }
  } by {
    follows_route(graph, root, result, route)
  }

  claim if declares_each_field_once(graph) { are_distinct(result) }

  var sources: List<Source> = [Source { type_id: root, through: [] }], opened = Set<TypeId>()
  var at: Size = 0
  while at < sources.size {
    invariant at <= sources.size and sources.size > 0 and sources[0].through.size == 0
    invariant every i in 1..sources.size { sources[i].through.size > 0 }
    invariant every source in sources {
      lifted_through(graph, root, source.through) == source.type_id
    }

    // The search is breadth first, so a struct is opened at its true depth.
    invariant every j in 0..sources.size {
      every i in 0..j { sources[i].through.size <= sources[j].through.size }
    }

    invariant if at < sources.size {
      every source in sources { source.through.size <= sources[at].through.size + 1 }
    }

    invariant every id in opened {
      any i in 0..at { sources[i].type_id == id }
    }

    invariant every i in 0..at {
      is_opened(graph, sources, sources[i].type_id, sources[i].through.size)
    }

    // Only the fields of opened structs have been followed, so the next struct's are all new.
    invariant every source in sources {
      if source.through.last() is some(field) {
        any id in opened { fields_of(graph, id).has(field) }
      }
    }

    invariant if declares_each_field_once(graph) { are_distinct(sources) }

    // As in encoding/json, a struct that's reached twice offers its own fields twice, but what it
    // embeds only once. So those deeper fields don't cancel, and are published, even though Go's
    // selectors find them ambiguous.
    if not opened.has(sources[at].type_id) {
      opened.add(sources[at].type_id)
      inner = sources[at].inner_sources(graph)
      sources.append(inner)
    }

    at += 1
  }

  sources
}

fn Source.inner_sources(self, graph: Graph) -> List<Source> {
  claim every source in result {
    any field in fields_of(graph, @type_id) {
      source.through == @through + [field] and lifted_by(graph, field) == source.type_id
    }
  }

  claim is_opened(graph, result, @type_id, @through.size)
  claim if declares_each_field_once(graph) { are_distinct(result) }

  declared_fields(graph, @type_id).filter_map(id => @inner(graph, id))
}

fn Source.inner(self, graph: Graph, id: FieldId) -> Source? {
  claim result?.type_id == lifted_by(graph, id)
  claim if result is some(inner) { inner.through == @through + [id] }

  field = graph.field(id)
  if field.tag is not :unnamed { return none }
  Source { type_id: try embedded_struct(graph, field), through: @through + [id] }
}

// Whether all that a struct embeds is among the sources, at no more than one level below `depth`.
spec fn is_opened(graph: Graph, sources: [Source], id: TypeId, depth: Int) -> Bool {
  every field in fields_of(graph, id) {
    if lifted_by(graph, field) is some(inner) {
      any source in sources {
        source.type_id == inner
          and source.through.last() == field
          and source.through.size <= depth + 1
      }
    }
  }
}

proof fn follows_route(graph: Graph, root: TypeId, sources: [Source], route: [FieldId]) {
  require sources.size > 0, sources[0].through.size == 0, sources[0].type_id == root
  require every source in sources {
    is_opened(graph, sources, source.type_id, source.through.size)
  }

  claim if lifted_through(graph, root, route) is some(id) {
    any source in sources { source.type_id == id and stands_for(source.through, route) }
  }

  if route.size > 0 { follows_route(graph, root, sources, route[..route.size - 1]) }
}
