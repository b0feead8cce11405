// Says what encoding/json does with a type, in words that only claims use. They share no helper
// with the code that they judge, and test/against_go.py compares that code with the real encoder.
import ./go_types { FieldId, Graph, Shape, TypeId }

// An id that's out of range makes the code panic, so what it means here doesn't matter.
pub spec fn shape_of(graph: Graph, id: TypeId) -> Shape {
  go_type = graph.types.get(Int(id)) else return :scalar
  go_type.shape
}

pub spec fn fields_of(graph: Graph, id: TypeId) -> [FieldId] {
  if shape_of(graph, id) is :struct(fields) { fields } else { [] }
}

// The loader gives each field of each struct an id of its own.
pub spec fn declares_each_field_once(graph: Graph) -> Bool {
  every a: TypeId {
    every b: TypeId {
      every i, in_a in fields_of(graph, a) {
        every j, in_b in fields_of(graph, b) {
          if in_a == in_b { a == b and i == j }
        }
      }
    }
  }
}

pub spec fn behind_pointer(graph: Graph, id: TypeId) -> TypeId {
  if shape_of(graph, id) is :pointer(target) { target } else { id }
}

spec fn embeds_struct(graph: Graph, id: FieldId) -> Bool {
  field = graph.fields.get(Int(id)) else return false
  field.is_embedded
    and shape_of(graph, behind_pointer(graph, field.type_id)) is :struct(_) | :opaque(:from_c)
}

// The struct whose fields take this field's place, if it's an embedded one with no name in its tag.
pub spec fn lifted_by(graph: Graph, id: FieldId) -> TypeId? {
  field = graph.fields.get(Int(id)) else return none
  if embeds_struct(graph, id) and field.tag is :unnamed {
    behind_pointer(graph, field.type_id)
  } else {
    none
  }
}

// Whether a field competes for a name of its own.
pub spec fn competes(graph: Graph, id: FieldId) -> Bool {
  field = graph.fields.get(Int(id)) else return false
  (field.is_exported or embeds_struct(graph, id))
    and field.tag is not :skipped
    and lifted_by(graph, id) is none
}

pub spec fn competes_as(graph: Graph, id: FieldId, name: Str, is_tagged: Bool) -> Bool {
  field = graph.fields.get(Int(id)) else return false
  competes(graph, id)
    and if field.tag is :named(given) {
      is_tagged and name == given
    } else {
      not is_tagged and name == field.name
    }
}

// The struct that `root` lifts fields from by way of `route`, if that's a real chain of embeddings.
pub spec fn lifted_through(graph: Graph, root: TypeId, route: [FieldId]) -> TypeId? {
  last = route.last() else return root
  outer = lifted_through(graph, root, route[..route.size - 1]) else return none
  if fields_of(graph, outer).has(last) { lifted_by(graph, last) } else { none }
}
