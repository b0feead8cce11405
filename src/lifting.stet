// Works out a struct's members: its own fields, and those lifted from the structs that it embeds.
import ./contest { Contender, Fate }
import ./go_types { Chain, Field, FieldId, Graph, TypeId }

pub data Member {
  name: Text,      // The name that it wants in the JSON.
  through: Chain,  // The embedded fields that it's lifted through.
  field: FieldId,
  is_tagged: Bool,
}

pub fn Member.chain(self) -> Chain { @through + [@field] }

pub fn Member.is_behind_pointer(self, graph: Graph) -> Bool {
  @through.any(id => graph.go_type(graph.field(id).type_id).shape is :pointer(_))
}

// Returns the struct type that a field embeds, by value or by pointer. A type from C counts, since
// it may be a struct, and then it would publish its fields in its parent.
fn embedded_struct(graph: Graph, field: Field) -> TypeId? {
  if not field.is_embedded { return none }
  target = graph.without_pointer(field.type_id)
  if graph.go_type(target).shape is :struct(_) | :opaque(:from_c) { target } else { none }
}

type Role = ignored | lifted(TypeId) | member(name: Text, is_tagged: Bool)

fn role_of(graph: Graph, field: Field) -> Role {
  embedded = embedded_struct(graph, field)

  // An embedded struct is published even if its type isn't exported.
  if not field.is_exported and embedded is none { return :ignored }

  match (field.tag, embedded) {
    (:skipped, _) => :ignored
    (:named(name), _) => :member(name: name, is_tagged: true)
    (:unnamed, some(inner)) => :lifted(inner)
    (:unnamed, none) => :member(name: field.name, is_tagged: false)
  }
}

pub data Flattened {
  members: List<Member> = [],            // Every field that competes for a name, shallowest first.
  embedded: List<(TypeId, Chain)> = [],  // The structs that they were lifted from.
}

pub fn flatten(graph: Graph, root: TypeId) -> Flattened {
  var found = Flattened {}, opened = Set<TypeId>(), waiting = Deque<(TypeId, Chain)>()
  waiting.push_back((root, []))
  while waiting.pop_front() is some((struct_id, through)) {
    if not through.is_empty() { found.embedded.push((struct_id, through)) }
    :struct(fields) = graph.go_type(struct_id).shape else continue  // C's fields aren't known.

    // As in encoding/json, a struct that's reached twice offers its own fields twice, but what it
    // embeds only once. So those deeper fields don't cancel, and are published, even though Go's
    // selectors find them ambiguous.
    is_first_visit = not opened.has(struct_id)
    opened.add(struct_id)

    for field in fields {
      match role_of(graph, graph.field(field)) {
        :ignored => {}
        :lifted(inner) => if is_first_visit { waiting.push_back((inner, through + [field])) }
        :member(name, is_tagged) => found.members.push(Member { name, through, field, is_tagged })
      }
    }
  }

  found
}

// Returns each member's fate, in the same order.
pub fn fates(competing: [Member]) -> List<Fate> {
  contest.settle(competing.map(member => {
    Contender { name: member.name, depth: member.through.size, is_tagged: member.is_tagged }
  }))
}
