// Works out a struct's members: its own fields, and those lifted from the structs that it embeds.
import ./contest { Contender, Fate }
import ./embedding { Source, are_distinct, declared_fields, embedded_struct, stands_for }
import ./encoding_rules {
  competes, competes_as, declares_each_field_once, fields_of, lifted_through,
}
import ./go_types { Chain, FieldId, Graph, TypeId }

pub data Member {
  name: Text,      // The name that it wants in the JSON.
  through: Chain,  // The embedded fields that it's lifted through.
  field: FieldId,
  is_tagged: Bool,
}

pub fn Member.chain(self) -> Chain { @through + [@field] }

pub fn Member.is_behind_pointer(self, graph: Graph) -> Bool {
  @through.any(id => graph.go_type(graph.field(id).type_id).shape is :pointer(_))
}

pub data Flattened {
  members: List<Member>,   // Every field that competes for a name, shallowest first.
  embedded: List<Source>,  // The structs that they were lifted from.
}

pub spec fn is_member_of(graph: Graph, root: TypeId, member: Member) -> Bool {
  lifted_through(graph, root, member.through) is some(owner)
    and fields_of(graph, owner).has(member.field)
    and competes_as(graph, member.field, member.name, member.is_tagged)
}

spec fn are_offered_once(members: [Member]) -> Bool {
  every j in 0..members.size {
    every i in 0..j {
      members[i].field != members[j].field or members[i].through.last() != members[j].through.last()
    }
  }
}

pub fn flatten(graph: Graph, root: TypeId) -> Flattened {
  // Each member is a real field at the end of a real route, and wants the name that Go gives it.
  claim every member in result.members { is_member_of(graph, root, member) }
  claim every source in result.embedded {
    source.through.size > 0 and lifted_through(graph, root, source.through) == source.type_id
  }

  // No route leads to a field that's missed, or that competes at more than its true depth.
  claim every route: Chain {
    if lifted_through(graph, root, route) is some(owner) {
      every field in fields_of(graph, owner) {
        if competes(graph, field) {
          any member in result.members {
            member.field == field and stands_for(member.through, route)
          }
        }
      }
    }
  }

  // No embedded struct is missed.
  claim every route: Chain {
    if route.size > 0 and lifted_through(graph, root, route) is some(id) {
      any source in result.embedded { source.type_id == id }
    }
  }

  // A field can only cancel itself if two different fields embed its struct.
  claim if declares_each_field_once(graph) { are_offered_once(result.members) }

  var sources = embedding.sources_of(graph, root)
  members = members_of(graph, sources)
  _ = sources.remove(0)
  Flattened { members, embedded: sources }
}

spec fn offers(members: [Member], through: [FieldId], field: FieldId) -> Bool {
  any member in members { member.field == field and member.through == through }
}

fn members_of(graph: Graph, sources: [Source]) -> List<Member> {
  claim every member in result {
    competes_as(graph, member.field, member.name, member.is_tagged) and any source in sources {
      member.through == source.through and fields_of(graph, source.type_id).has(member.field)
    }
  }

  claim every source in sources {
    every field in fields_of(graph, source.type_id) {
      if competes(graph, field) { offers(result, source.through, field) }
    }
  }

  claim if declares_each_field_once(graph) and are_distinct(sources) { are_offered_once(result) }

  var members = List<Member>()
  for at, source in sources {
    invariant every member in members {
      competes_as(graph, member.field, member.name, member.is_tagged) and any i in 0..at {
        member.through == sources[i].through
          and fields_of(graph, sources[i].type_id).has(member.field)
      }
    }

    members.append(own_members(graph, source))
  }

  members
}

fn own_members(graph: Graph, source: Source) -> List<Member> {
  claim every member in result {
    member.through == source.through
      and fields_of(graph, source.type_id).has(member.field)
      and competes_as(graph, member.field, member.name, member.is_tagged)
  }

  claim every field in fields_of(graph, source.type_id) {
    if competes(graph, field) { offers(result, source.through, field) }
  }

  claim if declares_each_field_once(graph) { are_offered_once(result) }

  declared_fields(graph, source.type_id).filter_map(id => member_for(graph, source, id))
}

fn member_for(graph: Graph, source: Source, id: FieldId) -> Member? {
  claim (result is not none) == competes(graph, id)
  claim if result is some(member) {
    member.field == id
      and member.through == source.through
      and competes_as(graph, id, member.name, member.is_tagged)
  }

  field = graph.field(id)
  is_struct = embedded_struct(graph, field) is not none

  // An embedded struct is published even if its type isn't exported.
  if not field.is_exported and not is_struct { return none }

  match field.tag {
    :skipped => none
    :named(name) => Member { name, through: source.through, field: id, is_tagged: true }
    :unnamed if is_struct => none
    :unnamed => Member { name: field.name, through: source.through, field: id, is_tagged: false }
  }
}

pub spec fn outranks(a: Member, b: Member) -> Bool {
  a.name == b.name
    and (a.through.size < b.through.size
      or (a.through.size == b.through.size and a.is_tagged and not b.is_tagged))
}

pub spec fn ties(a: Member, b: Member) -> Bool {
  a.name == b.name and a.through.size == b.through.size and a.is_tagged == b.is_tagged
}

// Returns each member's fate, in the same order.
pub fn fates(competing: [Member]) -> List<Fate> {
  claim result.size == competing.size
  claim every at, member in competing {
    match result[at] {
      :published => every i, other in competing {
        if i != at and other.name == member.name { outranks(member, other) }
      }
      :canceled(by) => by < competing.size
        and by != at
        and ties(competing[by], member)
        and not any other in competing { outranks(other, member) }
      :hidden(by) => by < competing.size and outranks(competing[by], member)
    }
  }

  contest.settle(competing.map(member => {
    Contender { name: member.name, depth: member.through.size, is_tagged: member.is_tagged }
  }))
}
