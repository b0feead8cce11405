// Works out where each review stands. That's done after the audits, so it can't change their rows.
import ./approvals { SignOffs, lists_stamp }
import ./audit { Audit }
import ./go_types { Graph, TypeId }
import ./reviews { Review }
import ./stamps { Stamp }

// Where a review stands, if it's one that can be signed off.
pub type Standing = signed_off | due(today: Stamp, listed: List<Text>)

pub type Ledger {
  by_type: Map<TypeId, Standing>,   // Each type is stamped once, however many rows it has.
  pub readonly unused: List<Text>,  // The listed types with no row that could be signed off.
}

// Returns none for a review that can't be signed off.
pub fn Ledger.standing(self, review: Review) -> read Standing? {
  if not review.can_be_signed_off() { return none }
  @by_type.get(review.place.type_id)
}

pub fn Ledger.clears(self, review: Review) -> Bool { @standing(review) is some(:signed_off) }

spec fn name_of(graph: Graph, id: TypeId) -> Text {
  go_type = graph.types.get(Int(id)) else return ""
  go_type.name
}

// Whether the list signs off a review, if `today` is its type's stamp.
pub spec fn is_signed_off(graph: Graph, listed: SignOffs, review: Review, today: Stamp) -> Bool {
  review.obstacle is none
    and lists_stamp(listed, name_of(graph, review.place.type_id), today.digits)
}

pub fn judge(graph: Graph, audits: [Audit], listed: SignOffs) -> Ledger {
  claim every audited in audits {
    every review in audited.to_review {
      result.clears(review)
        == is_signed_off(graph, listed, review, stamps.of_type(graph, review.place.type_id))
    }
  }

  claim every name: Text {
    result.unused.has(name)
      == (listed.has(name) and not any audited in audits {
        any review in audited.to_review {
          review.obstacle is none and name_of(graph, review.place.type_id) == name
        }
      })
  }

  ids = types_to_stamp(audits)
  Ledger { by_type: standings(graph, ids, listed), unused: unused_names(graph, ids, listed) }
}

fn standings(graph: Graph, ids: Set<TypeId>, listed: SignOffs) -> Map<TypeId, Standing> {
  claim every id: TypeId {
    (result.get(id) is some(:signed_off))
      == (ids.has(id) and lists_stamp(listed, name_of(graph, id), stamps.of_type(graph, id).digits))
  }

  var by_type = Map<TypeId, Standing>()
  for id in ids { by_type[id] = standing_of(graph, id, listed) }
  by_type
}

fn unused_names(graph: Graph, ids: Set<TypeId>, listed: SignOffs) -> List<Text> {
  claim every name: Text {
    result.has(name) == (listed.has(name) and not any id in ids { name_of(graph, id) == name })
  }

  var used = Set<Text>()
  for id in ids { used.add(graph.go_type(id).name) }
  listed.keys().filter(name => not used.has(name))
}

fn types_to_stamp(audits: [Audit]) -> Set<TypeId> {
  claim every id: TypeId {
    result.has(id) == any audited in audits {
      any review in audited.to_review { review.place.type_id == id and review.obstacle is none }
    }
  }

  var ids = Set<TypeId>()
  for audited in audits {
    for review in audited.to_review {
      if review.can_be_signed_off() { ids.add(review.place.type_id) }
    }
  }

  ids
}

fn standing_of(graph: Graph, id: TypeId, listed: SignOffs) -> Standing {
  claim (result is :signed_off)
    == lists_stamp(listed, name_of(graph, id), stamps.of_type(graph, id).digits)

  today = stamps.of_type(graph, id)
  signed = listed.get(graph.go_type(id).name) else return :due(today, [])
  if signed.has(today.digits) { :signed_off } else { :due(today, signed.keys()) }
}
