// Works out where each review stands. That's done after the audits, so it can't change their rows.
import ./approvals { SignOffs }
import ./audit { Audit }
import ./go_types { Graph, TypeId }
import ./reviews { Review }
import ./stamps { Stamp }

// Where a review stands, if it's one that can be signed off.
pub type Standing = signed_off | due(today: Stamp, listed: List<Text>)

pub type Ledger {
  by_type: Map<TypeId, Standing>,   // Each type is stamped once, however many rows it has.
  pub readonly unused: List<Text>,  // The listed types with no row that could be signed off.
}

// Returns none for a review that can't be signed off.
pub fn Ledger.standing(self, review: Review) -> read Standing? {
  if has_obstacle(review) { return none }
  @by_type.get(review.place.type_id)
}

pub fn Ledger.clears(self, review: Review) -> Bool { @standing(review) is some(:signed_off) }

// Whether the review's details name an interface, C, or a type that can't be encoded.
fn has_obstacle(review: Review) -> Bool {
  review.opacity is not none or review.encoders.any(encoder => encoder.called is :unknown)
}

pub fn judge(graph: Graph, audits: [Audit], listed: SignOffs) -> Ledger {
  var by_type = Map<TypeId, Standing>()
  for audited in audits {
    for review in audited.to_review {
      id = review.place.type_id
      if by_type.has(id) or has_obstacle(review) { continue }
      if graph.go_type(id).is_named() { by_type[id] = standing_of(graph, id, listed) }
    }
  }

  names = Set.of(by_type.map((id, _) => graph.go_type(id).name))
  Ledger { by_type, unused: listed.keys().filter(name => not names.has(name)) }
}

fn standing_of(graph: Graph, id: TypeId, listed: SignOffs) -> Standing {
  today = stamps.of_type(graph, id)
  signed = listed.get(graph.go_type(id).name) else return :due(today, [])
  if signed.has(today.digits) { :signed_off } else { :due(today, signed.keys()) }
}
