// Picks out the places whose JSON can't be worked out from their types.
import ./expansion { Place }
import ./go_types { Encoder, GoType, Graph, Opacity }

pub type Reason = encoder(Encoder) | opaque(Opacity)
pub data Review { place: Place, reason: Reason }

pub spec fn needs_review(go_type: GoType) -> Bool {
  go_type.encoders.size > 0 or go_type.shape is :opaque(_)
}

fn reason_for(go_type: GoType) -> Reason? {
  if go_type.shape is :opaque(opacity) { return :opaque(opacity) }
  :encoder(try go_type.encoders.first())
}

pub fn find(graph: Graph, places: [Place]) -> List<Review> {
  claim every place in places {
    if graph.types.get(Int(place.type_id)) is some(go_type) {
      needs_review(go_type) == any review in result { review.place == place }
    }
  }

  var found = List<Review>()
  for place in places {
    if reason_for(graph.go_type(place.type_id)) is some(reason) {
      found.push(Review { place, reason })
    }
  }

  found
}
