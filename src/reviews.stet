// Picks out the places whose JSON can't be worked out from their types.
import ./expansion { Place }
import ./go_types { Encoder, GoType, Graph, Opacity }

pub type Reason = encoders(List<Encoder>) | opaque(Opacity)
pub data Review { place: Place, reason: Reason }

pub spec fn needs_review(go_type: GoType) -> Bool {
  go_type.encoders.size > 0 or go_type.shape is :opaque(_)
}

fn reason_for(go_type: GoType) -> Reason? {
  if go_type.shape is :opaque(opacity) { return :opaque(opacity) }
  if go_type.encoders.is_empty() { return none }

  // Those after a method that's always called are never reached, so nobody need read them.
  last = go_type.encoders.find_where(encoder => encoder.called is :always)
    else return :encoders(go_type.encoders)
  :encoders(go_type.encoders[..last + 1])
}

pub fn find(graph: Graph, places: [Place]) -> List<Review> {
  claim every place in places {
    if graph.types.get(Int(place.type_id)) is some(go_type) {
      needs_review(go_type) == any review in result { review.place == place }
    }
  }

  var found = List<Review>()
  for place in places {
    if reason_for(graph.go_type(place.type_id)) is some(reason) {
      found.push(Review { place, reason })
    }
  }

  found
}
