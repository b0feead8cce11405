// Picks out the places whose JSON can't be worked out from their types.
import ./expansion { Place }
import ./go_types { Encoder, GoType, Graph, Opacity }

// `encoders` are the methods that may write the value. `opacity` is what's in the way if none does.
pub data Review { place: Place, encoders: List<Encoder> = [], opacity: Opacity? = none }

pub spec fn needs_review(go_type: GoType) -> Bool {
  go_type.encoders.size > 0 or go_type.shape is :opaque(_)
}

fn review_of(place: Place, go_type: GoType) -> Review? {
  // An interface only declares its methods, so there are none to read.
  if go_type.shape is :opaque(:interface) { return Review { place, opacity: :interface } }

  // What comes after a method that's always called is never reached, so nobody need read it.
  encoders = go_type.encoders
  if encoders.find_where(encoder => encoder.called is :always) is some(last) {
    return Review { place, encoders: encoders[..last + 1] }
  }

  if go_type.shape is :opaque(opacity) { return Review { place, encoders, opacity } }
  if encoders.is_empty() { none } else { Review { place, encoders } }
}

pub fn find(graph: Graph, places: [Place]) -> List<Review> {
  claim every place in places {
    if graph.types.get(Int(place.type_id)) is some(go_type) {
      needs_review(go_type) == any review in result { review.place == place }
    }
  }

  var found = List<Review>()
  for place in places {
    if review_of(place, graph.go_type(place.type_id)) is some(review) { found.push(review) }
  }

  found
}
