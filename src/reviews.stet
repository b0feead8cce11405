// Picks out the places whose JSON can't be worked out from their types.
import ./expansion { Place }
import ./go_types { Encoder, GoType, Graph, Opacity }
import ./routes { calls_method }

// `encoders` are the methods that may write the value. `opacity` is what's in the way if none does.
pub data Review {
  place: Place,
  encoders: List<Encoder> = [],
  opacity: Opacity? = none,
  depends_on_c: Bool = false,
}

// Whether `encoders` or `opacity` names an interface, C, or a type that can't be encoded.
pub fn Review.names_obstacle(self) -> Bool {
  @opacity is not none or @encoders.any(encoder => encoder.called is :unknown)
}

pub spec fn needs_review(go_type: GoType) -> Bool {
  go_type.encoders.size > 0 or go_type.shape is :opaque(_)
}

// Whether C could change which method or fields write the type at this place.
fn depends_on_c(place: Place, go_type: GoType) -> Bool {
  c = go_type.up_to_c
  match place.used_as {
    :embedded => c.json_method or c.text_method or c.fields
    :map_key => c.text_method or c.is_string
    :value => {
      // This is the order that encoding/json tries them in.
      if c.json_method { return true }
      if calls(place, go_type, "MarshalJSON") { return false }
      c.text_method or (c.fields and not calls(place, go_type, "MarshalText"))
    }
  }
}

fn calls(place: Place, go_type: GoType, method: Str) -> Bool {
  go_type.encoders.any(encoder => {
    encoder.method == method and encoder.is_sure_to_be_called(place.is_addressable)
  })
}

fn review_of(place: Place, go_type: GoType) -> Review? {
  // An interface only declares its methods, so there are none to read.
  if go_type.shape is :opaque(:interface) { return Review { place, opacity: :interface } }

  // What comes after a method that's always called is never reached, so nobody need read it.
  encoders = go_type.encoders
  review = Review { place, depends_on_c: depends_on_c(place, go_type) }
  if encoders.find_where(encoder => encoder.called is :always) is some(last) {
    return Review { ..review, encoders: encoders[..last + 1] }
  }

  if go_type.shape is :opaque(opacity) { return Review { ..review, encoders, opacity } }
  if encoders.is_empty() { none } else { Review { ..review, encoders } }
}

pub fn find(graph: Graph, places: [Place]) -> List<Review> {
  claim every place in places {
    if graph.types.get(Int(place.type_id)) is some(go_type) {
      needs_review(go_type) == any review in result { review.place == place }
    }
  }

  // Where C's fields could reach the feed, the review says so, whatever methods the type has.
  claim every review in result {
    if graph.types.get(Int(review.place.type_id)) is some(go_type) and go_type.up_to_c.fields {
      review.depends_on_c or review.opacity is not none or match review.place.used_as {
        :value => calls_method(graph, review.place)
        :embedded => false
        :map_key => true
      }
    }
  }

  var found = List<Review>()
  for place in places {
    if review_of(place, graph.go_type(place.type_id)) is some(review) { found.push(review) }
  }

  found
}
