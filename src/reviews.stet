// Picks out the places whose JSON can't be worked out from their types, and decides which of those
// reviews can be signed off.
import ./expansion { Place }
import ./go_types { Encoder, FieldId, GoType, Graph, Opacity }
import ./routes { calls_method }

// `encoders` are the methods that may write the value.
pub data Review { place: Place, encoders: List<Encoder>, obstacle: Obstacle? }

// Why a review can't be signed off. If there are several reasons, it has the first of these.
pub type Obstacle =
  | opaque(Opacity)
  | method_from_c(List<FieldId>)  // These embedded fields may bring it a method that can't be seen.
  | depends_on_c                  // C could change which method or fields write the value.
  | unnamed                       // It has no declaration to stamp.
  | invalid_part                  // A stamp could miss some of the types in its arguments.

pub fn Review.can_be_signed_off(self) -> Bool { @obstacle is none }

pub spec fn needs_review(go_type: GoType) -> Bool {
  go_type.encoders.size > 0
    or (go_type.up_to_c is some(c) and c.method_sources.size > 0)
    or go_type.shape is :opaque(_)
}

spec fn is_opaque_or_up_to_c(review: Review) -> Bool {
  review.obstacle is some(:opaque(_) | :method_from_c(_) | :depends_on_c)
}

pub fn find(graph: Graph, places: [Place]) -> List<Review> {
  claim every place in places {
    if graph.types.get(Int(place.type_id)) is some(go_type) {
      needs_review(go_type) == any review in result { review.place == place }
    }
  }

  // Only a type that a stamp can cover in full is signed off, and no other is refused in silence.
  claim every review in result {
    graph.types.get(Int(review.place.type_id)) is some(go_type)
      and (review.obstacle is none)
        == (go_type.declarations.size > 0
          and not go_type.has_invalid_part
          and not is_opaque_or_up_to_c(review))
  }

  // Where C's fields could reach the feed, the review says so, whatever methods the type has.
  claim every review in result {
    if graph.types.get(Int(review.place.type_id)) is some(go_type)
        and go_type.up_to_c is some(c)
        and c.fields {
      is_opaque_or_up_to_c(review) or match review.place.used_as {
        :value => calls_method(graph, review.place)
        :embedded => false
        :map_key => true
      }
    }
  }

  var found = List<Review>()
  for place in places {
    if review_of(place, graph.go_type(place.type_id)) is some(review) { found.push(review) }
  }

  found
}

fn review_of(place: Place, go_type: GoType) -> Review? {
  may_have_method = not go_type.encoders.is_empty() or not go_type.method_sources().is_empty()
  if not may_have_method and go_type.shape is not :opaque(_) { return none }

  encoders = encoders_to_read(go_type)
  Review { place, encoders, obstacle: obstacle_at(place, go_type, encoders) }
}

fn encoders_to_read(go_type: GoType) -> [Encoder] {
  // An interface only declares its methods, so there are none to read.
  if go_type.shape is :opaque(:interface) { return [] }

  // What comes after a method that's always called is never reached, so nobody need read it.
  encoders = go_type.encoders
  last = encoders.find_where(encoder => is_always_called(go_type, encoder)) else return encoders
  encoders[..last + 1]
}

fn is_always_called(go_type: GoType, encoder: Encoder) -> Bool {
  go_type.is_sure_to_call(encoder, is_addressable: false)
}

fn obstacle_at(place: Place, go_type: GoType, encoders: [Encoder]) -> Obstacle? {
  if not encoders.any(encoder => is_always_called(go_type, encoder)) {
    if go_type.shape is :opaque(opacity) { return :opaque(opacity) }
    sources = go_type.method_sources()
    if not sources.is_empty() { return :method_from_c(sources) }
  }

  if depends_on_c(place, go_type) { return :depends_on_c }
  if not go_type.is_named() { return :unnamed }
  if go_type.has_invalid_part { :invalid_part } else { none }
}

fn depends_on_c(place: Place, go_type: GoType) -> Bool {
  c = go_type.up_to_c else return false
  match place.used_as {
    :embedded => not c.methods.is_empty() or c.fields
    :map_key => c.methods.has("MarshalText") or c.is_string
    :value => {
      // This is the order that encoding/json tries them in.
      for method in ["MarshalJSON", "MarshalText"] {
        if c.methods.has(method) { return true }
        if calls(place, go_type, method) { return false }
      }

      c.fields
    }
  }
}

fn calls(place: Place, go_type: GoType, method: Str) -> Bool {
  go_type.encoders.any(encoder => {
    encoder.method == method and go_type.is_sure_to_call(encoder, place.is_addressable)
  })
}
