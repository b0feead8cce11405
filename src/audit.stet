// Compares a published type's keys with its approved ones, and decides whether the audit passes.
import ./approvals { Approval }
import ./expansion { Dropped, Expansion, Key }
import ./go_types { Graph }
import ./key_paths { KeyPath }
import ./loader { TypeName }
import ./reviews { Review }

pub data CheckedKey { key: Key, is_approved: Bool }

pub data Audit {
  type_name: TypeName,
  keys: List<CheckedKey>,
  lost: List<Dropped>,
  hidden: List<Dropped>,
  to_review: List<Review>,
  unused: List<KeyPath>,  // Approved, but not found, so a new field could take one unnoticed.
}

pub fn compare(graph: Graph, found: Expansion, approval: Approval) -> Audit {
  // Every key is kept with its chain, and is approved only if its whole path is on the list.
  claim result.keys.size == found.keys.size
  claim every at, key in found.keys {
    result.keys[at].key == key and result.keys[at].is_approved == approval.keys.has(key.path)
  }

  // Nothing on the list can silence a lost field or an encoding method.
  claim result.lost == found.lost and result.hidden == found.hidden
  claim every place in found.places {
    if graph.types.get(Int(place.type_id)) is some(go_type) and reviews.needs_review(go_type) {
      any review in result.to_review { review.place == place }
    }
  }

  paths = Set.of(found.keys.map(key => key.path))
  Audit {
    type_name: approval.type_name,
    keys: found.keys.map(key => CheckedKey { key, is_approved: approval.keys.has(key.path) }),
    lost: found.lost,
    hidden: found.hidden,
    to_review: reviews.find(graph, found.places),
    unused: approval.keys.difference(paths).keys(),
  }
}

pub type Verdict = passed | needs_review | failed

pub fn verdict(audits: [Audit]) -> Verdict {
  claim (result is :failed) == any audit in audits {
    any checked in audit.keys { not checked.is_approved }
  }

  claim (result is :passed) == every audit in audits {
    audit.to_review.size == 0 and every checked in audit.keys { checked.is_approved }
  }

  if audits.any(audit => audit.keys.any(checked => not checked.is_approved)) { return :failed }
  if audits.any(audit => not audit.to_review.is_empty()) { :needs_review } else { :passed }
}
