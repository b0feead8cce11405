// Writes audits out for a person to read: a table for each published type, and then a summary.
import ./audit { Audit, CheckedKey, Verdict }
import ./expansion { Dropped, Use }
import ./go_types { Called, Encoder, FieldId, GoType, Graph, Opacity }
import ./key_paths { Step }
import ./reviews { Obstacle, Review }
import ./sign_offs { Ledger, Standing }
import ./tables

// A status, a key and an explanation.
type Row = List<Text>

// `root` is the published type's name, which begins each chain.
type Writer { graph: read Graph, ledger: read Ledger, root: Str }

pub fn section(graph: Graph, audited: Audit, ledger: Ledger) -> Text {
  writer = Writer { graph, ledger, root: audited.type_name.name }
  rows = audited.keys.flat_map(checked => writer.key_rows(checked))
    + audited.lost.flat_map(field => writer.dropped_rows("lost", field, "cancels with"))
    + audited.hidden.flat_map(field => writer.dropped_rows("hidden", field, "outranked by"))
    + audited.to_review.flat_map(review => writer.review_rows(review))
    + audited.unused.map(path => row("unused", path, "approved, but no field was found for it"))

  "{audited.type_name.import_path}.{writer.root}\n{tables.format(rows)}"
}

fn row(status: Str, path: [Step], explanation: Str) -> Row {
  ["  {status}", if path.is_empty() { "(whole value)" } else { key_paths.text(path) }, explanation]
}

fn detail(explanation: Str) -> Row { ["", "", "  {explanation}"] }

fn Writer.origin(self, chain: [FieldId]) -> Text {
  last = chain.last() else return @root
  "{@graph.selector(@root, chain)} ({@graph.field(last).position})"
}

fn Writer.key_rows(self, checked: CheckedKey) -> List<Row> {
  key = checked.key
  status = if checked.is_approved { "approved" } else { "UNAPPROVED" }
  var rows: List<Row> = [row(status, key.path, @origin(key.chain))]
  if key.repeats is some(outer) {
    rows.push(detail("repeats the keys of {key_paths.object_text(outer)}"))
  }

  if not checked.is_approved and not key.chain.is_empty() {
    for id in key.chain[..key.chain.size - 1] {
      field = @graph.field(id)
      kind = if field.is_embedded { "embedded" } else { "field" }
      rows.push(detail("through {kind} {field.name} ({field.position})"))
    }
  }

  for pin in checked.unmatched_pins { rows.push(detail("approved only for {pin}")) }
  rows
}

fn Writer.dropped_rows(self, status: Str, field: Dropped, relation: Str) -> List<Row> {
  [row(status, field.path, @origin(field.chain)), detail("{relation} {@origin(field.rival)}")]
}

table use_prefix(used_as: Use) -> Str {
  :value    => ""
  :embedded => "embedded "
  :map_key  => "the key type "
}

table caveat(called: Called, is_up_to_c: Bool) -> Str {
  :not_at_all     | _     => ", which encoding/json doesn't call"
  _               | true  => ", which a type from C may cancel or outrank"
  :if_addressable | false => ", which is skipped for a value with no address"
  :always         | false => ""
}

table why_opaque(opacity: Opacity) -> Str {
  :interface   => "is an interface, so its keys depend on what it holds"
  :unsupported => "can't be encoded as JSON"
  :from_c      => "comes from C, so its fields aren't known"
}

fn Writer.review_rows(self, review: Review) -> List<Row> {
  place = review.place
  go_type = @graph.go_type(place.type_id)
  subject = "{use_prefix(place.used_as)}{go_type.name}"
  var rows: List<Row> = [row("REVIEW", place.path, @origin(place.chain))]
  for encoder in review.encoders { rows += encoder_rows(subject, go_type, encoder) }
  if review.obstacle is some(obstacle) { rows += @obstacle_rows(subject, obstacle) }
  if @ledger.standing(review) is some(standing) { rows += standing_rows(go_type.name, standing) }
  rows
}

fn Writer.obstacle_rows(self, subject: Str, obstacle: Obstacle) -> List<Row> {
  match obstacle {
    :opaque(opacity) => [detail("{subject} {why_opaque(opacity)}")]
    :method_from_c(sources) => sources.map(id => {
      field = "embedded {@graph.field(id).name} ({@graph.field(id).position})"
      detail("{subject} may get an encoding method from {field}, which depends on C")
    })
    :depends_on_c => [
      detail("{subject} depends on C, which could change the method or fields that write it"),
    ]
    :unnamed | :invalid_part => []
  }
}

fn standing_rows(name: Str, standing: Standing) -> List<Row> {
  :due(today, listed) = standing else return [detail("signed off")]
  var rows: List<Row> = [detail("covers {today.files.join(", ")}")]
  for digits in listed { rows.push(detail("signed off only for {digits}")) }
  rows.push(detail("to sign off: reviewed {name} = {today.digits}"))
  rows
}

fn encoder_rows(subject: Str, go_type: GoType, encoder: Encoder) -> List<Row> {
  method = "({encoder.receiver}).{encoder.method} ({encoder.position})"
  ending = caveat(encoder.called, is_up_to_c: go_type.is_method_up_to_c(encoder.method))
  var rows: List<Row> = [detail("{subject} has the method {method}{ending}")]
  if encoder.is_promoted and encoder.called is not :not_at_all {
    rows.push(detail("that method comes from an embedded field, and leaves out the other fields"))
  }

  rows
}

pub fn unused_sign_offs(ledger: Ledger) -> Text {
  ledger.unused.map(name => "unused sign-off: {name}\n").join("")
}

table headline(verdict: Verdict) -> Str {
  :passed       => "PASSED"
  :needs_review => "NEEDS REVIEW"
  :failed       => "FAILED"
}

pub fn summary(audits: [Audit], ledger: Ledger) -> Text {
  claim result.starts_with("PASSED") == (audit.verdict(audits, ledger) is :passed)
  claim result.starts_with("FAILED") == (audit.verdict(audits, ledger) is :failed)

  keys = audits.sum(audited => audited.keys.size)
  unapproved = audits.sum(audited => audited.keys.count(checked => not checked.is_approved))
  lost = audits.sum(audited => audited.lost.size)
  signed_off = audits.sum(audited => audited.to_review.count(review => ledger.clears(review)))
  to_review = audits.sum(audited => audited.to_review.size) - signed_off
  var counts: List<Text> = [
    keys.with_noun("key", "keys"),
    "{unapproved.with_commas()} unapproved",
    lost.with_noun("lost field", "lost fields"),
    "{to_review.with_commas()} to review by hand",
  ]

  if signed_off > 0 { counts.push("{signed_off.with_commas()} signed off") }
  "{headline(audit.verdict(audits, ledger))}: {counts.join(", ")}\n"
}
