// Settles which of the fields that want the same JSON name gets it.

// A field that wants a name. Its depth is the number of embedded structs that it's lifted through.
pub data Contender { name: Text, depth: Size, is_tagged: Bool }

// `by` is another contender's position in the list.
pub type Fate =
  | published
  | canceled(by: Size)  // It ties for the name, so nobody gets it.
  | hidden(by: Size)    // Another contender outranks it.

// The shallower field wins, and at the same depth a tagged one beats an untagged one.
pub spec fn beats(a: Contender, b: Contender) -> Bool {
  a.name == b.name
    and (a.depth < b.depth or (a.depth == b.depth and a.is_tagged and not b.is_tagged))
}

pub spec fn is_beaten(contenders: [Contender], at: Int) -> Bool {
  0 <= at < contenders.size and any other in contenders { beats(other, contenders[at]) }
}

pub spec fn beats_every_rival(contenders: [Contender], at: Int) -> Bool {
  0 <= at < contenders.size and every i, other in contenders {
    if i != at and other.name == contenders[at].name { beats(contenders[at], other) }
  }
}

// Lower is better.
fn Contender.rank(self) -> Int {
  2 * @depth + if @is_tagged { 0 } else { 1 }
}

// The first contender that has the best rank for a name, and another with that rank if there is
// one.
type Lead { first: Size, tied: Size? = none }

// Whether `lead` is right for `name`, among the first `count` contenders.
spec fn is_lead(lead: Lead, name: Str, contenders: [Contender], count: Int) -> Bool {
  if not lead.first < count <= contenders.size { return false }
  best = contenders[lead.first]
  best.name == name
    and (if lead.tied is some(at) { at < count and at != lead.first and contenders[at] == best })
    and every i in 0..count {
      if i != lead.first and contenders[i].name == name {
        beats(best, contenders[i]) or (lead.tied is not none and contenders[i] == best)
      }
    }
}

fn leads_by_name(contenders: [Contender]) -> Map<Text, Lead> {
  claim every contender in contenders { result.has(contender.name) }
  claim every name, lead in result { is_lead(lead, name, contenders, contenders.size) }

  var leads = Map<Text, Lead>()
  for at, contender in contenders {
    invariant every i in 0..at { leads.has(contenders[i].name) }
    invariant every name, lead in leads { is_lead(lead, name, contenders, at) }

    leads[contender.name] = match leads.get(contender.name) {
      some(lead) if contenders[lead.first].rank() < contender.rank() => lead
      some(lead) if contenders[lead.first].rank() == contender.rank() => Lead { ..lead, tied: at }
      else => Lead { first: at }
    }
  }

  leads
}

// Returns each contender's fate, in the same order.
pub fn settle(contenders: [Contender]) -> List<Fate> {
  claim result.size == contenders.size
  claim every at, fate in result { (fate is :published) == beats_every_rival(contenders, at) }
  claim every at, fate in result { (fate is :hidden(_)) == is_beaten(contenders, at) }

  // The field that's blamed really is the cause.
  claim every at, fate in result {
    match fate {
      :published => true
      :canceled(by) => by < contenders.size and by != at and contenders[by] == contenders[at]
      :hidden(by) => by < contenders.size and beats(contenders[by], contenders[at])
    }
  }

  // No name goes to two fields.
  claim every i, a in contenders {
    every j, b in contenders {
      if i != j and a.name == b.name { result[i] is not :published or result[j] is not :published }
    }
  }

  // No name vanishes in silence: what hides a field is itself either published or canceled.
  claim every fate in result {
    if fate is :hidden(by) { by < result.size and result[by] is not :hidden(_) }
  }

  leads = leads_by_name(contenders)
  List.filled_by(contenders.size, at => {
    lead = leads.get(contenders[at].name) else panic("every name has a lead")
    lead.fate_of(at, contenders)
  })
}

fn Lead.fate_of(self, at: Size, contenders: [Contender]) -> Fate {
  if contenders[@first].rank() < contenders[at].rank() { return :hidden(by: @first) }
  tied = @tied else return :published
  :canceled(by: if at == @first { tied } else { @first })
}
