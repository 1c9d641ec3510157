// The ledger: every source that there has been, and the rules for adding an entry.
pub module

part proofs/agreement

import time { Date }
import ./counts
import ./entries { Disposal, Entry, Id, Part, Receipt, Split }
import ./portions
import ./shares { Share }

pub type Fate = held | split(Date) | disposed(Date)

// A source that was received, or split off one, on the date `since`.
pub data Source { receipt: Frozen<Receipt>, share: Share, since: Date, fate: Fate = :held }

// On the day of a split, the parts have taken the source's place. On the day of its disposal, a
// source still counts.
pub fn Source.is_held_on(self, date: Date) -> Bool {
  claim result
    == not (date < @since
      or (@fate is :split(on) and date >= on)
      or (@fate is :disposed(on) and date > on))

  @since <= date and match @fate {
    :held => true
    :split(on) => date < on
    :disposed(on) => date <= on
  }
}

pub type Refusal =
  | unknown(Id)
  | id_in_use(Id)
  | already_split(Id, Date)
  | already_disposed(Id, Date)
  | not_held_until(Id, Date)
  | too_long_before_reference(Id)
  | nothing_left(Id, Date, becquerels: F64)  // That's all that it has of its parent on that date.

// The sources are in the order of their entries.
pub type Ledger { pub readonly sources: Map<Id, Source> = Map() }
  // No source is held before its material arrived, which is what lets it be measured.
  claim every _, source in @sources { source.receipt.date <= source.since }

  // No source is forgotten, and one that was split or disposed of never changes again.
  claim every method {
    every id, source in old @sources {
      @sources.has(id) and (source.fate is :held or identical(@sources[id], source))
    }
  }

pub fn Ledger.new() -> Ledger { Ledger {} }

spec fn is_available(ledger: Ledger, id: Id, date: Date) -> Bool {
  ledger.sources.get(id) is some(source) and source.fate is :held and source.since <= date
}

spec fn are_new(ledger: Ledger, parts: [Part]) -> Bool {
  every i, part in parts {
    not ledger.sources.has(part.id) and every j in 0..i { parts[j].id != part.id }
  }
}

spec fn can_split(ledger: Ledger, split: Split) -> Bool {
  whole = ledger.sources.get(split.id) else return false
  is_available(ledger, split.id, split.date)
    and are_new(ledger, split.parts)
    and portions.fit(whole.share, whole.receipt.certificate.plain_decay(split.date), split.parts)
}

spec fn accepts(ledger: Ledger, entry: Entry) -> Bool {
  match entry {
    :receipt(receipt) =>
      not ledger.sources.has(receipt.id) and receipt.certificate.is_computable_on(receipt.date)
    :split(split) => can_split(ledger, split)
    :disposal(disposal) => is_available(ledger, disposal.id, disposal.date)
  }
}

// Every source but this one is as it was.
spec fn leaves_others_alone(before: Ledger, after: Ledger, id: Id) -> Bool {
  every other, source in before.sources {
    other == id or identical(after.sources.get(other), some(source))
  }
}

// The one new source holds all that the receipt describes, from its date.
spec fn was_received(before: Ledger, after: Ledger, receipt: Receipt) -> Bool {
  source = after.sources.get(receipt.id) else return false
  identical(source.receipt, Frozen.of(receipt))
    and source.share.numerator.value() == source.share.denominator.value()
    and source.since == receipt.date
    and source.fate is :held
    and after.sources.size == before.sources.size + 1
    and leaves_others_alone(before, after, receipt.id)
}

// Only that source's fate changes.
spec fn was_disposed_of(before: Ledger, after: Ledger, disposal: Disposal) -> Bool {
  source = before.sources.get(disposal.id) else return false
  identical(
    after.sources.get(disposal.id),
    some(Source { ..source, fate: :disposed(disposal.date) }),
  )
    and after.sources.size == before.sources.size
    and leaves_others_alone(before, after, disposal.id)
}

// The parts divide the source's material, and take over from it with no gap and no overlap. No
// other source appears or changes.
spec fn was_split(before: Ledger, after: Ledger, split: Split) -> Bool {
  whole = before.sources.get(split.id) else return false
  parent = whole.receipt.certificate.plain_decay(split.date)
  after.sources.get(split.id) is some(used_up)
    and identical(used_up, Source { ..whole, fate: :split(split.date) })
    and after.sources.size == before.sources.size + split.parts.size
    and leaves_others_alone(before, after, split.id)
    and portions.divide(whole.share, parent, split.parts) is some(part_shares)
    and portions.divides(whole.share, parent, split.parts, part_shares)
    and every i, part in split.parts {
      identical(
        after.sources.get(part.id),
        some(Source { receipt: whole.receipt, share: part_shares[i], since: split.date }),
      )
    }
}

spec fn adds_only_parts(before: Ledger, after: Ledger, split: Split) -> Bool {
  every id, _ in after.sources {
    before.sources.has(id) or any part in split.parts { part.id == id }
  }
}

// On each date on which the source would have been held, either it is or its parts are.
pub proof fn split_leaves_no_gap_or_overlap(whole: Source, part: Source, on: Date, date: Date) {
  require whole.fate is :held, whole.since <= on, part.fate is :held, part.since == on

  used_up = Source { ..whole, fate: :split(on) }
  claim whole.is_held_on(date) == (used_up.is_held_on(date) or part.is_held_on(date))
  claim not (used_up.is_held_on(date) and part.is_held_on(date))
}

// On this date, both ledgers hold the same sources, and each has the same share of the same
// receipt.
pub spec fn holds_the_same(before: Ledger, after: Ledger, date: Date) -> Bool {
  every id, _ in before.sources { after.sources.has(id) } and every id, now in after.sources {
    if before.sources.get(id) is some(was) {
      now.is_held_on(date) == was.is_held_on(date)
        and identical(now.receipt, was.receipt)
        and identical(now.share, was.share)
    } else {
      not now.is_held_on(date)
    }
  }
}

// Fails with a Refusal if the entry doesn't fit the earlier ones.
pub fn Ledger.apply(edit self, entry: Entry) {
  claim succeeds == accepts(old self, entry)
  claim if fails { identical(self, old self) }
  claim if succeeds and entry is :receipt(receipt) { was_received(old self, self, receipt) }
  claim if succeeds and entry is :split(split) { was_split(old self, self, split) }
  claim if succeeds and entry is :disposal(disposal) { was_disposed_of(old self, self, disposal) }

  // No entry rewrites the past.
  claim every date: Date {
    if date < entry.date() { holds_the_same(old self, self, date) }
  }

  match entry {
    :receipt(receipt) => @receive(receipt)
    :split(split) => @split(split)
    :disposal(disposal) => @dispose(disposal)
  }
}

// `apply` as a function of values, so that a claim can call it. It returns none for a refusal.
pub fn Ledger.after(self, entry: Entry) -> Ledger? {
  claim if result is some(after) {
    every date: Date {
      if date < entry.date() { holds_the_same(self, after, date) }
    }
  }

  var ledger = copy self
  ledger.apply(entry) catch _ { return none }
  ledger
}

fn Ledger.receive(edit self, receipt: Receipt) {
  claim every date: Date {
    if date < receipt.date { holds_the_same(old self, self, date) }
  }

  if @sources.has(receipt.id) { fail Refusal.id_in_use(receipt.id) }
  if not receipt.certificate.is_computable_on(receipt.date) {
    fail Refusal.too_long_before_reference(receipt.id)
  }

  @sources[receipt.id] = Source {
    receipt: Frozen.of(receipt),
    share: Share.whole(),
    since: receipt.date,
  }
}

fn Ledger.split(edit self, split: Split) {
  claim succeeds == can_split(old self, split)
  claim if succeeds { was_split(old self, self, split) } else { identical(self, old self) }
  claim if succeeds { adds_only_parts(old self, self, split) }
  claim every date: Date {
    if date < split.date { holds_the_same(old self, self, date) }
  }

  whole = @available(split.id, split.date)
  @check_new_ids(split.parts)
  parent = whole.receipt.certificate.parent_on(split.date)
  part_shares = portions.divide(whole.share, parent, split.parts) else {
    becquerels = counts.to_becquerels(whole.share.of(counts.of(parent)))
    fail Refusal.nothing_left(split.id, split.date, becquerels)
  }

  @sources[split.id].fate = :split(split.date)
  spec start = @sources
  for i, part in split.parts {
    invariant @sources.size == start.size + i
    invariant every id, source in start { identical(@sources.get(id), some(source)) }
    invariant every id, source in @sources { start.has(id) or source.since == split.date }
    invariant every id, _ in @sources {
      start.has(id) or any j in 0..i { split.parts[j].id == id }
    }

    invariant every j in i..split.parts.size { not @sources.has(split.parts[j].id) }
    invariant every j in 0..i {
      identical(
        @sources.get(split.parts[j].id),
        some(Source { receipt: whole.receipt, share: part_shares[j], since: split.date }),
      )
    }

    @sources[part.id] = Source { receipt: whole.receipt, share: part_shares[i], since: split.date }
  }
}

fn Ledger.dispose(edit self, disposal: Disposal) {
  claim every date: Date {
    if date < disposal.date { holds_the_same(old self, self, date) }
  }

  _ = @available(disposal.id, disposal.date)
  @sources[disposal.id].fate = :disposed(disposal.date)
}

// Returns a source that can be split or disposed of on this date. Neither can be done twice, even
// with an earlier date, since that would contradict an entry that was confirmed.
fn Ledger.available(self, id: Id, date: Date) -> Source {
  source = @sources.get(id) else fail Refusal.unknown(id)
  match source.fate {
    :held => {}
    :split(on) => fail Refusal.already_split(id, on)
    :disposed(on) => fail Refusal.already_disposed(id, on)
  }

  if date < source.since { fail Refusal.not_held_until(id, source.since) }
  source
}

fn Ledger.check_new_ids(self, parts: [Part]) {
  claim succeeds == are_new(self, parts)

  var seen = Set<Id>()
  for i, part in parts {
    invariant every id: Id {
      seen.has(id) == any j in 0..i { parts[j].id == id }
    }

    if @sources.has(part.id) or not seen.add(part.id) { fail Refusal.id_in_use(part.id) }
  }
}
