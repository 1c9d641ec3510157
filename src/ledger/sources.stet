// The ledger: every source that there has been, and the rules for adding an entry.
pub module

import time { Date }
import ./entries { Disposal, Entry, Id, Part, Receipt, Split }
import ./shares { Share }

pub type Fate = held | split(Date) | disposed(Date)

// A source that was received, or split off one, on the date `since`.
pub data Source { receipt: Frozen<Receipt>, share: Share, since: Date, fate: Fate = :held }

// On the day of a split, the parts have taken the source's place. On the day of its disposal, a
// source still counts.
pub fn Source.is_held_on(self, date: Date) -> Bool {
  @since <= date and match @fate {
    :held => true
    :split(on) => date < on
    :disposed(on) => date <= on
  }
}

pub type Refusal =
  | unknown(Id)
  | id_in_use(Id)
  | already_split(Id, Date)
  | already_disposed(Id, Date)
  | not_held_until(Id, Date)
  | too_long_before_reference(Id)

// The sources are in the order of their entries.
pub type Ledger { pub readonly sources: Map<Id, Source> = Map() }
  // No source is forgotten, and one that was split or disposed of never changes again.
  claim every method {
    every id, source in old @sources {
      @sources.has(id) and (source.fate is :held or identical(@sources[id], source))
    }
  }

pub fn Ledger.new() -> Ledger { Ledger {} }

// Fails with a Refusal if the entry doesn't fit the earlier ones.
pub fn Ledger.apply(edit self, entry: Entry) {
  claim if fails { identical(self, old self) }

  match entry {
    :receipt(receipt) => @receive(receipt)
    :split(split) => @split(split)
    :disposal(disposal) => @dispose(disposal)
  }
}

fn Ledger.receive(edit self, receipt: Receipt) {
  if @sources.has(receipt.id) { fail Refusal.id_in_use(receipt.id) }
  if not receipt.certificate.is_computable_on(receipt.date) {
    fail Refusal.too_long_before_reference(receipt.id)
  }

  @sources[receipt.id] = Source {
    receipt: Frozen.of(receipt),
    share: Share.whole(),
    since: receipt.date,
  }
}

fn Ledger.split(edit self, split: Split) {
  whole = @available(split.id, split.date)
  @check_new_ids(split.parts)
  part_shares = whole.share.divide(split.parts.map(part => part.weight))
  @sources[split.id].fate = :split(split.date)
  for i, part in split.parts {
    @sources[part.id] = Source { receipt: whole.receipt, share: part_shares[i], since: split.date }
  }
}

fn Ledger.dispose(edit self, disposal: Disposal) {
  _ = @available(disposal.id, disposal.date)
  @sources[disposal.id].fate = :disposed(disposal.date)
}

// Returns a source that can be split or disposed of on this date. Neither can be done twice, even
// with an earlier date, since that would contradict an entry that was confirmed.
fn Ledger.available(self, id: Id, date: Date) -> Source {
  source = @sources.get(id) else fail Refusal.unknown(id)
  match source.fate {
    :held => {}
    :split(on) => fail Refusal.already_split(id, on)
    :disposed(on) => fail Refusal.already_disposed(id, on)
  }

  if date < source.since { fail Refusal.not_held_until(id, source.since) }
  source
}

fn Ledger.check_new_ids(self, parts: [Part]) {
  var seen = Set<Id>()
  for part in parts {
    if @sources.has(part.id) or not seen.add(part.id) { fail Refusal.id_in_use(part.id) }
  }
}
