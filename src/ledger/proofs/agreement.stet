// Proofs about two ledgers that hold the same on some date, though their entries differ.
part of sources

// If the ledger holds this source on the date, so does the other, with the same share of the same
// receipt.
pub spec fn is_matched(ledger: Ledger, other: Ledger, id: Id, date: Date) -> Bool {
  if ledger.sources.get(id) is some(source) and source.is_held_on(date) {
    other.sources.get(id) is some(twin)
      and twin.is_held_on(date)
      and identical(twin.receipt, source.receipt)
      and identical(twin.share, source.share)
  }
}

pub spec fn agree_on(first: Ledger, second: Ledger, date: Date) -> Bool {
  every id: Id {
    is_matched(first, second, id, date) and is_matched(second, first, id, date)
  }
}

// Two entries that could each follow a ledger leave it the same before both of their dates.
pub proof fn later_entries_agree(start: Ledger, first: Entry, second: Entry, date: Date) {
  require date < first.date(), date < second.date()

  claim if start.after(first) is some(one) and start.after(second) is some(other) {
    agree_on(one, other, date)
  }

  some(one) = start.after(first) else return
  some(other) = start.after(second) else return
  prove holds_the_same(start, one, date) and holds_the_same(start, other, date)
}

// Two ledgers that agree on a date still do after they've both accepted an entry.
pub proof fn entry_keeps_agreement(first: Ledger, second: Ledger, entry: Entry, date: Date) {
  require agree_on(first, second, date)

  claim if first.after(entry) is some(one) and second.after(entry) is some(other) {
    agree_on(one, other, date)
  }

  some(one) = first.after(entry) else return
  some(other) = second.after(entry) else return
  prove every id: Id {
    is_matched(one, other, id, date) and is_matched(other, one, id, date)
  } by {
    entry_keeps_match(first, second, entry, id, date)
    entry_keeps_match(second, first, entry, id, date)  // The other direction is its mirror image.
  }
}

proof fn entry_keeps_match(first: Ledger, second: Ledger, entry: Entry, id: Id, date: Date) {
  require is_matched(first, second, id, date), is_matched(first, second, entry.id(), date)

  claim if first.after(entry) is some(one) and second.after(entry) is some(other) {
    is_matched(one, other, id, date)
  }

  some(one) = first.after(entry) else return
  some(other) = second.after(entry) else return
  if entry is :split(split) {
    split_keeps_match(first, second, one, other, split, id, date)
  }
}

proof fn split_keeps_match(
  first: Ledger,
  second: Ledger,
  one: Ledger,
  other: Ledger,
  split: Split,
  id: Id,
  date: Date,
) {
  require is_matched(first, second, id, date), is_matched(first, second, split.id, date)
  require is_available(first, split.id, split.date), is_available(second, split.id, split.date)
  require was_split(first, one, split),
    was_split(second, other, split),
    adds_only_parts(first, one, split)

  claim is_matched(one, other, id, date)
}
