import ./samples { disposal, ledger_of, receipt, split }

// A is split on day 20, its part B on day 30, and B's part D is disposed of on day 40.
fn sample_entries() -> List<Entry> {
  [
    receipt("A", 10),
    split("A", 20, [("B", 1), ("C", 3)]),
    split("B", 30, [("D", 1), ("E", 1)]),
    disposal("D", 40),
    receipt("Z", 0),
  ]
}

fn sample() -> History { History.of(sample_entries().map(entry => Line.of(entry))) }

fn expect_in_force(history: History, expected: [Entry]) {
  expect history.in_force.map(standing => standing.entry) == expected
  expect history.ledger == ledger_of(expected)
  expect history.ledger.sources.keys() == ledger_of(expected).sources.keys()
  expect History.of(history.lines) == history
}

fn objection_to(change: Change) -> Objection {
  var history = sample()
  _ = history.apply(change) catch Objection(objection) {
    expect history == sample()
    return objection
  }

  panic("the change was accepted")
}

test "a correction takes its entry's place, and can be corrected again" {
  var history = sample(), expected = sample_entries()
  corrections = [
    (0, receipt("A", 20, "H-3")),
    (1, split("A", 25, [("F", 2), ("B", 5), ("G", 1)])),
    (3, disposal("D", 30)),
    (0, receipt("A", 10)),
  ]
  for (at, entry) in corrections {
    expect history.apply(:correct("a slip", entry)) == :corrected("a slip", entry)
    expected[at] = entry
    expect_in_force(history, expected)
  }

  expect history.in_force.map(standing => standing.number) == [9, 7, 3, 8, 5]

  // No entry in force has C now.
  _ = history.apply(:enter(receipt("C", 0)))
}

test "a correction needs an entry of its kind, and has to change it" {
  expect objection_to(:correct("a slip", receipt("B", 20))) == :no_entry(:receipt, "B")
  expect objection_to(:correct("a slip", receipt("Y", 20))) == :no_entry(:receipt, "Y")
  expect objection_to(:correct("a slip", disposal("B", 30))) == :no_entry(:disposal, "B")

  entry = sample_entries()[each(0..5)]
  expect objection_to(:correct("a slip", entry)) == :unchanged(entry)
}

test "a correction is refused with the first entry that it would break, which may be its own" {
  entries = sample_entries()
  early = disposal("D", 29)
  unbounded = receipt("Z", 0, "Mo-99", reference: 400)
  own_part = split("A", 20, [("B", 1), ("A", 1)])
  conflicts = [
    (receipt("A", 50), entries[1]),
    (split("A", 20, [("C", 1), ("F", 1)]), entries[2]),
    (split("A", 20, [("B", 1), ("E", 1)]), entries[2]),
    (split("A", 20, [("B", 1), ("Z", 1)]), entries[4]),
    (split("B", 41, [("D", 1), ("Z", 1)]), entries[3]),
    (early, early),
    (unbounded, unbounded),
    (own_part, own_part),
  ]
  for (entry, first) in conflicts {
    expect objection_to(:correct("a slip", entry)) is :conflict(refused, _) and refused == first
  }
}

test "entries can be voided from the last to the first, and then recorded again" {
  var history = sample(), expected = sample_entries()
  while expected.pop() is some(entry) {
    expect history.apply(:void("a slip", entry.kind(), entry.id())) == :voided("a slip", entry)
    expect_in_force(history, expected)
  }

  for entry in sample_entries() { _ = history.apply(:enter(entry)) }
  expect_in_force(history, sample_entries())
  expect history.in_force.map(standing => standing.number) == [11, 12, 13, 14, 15]
}

test "a void withdraws the entry as it last stood, and a later one goes at the end" {
  var history = sample(), expected = sample_entries()
  _ = history.apply(:correct("a slip", disposal("D", 45)))
  expect history.apply(:void("kept", :disposal, "D")) == :voided("kept", disposal("D", 45))
  expect history.apply(:void("kept", :disposal, "D")) fails Objection(:no_entry(:disposal, "D"))
  expect history.apply(:correct("a slip", disposal("D", 40))) fails Objection(:no_entry(_, _))

  again = split("D", 35, [("F", 1), ("G", 1)])
  _ = history.apply(:enter(again))
  _ = expected.remove(3)
  expect_in_force(history, expected + [again])
}

test "a void is refused if there's no such entry, or if another rests on it" {
  expect objection_to(:void("a slip", :receipt, "B")) == :no_entry(:receipt, "B")
  expect objection_to(:void("a slip", :split, "D")) == :no_entry(:split, "D")

  (entries, at) = (sample_entries(), each(0..3))
  expect objection_to(:void("a slip", entries[at].kind(), entries[at].id()))
    == :conflict(entries[at + 1], :unknown(entries[at + 1].id()))
}
