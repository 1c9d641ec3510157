import ./samples { day, disposal, ledger_of, receipt, split, split_into }

// A is received on day 10 and split on day 20, and its part B is disposed of on day 30.
fn sample() -> Ledger {
  ledger_of([receipt("A", 10), split("A", 20, [("B", 1), ("C", 3)]), disposal("B", 30)])
}

fn held_on(ledger: Ledger, number: Int) -> Text {
  ledger.sources.keys().filter(id => ledger.sources[id].is_held_on(day(number))).join(" ")
}

test "what's held on each date" {
  expect [9, 10, 19, 20, 30, 31].map(number => held_on(sample(), number))
    == ["", "A", "A", "B C", "B C", "C"]
  expect sample().sources["C"].share.to_float() == 0.75
}

test "a disposed source can't be split or disposed of again, whatever the date" {
  var ledger = sample()
  on = each(25, 30, 31)
  entry = each(split("B", on, [("D", 1), ("E", 1)]), disposal("B", on))
  expect ledger.apply(entry) fails :already_disposed("B", _)
}

test "the other refusals" {
  var ledger = sample()
  expect ledger.apply(receipt("B", 40)) fails :id_in_use("B")
  expect ledger.apply(split("C", 40, [("D", 1), ("D", 1)])) fails :id_in_use("D")
  expect ledger.apply(split("C", 40, [("D", 1), ("C", 1)])) fails :id_in_use("C")
  expect ledger.apply(disposal("Z", 40)) fails :unknown("Z")
  expect ledger.apply(disposal("A", 15)) fails :already_split("A", _)
  expect ledger.apply(disposal("C", 19)) fails :not_held_until("C", _)
  expect ledger.apply(receipt("D", 0, "Mo-99", reference: 400)) fails :too_long_before_reference(
    "D"
  )
  expect ledger == sample()
}

test "a source can be received, split and disposed of on one day" {
  ledger = ledger_of([receipt("A", 5), split("A", 5, [("B", 1), ("C", 1)]), disposal("B", 5)])
  expect [4, 5, 6].map(number => held_on(ledger, number)) == ["", "B C", "C"]
}

test "a split by activity has to leave something for the rest" {
  var ledger = ledger_of([receipt("A", 0)])
  entry =
    split_into("A", 0, [("B", :activity(0.1)), ("C", :rest), ("D", :activity(each(999.9, 1e40)))])
  expect ledger.apply(entry) fails :nothing_left("A", _, had) and had == 1000.0

  // By then it has decayed, and at last to nothing.
  on = each(1, 2_000_000)
  expect ledger.apply(split_into("A", on, [
    ("B", :activity(999.99)),
    ("C", :rest),
  ])) fails :nothing_left("A", _, _)
  expect ledger == ledger_of([receipt("A", 0)])
}

test "on its own day, a part has exactly its activity to split again" {
  on = each(0, 1, 777, 10_000)
  var ledger = ledger_of([
    receipt("A", 0),
    split("A", 0, [("B", 1), ("C", 2)]),
    split_into("C", on, [("D", :activity(99.0)), ("E", :rest)]),
  ])
  expect ledger.apply(split_into("D", on, [
    ("F", :activity(99.0)),
    ("G", :rest),
  ])) fails :nothing_left("D", _, had) and had == 99.0
  ledger.apply(split_into("D", on, [("F", :activity(98.9999999999999)), ("G", :rest)]))
}
