// Entries for the tests of this folder.
import time { Date }
import physics/catalog
import physics/decay { Certificate }
import ./entries { Disposal, Entry, Id, Part, Portion, Receipt, Split }
import ./shares { Weight }
import ./sources { Ledger }

pub fn day(number: Int) -> Date {
  Date { year: 2020, month: 1, day: 1 }.plus_days(number) else panic("it's before the year 10000")
}

// The source is certified at 1,000 Bq.
pub fn receipt(id: Id, on: Int, parent: Str = "Sr-90", reference: Int = 0) -> Entry {
  chain = catalog.find(parent) else panic("it's in the catalog")
  certificate = Certificate { chain, becquerels: 1000.0, reference: day(reference) }
  :receipt(Receipt { id, date: day(on), certificate })
}

pub fn split(id: Id, on: Int, parts: [(Id, Weight)]) -> Entry {
  split_into(id, on, parts.map(((part, weight)) => (part, Portion.weight(weight))))
}

pub fn split_into(id: Id, on: Int, parts: [(Id, Portion)]) -> Entry {
  :split(Split {
    id,
    date: day(on),
    parts: parts.map(((part, portion)) => Part { id: part, portion }),
  })
}

pub fn disposal(id: Id, on: Int) -> Entry { :disposal(Disposal { id, date: day(on) }) }

pub fn ledger_of(entries: [Entry]) -> Ledger {
  var ledger = Ledger()
  for entry in entries { ledger.apply(entry) }
  ledger
}
