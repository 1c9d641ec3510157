// What the officer records.
pub module

import bytes { Bytes }
import time { Date }
import physics/decay { Certificate }
import ./shares { Weight }

// An id is one word, so that it's unmistakable in a report.
pub type Id = Text where is_id(it)

fn is_id(text: Str) -> Bool {
  not text.is_empty() and not text.chars.any(char => char.is_space() or char.is_unsafe_to_print())
}

pub type Entry = receipt(Receipt) | split(Split) | disposal(Disposal)

pub Entry is Bytes { is_saved = true }

// An entry is read back from the journal exactly as it was written.
claim every entry: Entry {
  identical(bytes.try_decode<Entry>(bytes.encode(entry)), some(entry))
}

pub spec fn Entry.date(self) -> Date {
  match self {
    :receipt(receipt) => receipt.date
    :split(split) => split.date
    :disposal(disposal) => disposal.date
  }
}

pub data Receipt { id: Id, date: Date, certificate: Certificate }
pub data Split { id: Id, date: Date, parts: Parts }
pub data Disposal { id: Id, date: Date }

pub data Part { id: Id, weight: Weight }
pub type Parts = List<Part> where it.size >= 2

// The date on which the daughters begin to grow in. That's the reference date, unless the source
// arrived before it, as a precalibrated one does.
pub fn Receipt.pure_on(self) -> Date {
  claim result <= @date and result <= @certificate.reference
  claim result == @date or result == @certificate.reference

  if @date < @certificate.reference { @date } else { @certificate.reference }
}

expect is_id("Cs/2019-04.a") and is_id("Källa7")
expect not is_id("") and not is_id("a b") and not is_id("a\nb")
