// What the officer records.
pub module

import bytes { Bytes }
import time { Date }
import physics/chains { Quantity }
import physics/decay { Certificate }
import ./shares { Weight }

// An id is one word, so that it's unmistakable in a report.
pub type Id = Text where is_id(it)

fn is_id(text: Str) -> Bool {
  not text.is_empty() and not text.chars.any(char => char.is_space() or char.is_unsafe_to_print())
}

pub type Entry = receipt(Receipt) | split(Split) | disposal(Disposal)

pub type Kind = receipt | split | disposal

pub fn Entry.kind(self) -> Kind {
  match self {
    :receipt(_) => :receipt
    :split(_) => :split
    :disposal(_) => :disposal
  }
}

// The source that was received, split or disposed of.
pub fn Entry.id(self) -> read Id {
  match self {
    :receipt(receipt) => receipt.id
    :split(split) => split.id
    :disposal(disposal) => disposal.id
  }
}

pub fn Entry.date(self) -> Date {
  match self {
    :receipt(receipt) => receipt.date
    :split(split) => split.date
    :disposal(disposal) => disposal.date
  }
}

pub data Receipt { id: Id, date: Date, certificate: Certificate }
pub data Split { id: Id, date: Date, parts: Parts }
pub data Disposal { id: Id, date: Date }

pub data Part { id: Id, portion: Portion }

// An activity is that of the chain's parent, in becquerels, on the day of the split.
pub type Portion = weight(Weight) | activity(Quantity) | rest

pub type Parts = List<Part> where it.size >= 2 and (is_by_weight(it) or is_by_activity(it))

pub fn is_by_weight(parts: [Part]) -> Bool { parts.all(part => part.portion is :weight(_)) }

fn is_by_activity(parts: [Part]) -> Bool {
  parts.all(part => part.portion is not :weight(_))
    and parts.count(part => part.portion is :rest) == 1
}

pub Part is Bytes {
  version = 2
  fn upgrade(take old: PartV1) -> Part { Part { id: old.id, portion: :weight(old.weight) } }
}

// A part as it was saved when every split was by weights.
data PartV1 { id: Id, weight: Weight }
pub PartV1 is Bytes

// The date on which the daughters begin to grow in. That's the reference date, unless the source
// arrived before it, as a precalibrated one does.
pub fn Receipt.pure_on(self) -> Date {
  claim result <= @date and result <= @certificate.reference
  claim result == @date or result == @certificate.reference

  if @date < @certificate.reference { @date } else { @certificate.reference }
}

pub type Reason = Text where is_reason(it)

fn is_reason(text: Str) -> Bool {
  not text.is_blank() and not text.chars.any(char => char.is_unsafe_to_print())
}

// What the officer asks for.
pub type Change = enter(Entry) | correct(Reason, Entry) | void(Reason, Kind, Id)

// What the journal keeps of a change that was accepted. An entry's cases are spelled out here
// because the first version saved an Entry by itself, and its bytes have to read as a Line.
pub type Line =
  | receipt(Receipt)
  | split(Split)
  | disposal(Disposal)
  | corrected(Reason, Entry)  // It has the new entry.
  | voided(Reason, Entry)     // It has the entry as it last stood.

pub Line is Bytes { is_saved = true }

// A line is read back from the journal exactly as it was written.
claim every line: Line {
  identical(bytes.try_decode<Line>(bytes.encode(line)), some(line))
}

pub fn Line.of(entry: Entry) -> Line {
  match entry {
    :receipt(receipt) => :receipt(receipt)
    :split(split) => :split(split)
    :disposal(disposal) => :disposal(disposal)
  }
}

pub fn Line.entry(self) -> Entry {
  match self {
    :receipt(receipt) => :receipt(receipt)
    :split(split) => :split(split)
    :disposal(disposal) => :disposal(disposal)
    :corrected(_, entry) | :voided(_, entry) => entry
  }
}

expect is_id("Cs/2019-04.a") and is_id("Källa7")
expect not is_id("") and not is_id("a b") and not is_id("a\nb")
