// An entry's line. The ledger needs it too, since a correction has to change it.
pub module

import physics/chains { Chain, HalfLife, Nuclide }
import ./entries { Entry, Portion }
import ./rounding

pub fn entry_line(entry: Entry) -> Text {
  match entry {
    :receipt(receipt) => {
      certificate = receipt.certificate
      chain = chain_text(certificate.chain)
      activity = becquerels_text(certificate.becquerels)
      "{receipt.date} received {receipt.id}: {chain}, {activity} on {certificate.reference}"
    }
    :split(split) => {
      parts = split.parts.map(part => "{part.id}={portion_text(part.portion)}").join(" ")
      "{split.date} split {split.id}: {parts}"
    }
    :disposal(disposal) => "{disposal.date} disposed of {disposal.id}"
  }
}

fn portion_text(portion: Portion) -> Text {
  match portion {
    :weight(weight) => "{weight}"
    :activity(becquerels) => becquerels_text(becquerels)
    :rest => "rest"
  }
}

fn half_life_text(half_life: HalfLife) -> Text { "{half_life.count}{half_life.unit.symbol}" }

pub fn chain_text(chain: Chain) -> Text {
  var text = nuclide_text(chain.parent)
  for daughter in chain.daughters {
    text.add(",{nuclide_text(daughter.nuclide)}")
    if daughter.branching != 100.0 { text.add("@{daughter.branching}%") }
  }

  text
}

pub fn nuclide_text(nuclide: Nuclide) -> Text {
  "{nuclide.name}={half_life_text(nuclide.half_life)}"
}

pub fn becquerels_text(becquerels: F64) -> Text { "{rounding.figure(becquerels)}Bq" }
