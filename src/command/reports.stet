// The text that the commands print.
import ledger/entries { Entry }
import ledger/sources { Refusal }
import physics/catalog
import ./notation

internal fn entry_line(entry: Entry) -> Text {
  match entry {
    :receipt(receipt) => {
      certificate = receipt.certificate
      chain = notation.chain_text(certificate.chain)
      activity = notation.certified_text(certificate.becquerels)
      "{receipt.date} received {receipt.id}: {chain}, {activity} on {certificate.reference}\n"
    }
    :split(split) => {
      parts = split.parts.map(part => "{part.id}={part.weight}").join(" ")
      "{split.date} split {split.id}: {parts}\n"
    }
    :disposal(disposal) => "{disposal.date} disposed of {disposal.id}\n"
  }
}

internal fn refusal_text(refusal: Refusal) -> Text {
  match refusal {
    :unknown(id) => "there's no source {id}"
    :id_in_use(id) => "the id {id} is already in use"
    :already_split(id, on) => "{id} was split on {on}"
    :already_disposed(id, on) => "{id} was disposed of on {on}"
    :not_held_until(id, since) => "{id} wasn't held until {since}"
    :too_long_before_reference(id) =>
      "{id} would have been impossibly active on arrival, so long before its reference date"
  }
}

internal fn catalog_lines() -> Text {
  catalog.all.map(chain => "{notation.chain_text(chain)}\n").join("")
}
