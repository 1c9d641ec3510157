// The text that the commands print.
import ledger/sources { Refusal }
import ledger/wording
import physics/catalog

internal fn refusal_text(refusal: Refusal) -> Text {
  match refusal {
    :unknown(id) => "there's no source {id}"
    :id_in_use(id) => "the id {id} is already in use"
    :already_split(id, on) => "{id} was split on {on}"
    :already_disposed(id, on) => "{id} was disposed of on {on}"
    :not_held_until(id, since) => "{id} wasn't held until {since}"
    :too_long_before_reference(id) =>
      "{id} would have been impossibly active on arrival, so long before its reference date"
  }
}

internal fn catalog_lines() -> Text {
  catalog.all.map(chain => "{wording.chain_text(chain)}\n").join("")
}
