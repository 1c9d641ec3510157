// The text that the commands print.
import ledger/entries { Line }
import ledger/history { History, Objection }
import ledger/sources { Refusal }
import ledger/wording
import physics/catalog
import ./arguments { Listing }

// A line's confirmation, which is also how the history lists it.
internal fn line_text(line: Line) -> Text {
  usual = wording.entry_line(line.entry())
  match line {
    :receipt(_) | :split(_) | :disposal(_) => "{usual}\n"
    :corrected(reason, _) => "corrected ({reason}): {usual}\n"
    :voided(reason, _) => "voided ({reason}): {usual}\n"
  }
}

internal fn history_lines(history: History, listing: Listing) -> Text {
  var text = ""
  if listing.current {
    for standing in history.in_force {
      if listing.numbered { text.add("{standing.number} ") }
      text.add("{wording.entry_line(standing.entry)}\n")
    }
  } else {
    for i, line in history.lines {
      if listing.numbered { text.add("{i + 1} ") }
      text.add(line_text(line))
    }
  }

  text
}

internal fn objection_text(objection: Objection) -> Text {
  match objection {
    :no_entry(kind, id) => "{id} has no {kind.name} in force"
    :unchanged(entry) => "the entry already reads: {wording.entry_line(entry)}"
    :conflict(entry, refusal) =>
      "this entry would then be refused ({refusal_text(refusal)}): {wording.entry_line(entry)}"
    :ends_at(size) => "the history has only {size.with_noun("line", "lines")}"
  }
}

internal fn refusal_text(refusal: Refusal) -> Text {
  match refusal {
    :unknown(id) => "there's no source {id}"
    :id_in_use(id) => "the id {id} is already in use"
    :already_split(id, on) => "{id} was split on {on}"
    :already_disposed(id, on) => "{id} was disposed of on {on}"
    :not_held_until(id, since) => "{id} wasn't held until {since}"
    :too_long_before_reference(id) =>
      "{id} would have been impossibly active on arrival, so long before its reference date"
    :nothing_left(id, on, becquerels) => {
      activity = wording.becquerels_text(becquerels)
      "{id} has {activity} of its parent nuclide on {on}, and the parts have to come to less"
    }
  }
}

internal fn catalog_lines() -> Text {
  catalog.all.map(chain => "{wording.chain_text(chain)}\n").join("")
}
