// The lines that confirm a change, list the history and list the built-in chains.
import ledger/entries { Line }
import ledger/history { History }
import ledger/wording
import physics/catalog
import ./arguments { Listing }

// A line's confirmation, which is also how the history lists it.
internal fn line_text(line: Line) -> Text {
  usual = wording.entry_line(line.entry())
  match line {
    :receipt(_) | :split(_) | :disposal(_) => "{usual}\n"
    :corrected(reason, _) => "corrected ({reason}): {usual}\n"
    :voided(reason, _) => "voided ({reason}): {usual}\n"
  }
}

internal fn history_lines(history: History, listing: Listing) -> Text {
  var text = ""
  if listing.current {
    for standing in history.in_force {
      if listing.numbered { text.add("{standing.number} ") }
      text.add("{wording.entry_line(standing.entry)}\n")
    }
  } else {
    for i, line in history.lines {
      if listing.numbered { text.add("{i + 1} ") }
      text.add(line_text(line))
    }
  }

  text
}

internal fn catalog_lines() -> Text {
  catalog.all.map(chain => "{wording.chain_text(chain)}\n").join("")
}
