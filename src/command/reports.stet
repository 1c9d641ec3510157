// The reports of activities, and of their sensitivity to the half-lives.
import printf
import time { Date }
import unicode
import ledger/entries { Id }
import ledger/inventory { Detail, Holding, Reading }
import ledger/sources { Ledger, Source }
import ledger/wording
import ./notation { Unit }

// Less than this is shown as 0. Far below it, floats run out of digits.
const negligible_becquerels = 1e-100

internal data Request { date: Date, unit: Unit, detail: Detail }

type Row = List<Text>

// Lists the sources that are held on the date, and then their totals.
internal fn inventory_report(ledger: Ledger, request: Request) -> Text {
  var rows: List<Row> = [header(request)], all = Holding {}, count = 0
  for id, source in ledger.sources {
    if not source.is_held_on(request.date) { continue }
    holding = inventory.measure(source, request.date, request.detail)
    add_holding(edit rows, id, holding, request)
    all.add(holding)
    count += 1
  }

  // No id has a space in it, so this can't be taken for one.
  add_holding(edit rows, "all sources", all, request)
  "On {request.date}: {count.with_noun("source", "sources")} held\n"
    + unicode.format_table(rows, [])
}

internal fn source_report(id: Id, source: Source, request: Request) -> Text {
  var rows: List<Row> = [header(request)]
  add_holding(edit rows, id, inventory.measure(source, request.date, request.detail), request)
  "On {request.date}: {id} {status(source, request.date)}\n" + unicode.format_table(rows, [])
}

fn status(source: Source, date: Date) -> Text {
  if source.is_held_on(date) { return "is held" }
  match source.fate {
    :split(on) if date >= on => "was split on {on}"
    :disposed(on) if date > on => "was disposed of on {on}"
    else => "isn't held until {source.since}"
  }
}

fn header(request: Request) -> Row {
  row: Row = ["source", "nuclide", "activity ({request.unit.symbol})"]
  match request.detail {
    :activities => row
    :sensitivities => row + ["half-life", "sensitivity (% per %)"]
  }
}

fn add_holding(edit rows: List<Row>, source: Str, holding: Holding, request: Request) {
  for name, reading in holding.by_nuclide { add_reading(edit rows, source, name, reading, request) }
  add_reading(edit rows, source, "total", holding.total, request)
}

fn add_reading(edit rows: List<Row>, source: Str, name: Str, reading: Reading, request: Request) {
  row: Row = [source, name, activity_text(reading, request.unit)]
  match request.detail {
    :activities => rows.push(row)
    :sensitivities if is_negligible(reading) => rows.push(row + ["-", "-"])
    :sensitivities => for _, slope in reading.slopes {
      sensitivity = sensitivity_text(slope.becquerels / reading.becquerels)
      rows.push(row + [wording.nuclide_text(slope.nuclide), sensitivity])
    }
  }
}

fn sensitivity_text(sensitivity: F64) -> Text {
  digits = sensitivity.abs().to_fixed(6)
  sign = if digits == "0.000000" { " " } else if sensitivity < 0.0 { "-" } else { "+" }
  "{sign}{digits}"
}

fn is_negligible(reading: Reading) -> Bool { reading.becquerels < negligible_becquerels }

fn activity_text(reading: Reading, unit: Unit) -> Text {
  if is_negligible(reading) { return "0" }
  printf.format_double(reading.becquerels / unit.becquerels, 'g', 7)
}
