// Times each command of the built program on ledgers of 5,000 entries and 1,000 corrections.
import bytes
import error
import exec
import io
import tasks
import time { Date }
import ledger/entries { Entry, Line, Part, Portion, Receipt, Split }
import physics/catalog
import physics/decay { Certificate }
import server/wal

const entry_count = 5000
const correction_count = 1000
const date = Date { year: 2020, month: 1, day: 1 }

// The sources take the built-in chains in turn.
fn receipt(number: Int, becquerels: Int) -> Entry {
  chain = catalog.all[number % catalog.all.size]
  certificate = Certificate { chain, becquerels: F64(becquerels), reference: date }
  :receipt(Receipt { id: "S{number}", date, certificate })
}

// Every entry is a receipt, and the corrections are of the last ones, which take longest to find.
fn wide() -> List<Line> {
  List.filled_by(entry_count, i => Line.of(receipt(i, 1000))) + List.filled_by(
    correction_count,
    i => Line.corrected("a slip", receipt(entry_count - 1 - i, 2000)),
  )
}

// One source is split again and again, and each correction of its receipt reaches every part.
fn deep(kept: Portion, taken: Portion, days_apart: Int) -> List<Line> {
  splits = List.filled_by(entry_count - 1, i => {
    parts = [Part { id: "S{i + 1}", portion: kept }, Part { id: "P{i}", portion: taken }]
    on = date.plus_days(i * days_apart) else panic("it's before 2034")
    Line.split(Split { id: "S{i}", date: on, parts })
  })

  [Line.of(receipt(0, 1000))]
    + splits
    + List.filled_by(correction_count, i => Line.corrected("a slip", receipt(0, 2000 + i)))
}

// To record these with the command would take minutes.
fn write_journal(lines: [Line]) {
  io.remove_tree("ledger")
  var log = wal.open("ledger", "journal", _ => true)
  log.disable_checkpoints()
  with wal.Wal = edit log {
    tasks.cancel_when(
      () => {
        for line in lines { _ = wal.write(bytes.encode(line)) }
        if not wal.wait_synced(wal.last_seq()) { fail error.other("the journal wasn't synced") }
      },
      () => wal.run_writer(_ => false, _ => false),
    )
  }
}

// Fails unless the command succeeds in under a second, and prints this.
fn expect_quick(command: exec.Command, expected: Str) {
  start = Clock.monotonic()
  output = exec.output(command)
  took = Clock.monotonic() - start
  if took >= 1s { fail error.other("{command.words()} took {took}") }
  if not output.contains(expected) {
    fail error.other("{command.words()} didn't print {expected}")
  }
}

fn main() {
  program = Env.get("PROGRAM") else fail error.other("PROGRAM isn't set")

  // In the last, each activity is a fraction of a different day's.
  for lines in [
    wide(),
    deep(:weight(999), :weight(1), days_apart: 0),
    deep(:rest, :activity(0.0123456789012345), days_apart: 1),
  ] {
    write_journal(lines)
    expect_quick("{program} history --numbered", "\n6000 corrected (a slip): ")
    expect_quick("{program} history --current --numbered", "6000 2020-01-01 received ")
    expect_quick("{program} activity --on 2040-01-01", ": 5,000 sources held")
    expect_quick("{program} sensitivity --on 2040-01-01", ": 5,000 sources held")
    expect_quick("{program} sensitivity --on 2040-01-01 --as-of 4999", ": 4,999 sources held")
    expect_quick(
      "{program} receive S0 Sr-90 1GBq --reference 2020-01-01 --on 2020-01-01 --correct x",
      "corrected (x): ",
    )
    expect_quick("{program} split S4999 A=1 B=1 --on 2040-01-01", "split S4999")
    expect_quick("{program} split S4999 A=1Bq B=rest --on 2040-01-01 --correct x", "B=rest")
    expect_quick("{program} void split S4999 --reason x", "voided (x): ")
  }
}
