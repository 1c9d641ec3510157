import error
import system { FakeDisk, FakeLog }
import ./sources
import ./entries { Entry, Id }
import ./history { Inconsistent }
import ./samples { disposal, ledger_of, receipt, split }
import ./shares { Weight }

with Fs, Disk, FileInfo, FileControl = FakeDisk.new(), Log = FakeLog.new()

fn enter(entry: Entry) { _ = record("lab", :enter(entry)) }

// With so few ids, entries often name the same source, and many are refused.
type Name = a | b | c | d | e

type Step =
  | receive(Name, on: u8, is_radium: Bool)
  | split(Name, on: u8, Name, Name, Weight)
  | dispose(Name, on: u8)

fn Name.id(self) -> Id { @name }

fn Step.entry(self) -> Entry {
  match self {
    :receive(name, on, is_radium) =>
      receipt(name.id(), on, if is_radium { "Ra-226" } else { "H-3" })
    :split(name, on, left, right, weight) =>
      split(name.id(), on, [(left.id(), 1), (right.id(), weight)])
    :dispose(name, on) => disposal(name.id(), on)
  }
}

test "replaying the journal gives the session's ledger" (steps: List<Step>) {
  var accepted: List<Entry> = [receipt("a", 0)]
  var session = ledger_of(accepted)
  enter(accepted[0])
  for step in steps {
    session.apply(step.entry()) catch _ {
      expect enter(step.entry()) fails sources.Refusal(_)
      continue
    }

    enter(step.entry())
    accepted.push(step.entry())
  }

  Disk.restart(0)
  replayed = read("lab")
  expect replayed.ledger == session
  expect replayed.lines == accepted.map(entry => Line.of(entry))
}

test "only an accepted receipt creates a ledger" {
  expect read("lab") fails Problem(:no_ledger)
  expect enter(disposal("A", 0)) fails Problem(:no_ledger)
  expect enter(receipt("A", 0, "Mo-99", reference: 400)) fails sources.Refusal(_)
  expect record("lab", :correct("a slip", receipt("A", 0))) fails Problem(:no_ledger)
  expect record("lab", :void("a slip", :receipt, "A")) fails Problem(:no_ledger)
  expect not io.exists("lab")
}

test "a ledger can be read from a disk that has no sync, but not from one whose sync fails" {
  enter(receipt("A", 0))
  Disk.sync_yielding.answer_next(:failed(each(system.FsError.read_only, :unsupported, :invalid)))
  expect read("lab").ledger == ledger_of([receipt("A", 0)])

  Disk.sync_yielding.answer_next(:failed(:other))
  expect read("lab") fails io.Error { reason: :other, .. }
}

// Only a bug or a forger could write such a record, since its checksum is right.
fn forge(saved: [u8]) {
  enter(receipt("A", 0))
  var log = wal.open_blocking("lab", log_name, _ => true)
  log.append(saved)
  log.append(bytes.encode(Line.of(receipt("B", 0))))
  wal.ended(log)
}

test "a journal is refused if a record is unreadable" {
  forge("not an entry")
  expect read("lab") fails error.Error { cause: :damaged, .. }
  expect enter(receipt("C", 0)) fails error.Error { cause: :damaged, .. }
}

test "a journal is refused if its lines break a rule" {
  line = each(
    Line.of(receipt("A", 1)),
    Line.of(disposal("Z", 1)),
    Line.voided("a slip", disposal("A", 1)),
    Line.corrected("a slip", disposal("A", 1)),
    Line.corrected("a slip", receipt("A", 0, "Mo-99", reference: 400)),
  )
  forge(bytes.encode(line))
  expect read("lab") fails Inconsistent {}
  expect enter(receipt("C", 0)) fails Inconsistent {}
}

// What can happen to a ledger's files. The note is never an older copy, since nothing could tell
// that from an older ledger.
type Mishap =
  | logs_restored(version: u8)
  | log_restored(LogFile, version: u8)
  | log_damaged(LogFile, Damage)
  | note_damaged(Damage)

type Mishaps = List<Mishap> where it.size <= 5
type LogFile = Int where 0 <= it <= 1
type Damage = removed | cut(at: u16) | changed(at: u16, Bit)
type Bit = Int where 0 <= it <= 7

// For each receipt after the first, whether its run was killed before it synced the entry.
type Crashes = List<Bool> where it.size <= 5

fn enter_and_crash(entry: Entry) {
  var log = wal.open_existing("lab", log_name, _ => true)
  with wal.Wal = edit log { _ = wal.write(bytes.encode(Line.of(entry))) }
  wal.crashed(log)
}

type Backup = List<List<u8>>

fn back_up() -> Backup { log_paths("lab").map(path => io.read(path)) }

fn restore(file: LogFile, backups: [Backup], version: u8) {
  io.save(log_paths("lab")[file], backups[Int(version) % backups.size][file])
}

fn damage_file(path: Path, damage: Damage) {
  if not io.exists(path) { return }
  var contents = io.read(path)

  // The zeros at a log's end are only room to grow.
  used = (contents.find_last_where(byte => byte != 0) else return) + 1
  match damage {
    :removed => return io.remove(path)
    :cut(at) => contents.truncate(Int(at) % used)
    :changed(at, bit) => contents[Int(at) % used] ^= u8(1) << bit
  }

  io.save(path, contents)
}

fn has_warned() -> Bool { Log.lines.any(line => line.starts_with("warning")) }

test "no damage or partial restore loses a confirmed entry without a refusal or a warning" (
  crashes: Crashes,
  mishaps: Mishaps,
  is_written_to: Bool,
) {
  var confirmed: List<Entry> = [receipt("first", 0)]
  enter(confirmed[0])
  var backups: List<Backup> = [back_up()]
  for i, is_crash in crashes {
    entry = receipt("{i}", 0)
    if is_crash {
      enter_and_crash(entry)
    } else {
      enter(entry)
      confirmed.push(entry)
    }

    backups.push(back_up())
  }

  _ = read("lab")
  expect not has_warned()

  for mishap in mishaps {
    match mishap {
      :logs_restored(version) => for file in 0..2 { restore(file, backups, version) }
      :log_restored(file, version) => restore(file, backups, version)
      :log_damaged(file, damage) => damage_file(log_paths("lab")[file], damage)
      :note_damaged(damage) => damage_file(note_path("lab"), damage)
    }
  }

  if io.list_names("lab").is_empty() { return }  // There's no ledger left.

  var found = List<Entry>()
  {
    if is_written_to { enter(receipt("last", 0)) }
    found = read("lab").lines.map(line => line.entry())
  } catch _ {
    return
  }

  expect has_warned() or confirmed.all(entry => found.has(entry))
}

// Some receipts, and then a cut. A disk may leave zeros in place of what it lost.
data Round { crashes: Crashes, at: u16, leaves_zeros: Bool }
type Rounds = List<Round> where it.size <= 3

// These dates are saved as the two bytes that the log has to escape.
fn numbered_receipt(number: Int) -> Entry { receipt("<{number}>", 180, reference: 165) }

// A receipt's record ends with its id.
fn end_of(entry: Entry, contents: [u8]) -> Int? {
  ending = "{entry.id()}\n"
  (try contents.find_bytes(ending)) + ending.size
}

test "whatever came before, a cut journal with no note gives exactly its whole lines, and goes on" (
  rounds: Rounds,
) {
  var kept: List<Entry> = [numbered_receipt(0)]
  enter(kept[0])
  for round in rounds {
    for is_crash in round.crashes {
      entry = numbered_receipt(kept.size)
      if is_crash { enter_and_crash(entry) } else { enter(entry) }
      kept.push(entry)
    }

    for path in log_paths("lab") {
      var contents = io.read(path)
      first = end_of(kept[0], contents) else continue
      (size, used) = (contents.size, contents.trim_chars("\0").size)
      contents.truncate(first + Int(round.at) % (used - first + 1))
      kept.retain(entry => end_of(entry, contents) is not none)
      if round.leaves_zeros { contents.grow_to(size, 0) }
      io.save(path, contents)
    }

    io.remove(note_path("lab"))
    expect enter(disposal("unknown", 0)) fails sources.Refusal(_)
    Log.lines.clear()
    expect read("lab").lines == kept.map(entry => Line.of(entry)) and has_warned()

    kept.push(numbered_receipt(kept.size))
    enter(kept[kept.size - 1])
    Log.lines.clear()
    expect read("lab").lines == kept.map(entry => Line.of(entry)) and not has_warned()
  }
}
