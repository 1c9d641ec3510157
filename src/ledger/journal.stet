// Keeps the entries in a folder, in a write-ahead log. The log is the only copy, and the ledger is
// rebuilt from it on each run. It's the audit trail too, so it's never replaced by a checkpoint.
pub module

import bytes
import io
import tasks
import server/wal
import ./entries { Entry }
import ./sources { Ledger }

const log_name = "journal"

pub type Problem =
  | no_ledger
  | unconfirmed  // The disk didn't confirm the entry, which may or may not have been kept.

// Rebuilds the ledger, and passes each entry to `visit` on the way.
pub fn read(folder: Path, visit: fn(Entry)) -> Ledger {
  if not exists(folder) { fail Problem.no_ledger }

  _lock = io.lock("{folder}/", shared: true)
  warn_if_length_is_unknown(folder)
  var ledger = Ledger()
  wal.read(folder, log_name, saved => {
    entry = replay(edit ledger, saved) else return false
    visit(entry)
    true
  })

  ledger
}

// Checks an entry against the ledger, and returns once it's on disk. The first receipt creates the
// ledger.
pub fn record(folder: Path, entry: Entry) {
  claim if succeeds { append(_, entry) returned _ }

  if not exists(folder) {
    // A refused entry mustn't leave an empty ledger behind, to be mistaken for the real one.
    if entry is not :receipt(_) { fail Problem.no_ledger }
    var trial = Ledger()
    trial.apply(entry)
    io.make_folders(folder)
  }

  // The log has a lock of its own, but that turns a second run away, and this makes it wait.
  _lock = io.lock("{folder}/")
  if exists(folder) { warn_if_length_is_unknown(folder) }
  var ledger = Ledger()
  var log = wal.open_existing(folder, log_name, saved => replay(edit ledger, saved) is not none)
  log.disable_checkpoints()

  // A BlockingLog would be simpler, but only this writer notes the log's length as it closes, which
  // is how a copy that was cut short gets noticed.
  with wal.Wal = edit log {
    tasks.cancel_when(
      () => append(edit ledger, entry),
      () => wal.run_writer(_ => false, _ => false),
    )
  }
}

fn append(edit ledger: Ledger, entry: Entry) {
  // Only an entry that the ledger accepted is written, and it's synced before this succeeds.
  claim before wal.write(_) { Ledger.apply(_, entry) returned _ }
  claim if succeeds {
    any wal.write(saved) returned number {
      saved == bytes.encode(entry) and wal.wait_synced(number) returned true
    }
  }

  // A refusal has to rest on entries that will last, and a run that was killed may have left one
  // that isn't synced.
  if not wal.wait_synced(wal.last_seq()) { fail Problem.unconfirmed }

  ledger.apply(entry)
  number = wal.write(bytes.encode(entry))
  if not wal.wait_synced(number) { fail Problem.unconfirmed }
}

// Returns none for a record that can't be read or breaks a rule, and the log then reports damage.
fn replay(edit ledger: Ledger, saved: [u8]) -> Entry? {
  entry = try bytes.try_decode<Entry>(saved)
  ledger.apply(entry) catch _ { return none }
  entry
}

// If any of the log's files is left, the log itself reports those that are missing.
fn exists(folder: Path) -> Bool {
  ["0", "1", "end"].any(suffix => io.exists("{folder}/{log_name}.{suffix}"))
}

// The log compares its length with the note in journal.end, and silently skips that if the note is
// missing or cut off. That can't be an error here: a crash can leave a sound journal with no note,
// and removing it is how the officer accepts one that was cut short. Call this under the lock, or
// it may see the first receipt before its note.
fn warn_if_length_is_unknown(folder: Path) {
  path: Path = "{folder}/{log_name}.end"
  note = io.read(path) catch io.Error { reason: :missing, .. } { List<u8>() }
  if note.trim().is_empty() or not note.ends_with("\n") {
    Log.line("warning: {path} is missing or incomplete, so the latest entries may have been lost")
  }
}
