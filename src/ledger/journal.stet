// Keeps the history in a folder, in a write-ahead log. Nothing else is stored, so the ledger is
// rebuilt from the log on each run. It's the audit trail too, so no checkpoint ever replaces it.
pub module

import bytes
import io
import tasks
import server/wal
import ./log_format { Cut }
import ./entries { Change, Line }
import ./history { History, Inconsistent }

const log_name = "journal"

// `append` is the only way to add to the log. Nothing here removes a file, and only `mend` replaces
// one.
claim never uses wal.write except [append]

claim never uses files except [
  files.read,
  io.make_folders,
  io.lock,
  io.sync,
  wal.open_existing,
  wal.last_seq,
  wal.wait_synced,
  append,
  close,
  mend,
]

pub type Problem =
  | no_ledger
  | emptied      // A file of the log is missing, or both are all but empty, though it has a note.
  | cut_short    // It has fewer entries than when it was last closed.
  | unconfirmed  // The disk didn't confirm the entry, which may or may not have been kept.

// The lines that these records stand for, or none if one is unreadable.
spec fn decoded(records: [List<u8>]) -> [Line]? {
  last = records.last() else return some([])
  if last.size > Size.max_items() { return none }  // No real list is that long.
  (try decoded(records[..records.size - 1])) + [try bytes.try_decode<Line>(last)]
}

// Replaying a session's records gives that session's lines.
pub proof fn replay_gives_the_session(lines: [Line], records: [List<u8>]) {
  require records.size == lines.size
  require every i, line in lines {
    bytes.encode(line) returns _ and records[i] == bytes.encode(line)
  }

  claim identical(decoded(records), some(lines))

  if lines.size > 0 {
    replay_gives_the_session(lines[..lines.size - 1], records[..records.size - 1])
  }
}

// The records that one run has read, and their lines.
type Run { lines: List<Line> = [], records: ProofOnly<List<List<u8>>> = proof_only([]) }
  claim identical(decoded(@records), some(@lines))

pub fn read(folder: Path) -> History {
  claim never uses files except [files.read, io.lock, io.sync]
  claim before wal.read(_, _, _) { io.lock returned _ }

  if not exists(folder) { fail Problem.no_ledger }

  _lock = io.lock("{folder}/", shared: true)
  has_note = check_note(folder)
  sync_log(folder)
  if not has_note and read_cut_rewrite(folder) is some(cut) { return history_before(cut) }

  var run = Run {}
  wal.read(folder, log_name, saved => run.replay(saved))
  History.of(run.lines)
}

// Checks a change against the history, and returns its line once that's on disk. The first receipt
// creates the ledger.
pub fn record(folder: Path, change: Change) -> Line {
  claim if succeeds {
    any append(_, given) returned added { identical(given, change) and identical(result, added.0) }
  }

  claim if succeeds {
    any wal.write(saved) returned number {
      saved == bytes.encode(result) and wal.wait_synced(number) returned true
    }
  }

  claim append.calls.size <= 1
  claim before wal.open_existing(_, _, _) { io.lock returned _ }
  claim never uses files except [files.read, io.make_folders, io.lock, io.sync, commit]

  if not exists(folder) { create(folder, change) }

  // The log has a lock of its own, but that turns a second run away, and this makes it wait.
  _lock = io.lock("{folder}/")
  (line, line_count) = commit(folder, change)
  secure_note(folder, line_count)
  line
}

// A refused entry mustn't leave an empty ledger behind, to be mistaken for the real one.
fn create(folder: Path, change: Change) {
  if change is not :enter(:receipt(_)) { fail Problem.no_ledger }
  check_accepted(History.of([]), change)
  io.make_folders(folder)
}

// Fails if this history would refuse the change, so that files are only made or mended for one
// that's accepted.
fn check_accepted(take history: History, change: Change) { _ = history.apply(change) }

// Returns the change's line, and how many lines the log then has.
//
// This alone decides when the warning about lost entries ends. It's given while there's no whole
// note, and closing the log writes one. So without a note, the log is only closed after a new line.
fn commit(folder: Path, change: Change) -> (Line, Size) {
  claim before wal.run_writer(_, _) { noted_entries returned some(_) or wal.write returned _ }
  claim before wal.run_writer(_, _) { wal.Writer.disable_checkpoints called }
  claim before append(_, _) {
    any wal.last_seq() returned latest { wal.wait_synced(latest) returned true }
  }

  // A cut is only made final without a note, and for a change that's accepted.
  claim before mend(_, _) {
    not (noted_entries returned some(_)) and History.apply(_, change) returned _
  }

  has_note = exists(folder) and check_note(folder)
  if not has_note and read_cut_rewrite(folder) is some(cut) {
    check_accepted(history_before(cut), change)
    mend(folder, cut)
  }

  var (log, history) = open(folder)
  with wal.Wal = edit log {
    // A refusal has to rest on entries that will last, and a run that was killed may have left one
    // that isn't synced.
    if not wal.wait_synced(wal.last_seq()) { fail Problem.unconfirmed }

    (line, number) = append(edit history, change) catch e {
      // A whole note may be behind the log, after a power cut.
      if has_note { _ = close(wal.last_seq()) }
      fail e
    }

    if not close(number) { fail Problem.unconfirmed }
    (line, history.lines.size)
  }
}

fn open(folder: Path) -> (wal.Writer, History) {
  var run = Run {}
  var log = wal.open_existing(folder, log_name, saved => run.replay(saved))
  log.disable_checkpoints()
  (log, History.of(run.lines))
}

// Returns the change's line and the number of its record, which isn't synced yet.
fn append(edit history: History, change: Change) -> (Line, Int) {
  // Only a change that the history accepted is written.
  claim before wal.write(_) { History.apply(_, change) returned _ }
  claim never uses files except [wal.write]

  // That's the only record, so the next run's replay will give this run's history.
  claim wal.write.calls.size <= 1
  claim if succeeds { identical(history.lines, old history.lines + [result.0]) }

  line = history.apply(change)
  (line, wal.write(bytes.encode(line)))
}

// Syncs the log as far as this record, and closes it. A BlockingLog would be simpler, but only this
// writer notes the log's length as it closes, which is how a log that was cut short gets noticed.
fn close(number: Int) -> Bool {
  claim never uses files except [wal.wait_synced, wal.run_writer]

  tasks.cancel_when(() => wal.wait_synced(number), () => wal.run_writer(_ => false, _ => false))
}

// Returns false for a record that can't be read, and the log then reports damage.
fn Run.replay(edit self, saved: [u8]) -> Bool {
  claim result == (decoded(old @records + [saved]) is not none)
  claim if result { @records == old @records + [saved] }

  @lines.push(bytes.try_decode<Line>(saved) else return false)
  @records = proof_only(@records + [saved])
  true
}

// The log gets past a cut in the records that it appended, but refuses one in those that it
// rewrote. This reads what's left of such a rewrite, and returns none if there isn't one.
fn read_cut_rewrite(folder: Path) -> Cut? {
  if not log_paths(folder).all(path => io.exists(path)) { return none }
  log_format.find_cut(log_paths(folder).map(path => io.read(path)))
}

fn history_before(cut: Cut) -> History {
  var run = Run {}
  for saved in cut.records {
    if not run.replay(saved) { fail Inconsistent {} }
  }

  History.of(run.lines)
}

// Makes the log one that opens, after copying both of its files into a new folder.
fn mend(folder: Path, cut: Cut) {
  claim before io.save(_, _, _) { io.copy_file.calls.size == 2 and io.copy_file never failed }
  claim never uses files except [files.read, io.make_folders, io.copy_file, io.save]

  var number = 1
  while io.exists("{folder}/cut-{number}") { number += 1 }
  kept: Path = "{folder}/cut-{number}"
  io.make_folders(kept)
  for i, path in log_paths(folder) { io.copy_file(path, log_paths(kept)[i]) }

  io.save(log_paths(folder)[cut.file], cut.mended)
  Log.line("the journal was cut short, and its files were copied to {kept} before it was mended")
}

// A run that was killed may have left an entry that isn't synced, and once that's been reported,
// a power cut mustn't take it back.
fn sync_log(folder: Path) {
  for path in log_paths(folder) {
    io.sync(path) catch e {
      // A backup may be on a disk such as a DVD, which refuses to sync and has no need to.
      if e.reason is not :read_only | :unsupported | :invalid { fail e }
    }
  }
}

fn log_paths(folder: Path) -> [Path; 2] { ["{folder}/{log_name}.0", "{folder}/{log_name}.1"] }
fn note_path(folder: Path) -> Path { "{folder}/{log_name}.end" }

// If any of the log's files is left, the others are reported as lost.
fn exists(folder: Path) -> Bool {
  log_paths(folder).any(path => io.exists(path)) or io.exists(note_path(folder))
}

// Fails if the log has fewer entries than its note counts, before opening it can repair anything.
// The log has such a check too, but skips it for a note that's damaged, or that was written after a
// crash when the log's files weren't. Call this under the lock, or it may see the first receipt
// before its note. Returns false, with a warning, if there's no whole note.
fn check_note(folder: Path) -> Bool {
  // This can't be an error. A crash can leave a sound journal with no note, and removing it is how
  // the officer accepts one that was cut short.
  noted = noted_entries(folder) else {
    Log.line(
      "warning: {note_path(folder)} is missing or damaged, so the latest entries may have been lost"
    )
    return false
  }

  // The log would take such files for a creation that didn't finish, and start again. But the note
  // shows that it did finish.
  sizes = log_paths(folder).filter_map(path => io.stat(path)?.size)
  if sizes.size < 2 or log_format.is_emptied(sizes) { fail Problem.emptied }

  var found = 0
  wal.read(folder, log_name, _ => {
    found += 1
    true
  })

  if found < noted { fail Problem.cut_short }
  true
}

// The log doesn't sync its note, or say if it failed to write it. The new line is safe by now, so
// that can't be an error.
fn secure_note(folder: Path, line_count: Int) {
  is_noted = {
    io.sync(note_path(folder))
    io.sync(folder)
    noted_entries(folder) == line_count
  } catch _ {
    false
  }

  if not is_noted {
    Log.line(
      "warning: {note_path(folder)} wasn't saved, so a loss of this entry might not be noticed"
    )
  }
}

// How many entries the log had when it was last closed, or none if its note isn't whole.
fn noted_entries(folder: Path) -> Int? {
  note = io.read(note_path(folder)) catch io.Error { reason: :missing, .. } { return none }
  log_format.parse_note(note)
}
