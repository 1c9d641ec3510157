// The history: every line that was confirmed, the entries that those leave in force, and the ledger
// of those entries.
pub module

import ./entries { Change, Entry, Id, Kind, Line, Reason }
import ./sources { Ledger, Refusal }
import ./wording

// An entry in force. `number` is that of the line that last set it, counting from 1.
pub data Standing { number: Int, entry: Entry }

pub type LineNumber = Int where it >= 1

pub type Objection =
  | no_entry(Kind, Id)
  | unchanged(Entry)
  | conflict(Entry, Refusal)  // This is the first entry in force that would be refused.
  | ends_at(Size)             // The history has only this many lines.

// The lines break a rule, so this program didn't record them.
pub data Inconsistent {}

// The ledger of one session that applies these entries in turn, or none if it refuses one.
spec fn session(in_force: [Standing]) -> Ledger? {
  last = in_force.last() else return Ledger()
  (try session(in_force[..in_force.size - 1])).after(last.entry)
}

pub type History {
  pub readonly lines: List<Line>,
  pub readonly in_force: List<Standing>,
  pub readonly ledger: Ledger,
}
  // The ledger is the one that a new ledger would be, given only the entries in force.
  claim identical(session(@in_force), some(@ledger))

// The ledger is built once, from the entries that are left in force. To build it again at each
// correction would take far too long.
pub fn History.of(take lines: List<Line>) -> History {
  var in_force = List<Standing>()
  for i, line in lines {
    standing = Standing { number: i + 1, entry: line.entry() }
    match line {
      :receipt(_) | :split(_) | :disposal(_) => in_force.push(standing)
      :corrected(_, entry) => {
        at = place_of(in_force, entry.kind(), entry.id()) else fail Inconsistent {}
        in_force[at] = standing
      }
      :voided(_, entry) => {
        at = place_of(in_force, entry.kind(), entry.id()) else fail Inconsistent {}
        _ = in_force.remove(at)
      }
    }
  }

  ledger = rebuild(in_force) catch _ { fail Inconsistent {} }
  History { lines, in_force, ledger }
}

// Returns the history as it was when this line was its last.
pub fn History.as_of(self, number: LineNumber) -> History {
  if number > @lines.size { fail Objection.ends_at(@lines.size) }
  History.of(copy @lines[..number])
}

// Returns the line that it added. Fails with a Refusal for a new entry that doesn't fit, and with
// an Objection for any other change.
pub fn History.apply(edit self, change: Change) -> Line {
  match change {
    :enter(entry) => @enter(entry)
    :correct(reason, entry) => @correct(reason, entry)
    :void(reason, kind, id) => @void(reason, kind, id)
  }
}

fn History.enter(edit self, entry: Entry) -> Line {
  @ledger.apply(entry)
  @in_force.push(Standing { number: @lines.size + 1, entry })
  line = Line.of(entry)
  @lines.push(line)
  line
}

fn History.correct(edit self, reason: Reason, entry: Entry) -> Line {
  (kind, id) = (entry.kind(), entry.id())
  at = place_of(@in_force, kind, id) else fail Objection.no_entry(kind, id)

  // Entries can differ and yet have one line, since it rounds the activity.
  if wording.entry_line(entry) == wording.entry_line(@in_force[at].entry) {
    fail Objection.unchanged(entry)
  }

  var in_force = copy @in_force
  in_force[at] = Standing { number: @lines.size + 1, entry }
  @ledger = rebuild(in_force)
  @in_force = in_force
  line = Line.corrected(reason, entry)
  @lines.push(line)
  line
}

fn History.void(edit self, reason: Reason, kind: Kind, id: Id) -> Line {
  at = place_of(@in_force, kind, id) else fail Objection.no_entry(kind, id)
  var in_force = copy @in_force
  line = Line.voided(reason, in_force.remove(at).entry)
  @ledger = rebuild(in_force)
  @in_force = in_force
  @lines.push(line)
  line
}

// The ledger's rules leave a source at most one entry of each kind.
fn place_of(in_force: [Standing], kind: Kind, id: Str) -> Size? {
  in_force.find_where(standing => standing.entry.kind() == kind and standing.entry.id() == id)
}

fn rebuild(in_force: [Standing]) -> Ledger {
  var ledger = Ledger()
  for standing in in_force {
    ledger.apply(standing.entry) catch refusal { fail Objection.conflict(standing.entry, refusal) }
  }

  ledger
}
