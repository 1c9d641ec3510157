// The history: every line that was confirmed, the entries that those leave in force, and the ledger
// of those entries.
pub module

part proofs/sessions

import time { Date }
import ./entries { Change, Entry, Id, Kind, Line, Reason }
import ./inventory { Detail }
import ./sources { Ledger, Refusal }
import ./wording

// An entry in force. `number` is that of the line that last set it, counting from 1.
pub data Standing { number: Int, entry: Entry }

pub type LineNumber = Int where it >= 1

pub type Objection =
  | no_entry(Kind, Id)
  | unchanged(Entry)
  | conflict(Entry, Refusal)  // This is the first entry in force that would be refused.
  | ends_at(Size)             // The history has only this many lines.

// The lines break a rule, so this program didn't record them.
pub data Inconsistent {}

spec fn is_entry_of(entry: Entry, kind: Kind, id: Id) -> Bool {
  match entry {
    :receipt(receipt) => kind is :receipt and receipt.id == id
    :split(split) => kind is :split and split.id == id
    :disposal(disposal) => kind is :disposal and disposal.id == id
  }
}

spec fn position(in_force: [Standing], kind: Kind, id: Id) -> Int? {
  in_force.find_where(standing => is_entry_of(standing.entry, kind, id))
}

// The entries in force after one more line, or none if it amends one that isn't there.
spec fn followed(in_force: [Standing], number: Int, line: Line) -> [Standing]? {
  if not 0 < number <= Int.max_value() { return none }  // No real history is that long.
  match line {
    :receipt(receipt) => in_force + [Standing { number, entry: :receipt(receipt) }]
    :split(split) => in_force + [Standing { number, entry: :split(split) }]
    :disposal(disposal) => in_force + [Standing { number, entry: :disposal(disposal) }]
    :corrected(_, entry) => {
      at = try position(in_force, entry.kind(), entry.id())
      in_force[..at] + [Standing { number, entry }] + in_force[at + 1..]
    }
    :voided(_, entry) => {
      at = try position(in_force, entry.kind(), entry.id())
      in_force[..at] + in_force[at + 1..]
    }
  }
}

// The entries that weren't voided, as last corrected, in their original order.
spec fn left_in_force(lines: [Line]) -> [Standing]? {
  last = lines.last() else return some([])
  followed(try left_in_force(lines[..lines.size - 1]), lines.size, last)
}

// The ledger of one session that applies these entries in turn, or none if it refuses one.
spec fn session(in_force: [Standing]) -> Ledger? {
  last = in_force.last() else return Ledger()
  (try session(in_force[..in_force.size - 1])).after(last.entry)
}

spec fn is_consistent(lines: [Line]) -> Bool {
  left_in_force(lines) is some(in_force) and session(in_force) is not none
}

pub type History {
  pub readonly lines: List<Line>,
  pub readonly in_force: List<Standing>,
  pub readonly ledger: Ledger,
}
  // The ledger is what a new one would be, given only the entries in force.
  claim identical(left_in_force(@lines), some(@in_force))
  claim identical(session(@in_force), some(@ledger))

  // Nothing is erased.
  claim every method { begins_with(@lines, old @lines) }

spec fn begins_with(lines: [Line], start: [Line]) -> Bool {
  start.size <= lines.size and identical(lines[..start.size], start)
}

// Whatever is recorded later, looking back gives the history exactly as it was.
pub proof fn looking_back_gives_what_was(earlier: History, later: History) {
  require earlier.lines.size >= 1, begins_with(later.lines, earlier.lines)

  claim not (later.as_of(earlier.lines.size) fails _)
  claim if later.as_of(earlier.lines.size) returns found { identical(found, earlier) }
}

// Before both of a correction's dates, the same sources are held as without it, and each has the
// same activities and slopes.
pub proof fn correction_changes_no_earlier_activity(
  before: History,
  after: History,
  reason: Reason,
  entry: Entry,
  id: Id,
  date: Date,
  detail: Detail,
) {
  require identical(after.lines, before.lines + [Line.corrected(reason, entry)])
  require date < entry.date()
  require position(before.in_force, entry.kind(), entry.id()) is some(at)
    and date < before.in_force[at].entry.date()

  claim sources.agree_on(before.ledger, after.ledger, date)
  claim if before.ledger.sources.get(id) is some(was)
      and after.ledger.sources.get(id) is some(now)
      and was.is_held_on(date)
      and inventory.measure(was, date, detail) returns earlier
      and inventory.measure(now, date, detail) returns holding {
    identical(holding, earlier)
  }

  place = position(before.in_force, entry.kind(), entry.id()) else return
  sessions_agree(before.in_force, after.in_force, place, date)
}

// A void leaves its source no entry of that kind, so it can't be repeated.
pub proof fn void_leaves_no_such_entry(
  before: History,
  after: History,
  reason: Reason,
  entry: Entry,
) {
  require identical(after.lines, before.lines + [Line.voided(reason, entry)])

  claim position(after.in_force, entry.kind(), entry.id()) is none

  entries_are_unique(before.in_force, entry.kind(), entry.id())
}

// The ledger is built once, from the entries that are left in force. To build it again at each
// correction would take far too long.
pub fn History.of(take lines: List<Line>) -> History {
  claim succeeds == is_consistent(old lines)
  claim if succeeds { identical(result.lines, old lines) }

  var in_force = List<Standing>()
  for i, line in lines {
    invariant identical(left_in_force(lines[..i]), some(in_force))

    proof no_later_line_restores_consistency(lines, i + 1)
    standing = Standing { number: i + 1, entry: line.entry() }
    match line {
      :receipt(_) | :split(_) | :disposal(_) => in_force.push(standing)
      :corrected(_, entry) => {
        at = place_of(in_force, entry.kind(), entry.id()) else fail Inconsistent {}
        in_force[at] = standing
      }
      :voided(_, entry) => {
        at = place_of(in_force, entry.kind(), entry.id()) else fail Inconsistent {}
        _ = in_force.remove(at)
      }
    }
  }

  ledger = rebuild(in_force) catch _ { fail Inconsistent {} }
  History { lines, in_force, ledger }
}

// Returns the history as it was when this line was its last.
pub fn History.as_of(self, number: LineNumber) -> History {
  claim succeeds == (number <= @lines.size and is_consistent(@lines[..number]))
  claim if succeeds { identical(result.lines, @lines[..number]) }

  if number > @lines.size { fail Objection.ends_at(@lines.size) }
  History.of(copy @lines[..number])
}

// The line that a change asks for, or none if it has nothing to change.
spec fn line_for(in_force: [Standing], change: Change) -> Line? {
  match change {
    :enter(:receipt(receipt)) => :receipt(receipt)
    :enter(:split(split)) => :split(split)
    :enter(:disposal(disposal)) => :disposal(disposal)
    :correct(reason, entry) => {
      was = in_force[try position(in_force, entry.kind(), entry.id())].entry
      if wording.entry_line(entry) == wording.entry_line(was) { return none }
      :corrected(reason, entry)
    }
    :void(reason, kind, id) => :voided(reason, in_force[try position(in_force, kind, id)].entry)
  }
}

spec fn accepts(history: History, change: Change) -> Bool {
  line_for(history.in_force, change) is some(line) and is_consistent(history.lines + [line])
}

// Returns the line that it added. Fails with a Refusal for a new entry that doesn't fit, and with
// an Objection for any other change.
pub fn History.apply(edit self, change: Change) -> Line {
  claim succeeds == accepts(old self, change)
  claim if fails { identical(self, old self) }
  claim if succeeds {
    identical(line_for(old @in_force, change), some(result))
      and identical(@lines, old @lines + [result])
  }

  match change {
    :enter(entry) => @enter(entry)
    :correct(reason, entry) => @correct(reason, entry)
    :void(reason, kind, id) => @void(reason, kind, id)
  }
}

fn History.enter(edit self, entry: Entry) -> Line {
  @ledger.apply(entry)
  @in_force.push(Standing { number: @lines.size + 1, entry })
  line = Line.of(entry)
  @lines.push(line)
  line
}

fn History.correct(edit self, reason: Reason, entry: Entry) -> Line {
  (kind, id) = (entry.kind(), entry.id())
  at = place_of(@in_force, kind, id) else fail Objection.no_entry(kind, id)

  // Entries can differ and yet have one line, since it rounds the activity.
  if wording.entry_line(entry) == wording.entry_line(@in_force[at].entry) {
    fail Objection.unchanged(entry)
  }

  var in_force = copy @in_force
  in_force[at] = Standing { number: @lines.size + 1, entry }
  @amend(:corrected(reason, entry), in_force)
}

fn History.void(edit self, reason: Reason, kind: Kind, id: Id) -> Line {
  at = place_of(@in_force, kind, id) else fail Objection.no_entry(kind, id)
  var in_force = copy @in_force
  withdrawn = in_force.remove(at).entry
  @amend(:voided(reason, withdrawn), in_force)
}

// Adds a line that leaves these entries in force, unless one of them would be refused.
fn History.amend(edit self, take line: Line, take in_force: List<Standing>) -> Line {
  proved require identical(followed(@in_force, @lines.size + 1, line), some(in_force))

  claim succeeds == is_consistent(old @lines + [old line])
  claim if fails { identical(self, old self) }
  claim if succeeds {
    identical(result, old line) and identical(@lines, old @lines + [result])
  }

  @ledger = rebuild(in_force)
  @in_force = in_force
  @lines.push(line)
  line
}

// The ledger's rules leave a source at most one entry of each kind.
fn place_of(in_force: [Standing], kind: Kind, id: Id) -> Size? {
  claim result == position(in_force, kind, id)

  in_force.find_where(standing => standing.entry.kind() == kind and standing.entry.id() == id)
}

fn rebuild(in_force: [Standing]) -> Ledger {
  claim if succeeds {
    identical(session(in_force), some(result))
  } else {
    session(in_force) is none
  }

  // It names the first entry that's refused.
  claim if fails Objection(objection) {
    objection is :conflict(entry, _) and any i, standing in in_force {
      identical(entry, standing.entry)
        and session(in_force[..i]) is not none
        and session(in_force[..i + 1]) is none
    }
  }

  var ledger = Ledger()
  for i, standing in in_force {
    invariant identical(session(in_force[..i]), some(ledger))

    proof no_later_entry_undoes_a_refusal(in_force, i + 1)
    ledger.apply(standing.entry) catch refusal { fail Objection.conflict(standing.entry, refusal) }
  }

  ledger
}
