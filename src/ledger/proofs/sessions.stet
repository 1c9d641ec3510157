// Lemmas about a history, by induction on its lines or its entries in force.
part of history

proof fn no_later_line_restores_consistency(lines: [Line], count: Int) {
  require 0 <= count <= lines.size

  claim if left_in_force(lines[..count]) is none { left_in_force(lines) is none }

  if count < lines.size {
    no_later_line_restores_consistency(lines[..lines.size - 1], count)
  }
}

proof fn no_later_entry_undoes_a_refusal(in_force: [Standing], count: Int) {
  require 0 <= count <= in_force.size

  claim if session(in_force[..count]) is none { session(in_force) is none }

  if count < in_force.size {
    no_later_entry_undoes_a_refusal(in_force[..in_force.size - 1], count)
  }
}

// Two sessions that differ in one entry agree before both of that entry's dates.
proof fn sessions_agree(first: [Standing], second: [Standing], at: Int, date: Date) {
  require first.size == second.size, 0 <= at < first.size
  require every i, standing in first { i == at or identical(standing, second[i]) }
  require date < first[at].entry.date(), date < second[at].entry.date()

  claim if session(first) is some(one) and session(second) is some(other) {
    sources.agree_on(one, other, date)
  }

  last = first.size - 1
  some(one) = session(first[..last]) else return
  some(other) = session(second[..last]) else return
  if at == last {
    sources.later_entries_agree(one, first[last].entry, second[last].entry, date)
  } else {
    sessions_agree(first[..last], second[..last], at, date)
    sources.entry_keeps_agreement(one, other, first[last].entry, date)
  }
}

// A source has at most one entry of each kind, since the first leaves a mark that refuses the next.
proof fn entries_are_unique(in_force: [Standing], kind: Kind, id: Id) {
  require session(in_force) is not none

  claim every i, standing in in_force {
    if is_entry_of(standing.entry, kind, id) {
      session(in_force) is some(ledger)
        and ledger.sources.get(id) is some(source)
        and (kind is :receipt or source.fate is not :held)
        and every j in 0..i { not is_entry_of(in_force[j].entry, kind, id) }
    }
  }

  if in_force.size > 0 { entries_are_unique(in_force[..in_force.size - 1], kind, id) }
}
