// The messages for a command that the ledger refused, or whose storage failed.
import system { FsError }
import ledger/history { Objection }
import ledger/journal { Problem }
import ledger/sources { Refusal }
import ledger/wording

internal fn objection_text(objection: Objection) -> Text {
  match objection {
    :no_entry(kind, id) => "{id} has no {kind.name} in force"
    :unchanged(entry) => "the entry already reads: {wording.entry_line(entry)}"
    :conflict(entry, refusal) =>
      "this entry would then be refused ({refusal_text(refusal)}): {wording.entry_line(entry)}"
    :ends_at(size) => "the history has only {size.with_noun("line", "lines")}"
  }
}

internal fn refusal_text(refusal: Refusal) -> Text {
  match refusal {
    :unknown(id) => "there's no source {id}"
    :id_in_use(id) => "the id {id} is already in use"
    :already_split(id, on) => "{id} was split on {on}"
    :already_disposed(id, on) => "{id} was disposed of on {on}"
    :not_held_until(id, since) => "{id} wasn't held until {since}"
    :too_long_before_reference(id) =>
      "{id} would have been impossibly active on arrival, so long before its reference date"
    :nothing_left(id, on, becquerels) => {
      activity = wording.becquerels_text(becquerels)
      "{id} has {activity} of its parent nuclide on {on}, and the parts have to come to less"
    }
  }
}

internal fn problem_text(problem: Problem, folder: Path) -> Text {
  match problem {
    :no_ledger => "there's no ledger in {folder}; the first receipt creates one"
    :emptied => "the journal in {folder} is missing or emptied; restore a backup"
    :cut_short => "the journal in {folder} is cut short; restore a whole backup"
    :unconfirmed => "the disk didn't confirm the entry; repeat the command to be sure of it"
  }
}

internal fn inconsistency_text(folder: Path) -> Text {
  "the journal in {folder} breaks the ledger's rules; restore a backup"
}

internal fn failed_write_text(failure: FsError) -> Text { "the entry wasn't recorded: {failure}" }
