// Runs the officer's command, and turns each failure into a message and an exit code.
pub module

import cli
import error
import io
import system
import time { Date }
import ledger/entries { Change, Disposal, Entry, Receipt, Split }
import ledger/history { History, Inconsistent, Objection }
import ledger/inventory { Detail }
import ledger/journal
import ledger/sources { Refusal }
import physics/decay { Certificate }
import ./arguments { Arguments, Command, Query }
import ./complaints
import ./listings
import ./notation { Invalid }
import ./reports

// A date that's more days than this after today is likely to be a slip.
const max_days_ahead = 90

table Exit      | code: u8 {
  refused       | 1
  bad_arguments | 2
  storage       | 3
  output_lost   | 4
}

pub fn run() -> u8 {
  claim before io.write_stdout(_) { perform returned _ }

  // Nothing but that warning depends on today's date.
  claim never uses Clock.now except [warn_of_future_dates]

  arguments = cli.read<Arguments>("sources", reject_repeats: true) catch e { return cli.report(e) }
  folder: Path = if arguments.ledger is some(named) { named.path() } else { "ledger" }
  output = perform(folder, arguments.command) catch e {
    return match e {
      Invalid(invalid) => complain(:bad_arguments, invalid.message)
      Refusal(refusal) => complain(:refused, complaints.refusal_text(refusal))
      Objection(objection) => complain(:refused, complaints.objection_text(objection))
      Inconsistent(_) => complain(:storage, complaints.inconsistency_text(folder))
      journal.Problem(problem) => complain(:storage, complaints.problem_text(problem, folder))
      error.Error(failure) => complain(:storage, failure.operator_message())
      io.Error(failure) => complain(:storage, "{failure}")
      system.FsError(failure) => complain(:storage, complaints.failed_write_text(failure))
    }
  }

  io.write_stdout(output) catch e {
    return complain(:output_lost, "the command was carried out, but its output was lost: {e}")
  }

  0
}

fn complain(exit: Exit, message: Str) -> u8 {
  io.report(exit.code, "sources: {system.unquoted_line(message)}")
}

// Returns the text to print.
fn perform(folder: Path, command: Command) -> Text {
  // A command that makes a change is confirmed only once the journal has it. No other makes one.
  claim if command is :receive(_, _, _, _) | :split(_, _, _) | :dispose(_, _) | :void(_, _, _) {
    if succeeds { journal.record returned _ }
  } else {
    journal.record never called
  }

  claim journal.record.calls.size <= 1

  match command {
    :receive(id, chain, activity, dates) => {
      certificate = Certificate {
        chain: notation.parse_chain(chain),
        becquerels: notation.parse_activity(activity),
        reference: dates.reference,
      }

      source = if dates.correct is none { notation.parse_new_id(id) } else { notation.parse_id(id) }
      receipt = Receipt { id: source, date: dates.on, certificate }
      record(folder, change_for(:receipt(receipt), dates.correct))
    }
    :split(id, words, dated) => {
      parts = notation.parse_parts(words)
      split = Split { id: notation.parse_id(id), date: dated.on, parts }
      record(folder, change_for(:split(split), dated.correct))
    }
    :dispose(id, dated) => {
      disposal = Disposal { id: notation.parse_id(id), date: dated.on }
      record(folder, change_for(:disposal(disposal), dated.correct))
    }
    :void(kind, id, voiding) => record(
      folder,
      :void(notation.parse_reason(voiding.reason.text()), kind, notation.parse_id(id)),
    )
    :activity(id, query) => report(folder, id, query, :activities)
    :sensitivity(id, query) => report(folder, id, query, :sensitivities)
    :history(listing) => listings.history_lines(read_as_of(folder, listing.as_of), listing)
    :chains => listings.catalog_lines()
  }
}

fn change_for(entry: Entry, correct: cli.AnyText?) -> Change {
  reason = correct else return :enter(entry)
  :correct(notation.parse_reason(reason.text()), entry)
}

// Returns the confirmation.
fn record(folder: Path, change: Change) -> Text {
  claim if succeeds { journal.record(_, change) returned _ }

  line = journal.record(folder, change)
  if line is not :voided(_, _) { warn_of_future_dates(line.entry()) }
  listings.line_text(line)
}

fn warn_of_future_dates(entry: Entry) {
  var dates: List<Date> = [entry.date()]
  if entry is :receipt(receipt) { dates.push_unique(receipt.certificate.reference) }

  today = time.date(Clock.now())
  for date in dates {
    if date.day_number() - today.day_number() > max_days_ahead {
      Log.line(
        "warning: {date} is more than {max_days_ahead} days in the future; if that's a slip, correct the entry"
      )
    }
  }
}

fn report(folder: Path, id: Text?, query: Query, detail: Detail) -> Text {
  request = reports.Request { date: query.on, unit: notation.parse_unit(query.unit), detail }
  ledger = read_as_of(folder, query.as_of).ledger
  word = id else return reports.inventory_report(ledger, request)
  source_id = notation.parse_id(word)
  source = ledger.sources.get(source_id) else fail Refusal.unknown(source_id)
  reports.source_report(source_id, source, request)
}

fn read_as_of(folder: Path, as_of: Text?) -> History {
  word = as_of else return journal.read(folder)
  number = notation.parse_line_number(word)
  journal.read(folder).as_of(number)
}
