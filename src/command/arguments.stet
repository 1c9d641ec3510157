// The command line. The comments on these types are its help.
import cli
import time { Date }
import ledger/entries { Kind }

// Keeps a ledger of sealed sources, and reports their activity on any date (YYYY-MM-DD).
internal data Arguments {
  ledger: cli.File?,  // the ledger's folder, if it isn't ./ledger
  command: Command,
}

internal type Command =
  // record a new source, as in S1 Sr-90 37MBq
  | receive(id: Text, chain: Text, activity: Text, Receiving)
  // divide a source by weights, as in S1 S1a=1 S1b=3, or by activities, as in S1 S1a=10MBq S1b=rest
  | split(id: Text, parts: List<Text>, Dated)
  | dispose(id: Text, Dated)  // record a source's disposal
  | void(kind: Kind, id: Text, Voiding)  // withdraw a source's receipt, split or disposal
  | activity(id: Text?, Query)  // report one source's activity, or the whole inventory's
  | sensitivity(id: Text?, Query)  // report how those activities depend on each half-life
  | history(Listing)  // list every line that was confirmed, in the order that they were recorded
  | chains  // list the built-in chains, in the form that receive takes

internal data Receiving {
  reference: Date,        // the date of the certified activity
  on: Date,               // the date on which it arrived
  correct: cli.AnyText?,  // replace this source's receipt, and say why
}

internal data Dated {
  on: Date,               // the date on which it happened
  correct: cli.AnyText?,  // replace this source's entry of the same kind, and say why
}

internal data Voiding {
  reason: cli.AnyText,  // why it's withdrawn
}

internal data Query {
  on: Date,           // the date to report on
  unit: Text = "Bq",  // Bq, kBq, MBq, GBq, TBq, PBq, nCi, uCi, mCi, Ci or kCi
  as_of: Text?,       // answer as when the history had this many lines
}

internal data Listing {
  current: Bool,   // list only the entries in force, as they stand
  numbered: Bool,  // begin each line with its number in the full history
  as_of: Text?,    // answer as when the history had this many lines
}

pub Arguments is cli.Cli { ledger as "--ledger FOLDER", command as "COMMAND" }

pub Receiving is cli.Cli {
  reference as "--reference DATE", on as "--on DATE", correct as "--correct REASON"
}

pub Dated is cli.Cli { on as "--on DATE", correct as "--correct REASON" }
pub Voiding is cli.Cli { reason as "--reason REASON" }

pub Query is cli.Cli {
  on as "--on DATE", unit as "--unit UNIT", as_of as "--as-of N"
}

pub Listing is cli.Cli { as_of as "--as-of N" }
