// A plain model of the whole program, which shares no code with it, and then the tests that compare
// the two on generated commands.
import server/scenarios { CommandResult, run_command }
import ../main { output_of, with_new_machine }

// With so few ids and days, entries often name the same source or fall on the same day.
type Label = a | b | c | d | e
type Day = Int where 1 <= it <= 6
type Weight = Int where 1 <= it <= 9
type Kilobecquerels = Int where 1 <= it <= 9

// In a split by activity, one part is the rest, and the other's weight picks its activity.
type Form = weights | rest_first | rest_last

// None of these is a simple fraction of another, so a source has exactly one of them only on the
// day that it was given it. On other days, rounding would decide such a tie.
fn stated(weight: Weight) -> F64 { F64(1000 * weight + 13) / 10.0 }

data ModelPart { label: Label, weight: Weight }
data Division { form: Form, left: ModelPart, right: ModelPart }

fn Division.parts_text(self) -> Text {
  (left, right) = (@left.label.name, @right.label.name)
  match @form {
    :weights => "{left}={@left.weight} {right}={@right.weight}"
    :rest_first => "{left}=rest {right}={stated(@right.weight)}Bq"
    :rest_last => "{left}={stated(@left.weight)}Bq {right}=rest"
  }
}

// A split or a disposal picks one of the sources so far, whether or not it's still there.
type Step =
  | receive(Label, on: Day, reference: Day)
  | split(pick: u8, on: Day, Division)
  | dispose(pick: u8, on: Day)

type Steps = List<Step> where it.size <= 6

// It's held from `first_day` to `last_day`, and has `becquerels` of its parent on `reference`.
data ModelSource {
  id: Text,
  becquerels: F64,
  reference: Int,
  pure_on: Int,
  first_day: Int,
  last_day: Int? = none,
}

// Returns the activities of the parent, whose half-life is 2 days, and of the daughter, whose
// half-life is 1 day and which half of the decays lead to.
fn ModelSource.activities(self, day: Int) -> (F64, F64) {
  parent = @becquerels * (0.5).pow(F64(day - @reference) / 2.0)
  (parent, parent * (1.0 - (0.5).pow(F64(day - @pure_on) / 2.0)))
}

fn date(day: Int) -> Text { "2020-01-0{day}" }

data ModelEntry { id: Text, on: Int, details: Details }

type Details = receipt(kilobecquerels: Int, reference: Int) | split(Division) | disposal

fn Step.entry(self, model: [ModelSource]) -> ModelEntry {
  // If every receipt was voided, there's no source to pick.
  ids: List<Text> = if model.is_empty() { ["a"] } else { model.map(source => source.id) }
  match self {
    :receive(label, on, reference) => ModelEntry {
      id: label.name,
      on,
      details: :receipt(1, reference),
    }
    :split(pick, on, division) => ModelEntry {
      id: ids[Int(pick) % ids.size],
      on,
      details: :split(division),
    }
    :dispose(pick, on) => ModelEntry { id: ids[Int(pick) % ids.size], on, details: :disposal }
  }
}

fn ModelEntry.command(self) -> Text {
  start = match @details {
    :receipt(kilobecquerels, reference) =>
      "receive {@id} X-1=2d,Y-1=1d@50% {kilobecquerels}kBq --reference {date(reference)}"
    :split(division) => "split {@id} {division.parts_text()}"
    :disposal => "dispose {@id}"
  }

  "{start} --on {date(@on)}"
}

// Returns whether the entry should be accepted.
fn take_entry(edit model: List<ModelSource>, entry: ModelEntry) -> Bool {
  (id, on, ids) = (entry.id, entry.on, model.map(source => source.id))
  if entry.details is :receipt(kilobecquerels, reference) {
    if ids.has(id) { return false }
    (becquerels, pure_on) = (1000.0 * F64(kilobecquerels), min(on, reference))
    model.push(ModelSource { id, becquerels, reference, pure_on, first_day: on })
    return true
  }

  at = ids.find(id) else return false
  whole = copy model[at]
  if whole.last_day is not none or on < whole.first_day { return false }
  if entry.details is :split(division) {
    Division { form, left, right } = division
    if left.label == right.label or ids.has(left.label.name) or ids.has(right.label.name) {
      return false
    }

    had = whole.activities(on).0
    (left_amount, right_amount) = match form {
      :weights => (F64(left.weight), F64(right.weight))
      :rest_first => (had - stated(right.weight), stated(right.weight))
      :rest_last => (stated(left.weight), had - stated(left.weight))
    }

    // The rest has to get more than this model's own rounding.
    if min(left_amount, right_amount) < 1e-9 { return false }
    model[at].last_day = on - 1
    for (part, amount) in [(left, left_amount), (right, right_amount)] {
      becquerels = whole.becquerels * amount / (left_amount + right_amount)
      model.push(ModelSource { ..whole, id: part.label.name, becquerels, first_day: on })
    }
  } else {
    model[at].last_day = on
  }

  true
}

// Returns the step's command, its day, and whether it should be accepted.
fn take_step(edit model: List<ModelSource>, step: Step) -> (Text, Int, Bool) {
  entry = step.entry(model)
  (entry.command(), entry.on, take_entry(edit model, entry))
}

// Returns each row's source and nuclide, and its activity.
fn model_rows(model: [ModelSource], day: Int) -> List<(Text, F64)> {
  var rows = List<(Text, F64)>(), parents = 0.0, daughters = 0.0
  for source in model {
    if day < source.first_day or day > (source.last_day else day) { continue }
    (parent, daughter) = source.activities(day)
    rows.push(("{source.id} X-1", parent))
    rows.push(("{source.id} Y-1", daughter))
    rows.push(("{source.id} total", parent + daughter))
    parents += parent
    daughters += daughter
  }

  if not rows.is_empty() {
    rows.push(("all sources X-1", parents))
    rows.push(("all sources Y-1", daughters))
  }

  rows.push(("all sources total", parents + daughters))
  rows
}

// A correction or a void picks one of the entries so far, whether or not it's still in force. A
// correction uses as many of its values as that kind of entry has.
type Move =
  | enter(Step)
  | correct(pick: u8, on: Day, kilobecquerels: Kilobecquerels, reference: Day, Division)
  | void(pick: u8)

type Moves = List<Move> where it.size <= 8

fn ModelEntry.kind(self) -> Str {
  match @details {
    :receipt(_, _) => "receipt"
    :split(_) => "split"
    :disposal => "disposal"
  }
}

fn ModelEntry.line(self) -> Text {
  event = match @details {
    :receipt(kilobecquerels, reference) =>
      "received {@id}: X-1=2d,Y-1=1d@50%, {kilobecquerels}000Bq on {date(reference)}"
    :split(division) => "split {@id}: {division.parts_text()}"
    :disposal => "disposed of {@id}"
  }

  "{date(@on)} {event}\n"
}

// `in_force` has each entry with the number of the line that last set it.
data Book {
  lines: List<Text> = [],
  entered: List<ModelEntry> = [],
  in_force: List<(Int, ModelEntry)> = [],
}

// Returns the sources, and the first entry that's refused.
fn Book.replay(self) -> (List<ModelSource>, ModelEntry?) {
  var model = List<ModelSource>()
  for (_, entry) in @in_force {
    if not take_entry(edit model, entry) { return (model, entry) }
  }

  (model, none)
}

fn Book.place_of(self, entry: ModelEntry) -> Size? {
  @in_force.find_where(((_, other)) => other.id == entry.id and other.kind() == entry.kind())
}

// Returns the move's command. If there's a change to try, this makes it, whether or not the entries
// then fit, and returns the first day that it may affect.
fn Book.attempt(edit self, move: Move) -> (Text, Int?) {
  number = @lines.size + 1
  match move {
    :enter(step) => {
      entry = step.entry(@replay().0)
      @entered.push(entry)
      @in_force.push((number, entry))
      @lines.push(entry.line())
      (entry.command(), entry.on)
    }
    :correct(pick, on, kilobecquerels, reference, division) => {
      picked = @entered[Int(pick) % @entered.size]
      details: Details = match picked.details {
        :receipt(_, _) => :receipt(kilobecquerels, reference)
        :split(_) => :split(division)
        :disposal => :disposal
      }

      entry = ModelEntry { id: picked.id, on, details }
      command = "{entry.command()} --correct 'slip {number}'"
      at = @place_of(entry) else return (command, none)
      (_, wrong) = replace(edit @in_force[at], (number, entry))
      @lines.push("corrected (slip {number}): {entry.line()}")
      (command, if wrong.line() == entry.line() { none } else { min(on, wrong.on) })
    }
    :void(pick) => {
      picked = @entered[Int(pick) % @entered.size]
      command = "void {picked.kind()} {picked.id} --reason 'slip {number}'"
      (_, wrong) = @in_force.remove(@place_of(picked) else return (command, none))
      @lines.push("voided (slip {number}): {wrong.line()}")
      (command, wrong.on)
    }
  }
}

fn expect_rows(report: Str, expected: [(Text, F64)]) {
  lines = report.lines()
  expect lines.size == 2 + expected.size
  for i, (label, becquerels) in expected {
    words = lines[2 + i].words().list()
    expect words[..words.size - 1].join(" ") == label

    // Reports have seven digits.
    shown = words[words.size - 1].to_float() else panic("a row ends with its activity")
    expect (shown - becquerels).abs() <= 5.1e-7 * becquerels
  }
}

fn daily_reports() -> List<Text> {
  List.filled_by(7, i => output_of("activity --on {date(i + 1)}"))
}

test "the inventory agrees with a plain model, and no entry changes an earlier report" (
  steps: Steps,
) with scenarios {
  set_time_limit(120s)
  with_new_machine(() => {
    var model = List<ModelSource>()
    _ = output_of(take_step(edit model, :receive(:a, 2, 1)).0)
    var before = daily_reports()
    for step in steps {
      (command, day, is_accepted) = take_step(edit model, step)
      expect run_command(command).exit_code == if is_accepted { 0 } else { 1 }
      scenarios.power_loss()

      after = daily_reports()
      for i, report in after {
        expect_rows(report, model_rows(model, i + 1))
        if not is_accepted or i + 1 < day { expect report == before[i] }
      }

      before = after
    }
  })
}

// Runs a move, and compares its answer with the model's. Returns the first day that it may affect,
// or none if it was refused.
fn make_move(edit book: Book, move: Move) -> Int? {
  var next = copy book
  (command, first_day) = next.attempt(move)
  result = run_command(command)
  scenarios.power_loss()
  refused = next.replay().1
  if first_day is none or refused is not none {
    expect result.exit_code == 1 and result.stdout == ""
    if move is not :enter(_) and refused is some(entry) {
      expect result.stderr.ends_with(entry.line())
    }

    return none
  }

  expect result.exit_code == 0 and result.stdout == next.lines[book.lines.size]
  book = next
  first_day
}

// The source a is split into b and c, and c is disposed of.
fn begin_book(form: Form) -> Book {
  var book = Book {}
  (left, right) = (ModelPart { label: :b, weight: 1 }, ModelPart { label: :c, weight: 3 })
  for step in [
    Step.receive(:a, 2, 1),
    :split(0, 3, Division { form, left, right }),
    :dispose(2, 5),
  ] {
    expect make_move(edit book, :enter(step)) is not none
  }

  book
}

test "corrections and voids agree with the plain model, and change no earlier report" (
  form: Form,
  moves: Moves,
) with scenarios {
  set_time_limit(120s)
  with_new_machine(() => {
    var book = begin_book(form), before = daily_reports()
    for move in moves {
      first_day = make_move(edit book, move)
      expect output_of("history") == book.lines.join("")
      expect output_of("history --current --numbered")
        == book.in_force.map(((number, entry)) => "{number} {entry.line()}").join("")

      after = daily_reports()
      for i, report in after {
        expect_rows(report, model_rows(book.replay().0, i + 1))
        if first_day is none or first_day is some(day) and i + 1 < day {
          expect report == before[i]
        }
      }

      before = after
    }
  })
}

fn answers(queries: [Text], options: Str) -> List<CommandResult> {
  queries.map(query => run_command("{query} {options}"))
}

test "reports are a new ledger's, and --as-of gives every earlier answer again" (
  form: Form,
  moves: Moves,
  day: Day,
  label: Label,
) with scenarios {
  set_time_limit(120s)
  reports: List<Text> = [
    "activity --on {date(day)}",
    "sensitivity --on {date(day)}",
    "sensitivity {label.name} --on {date(day)}",
    "history --current",
  ]
  queries = reports + ["history", "history --current --numbered"]
  with_new_machine(() => {
    var book = begin_book(form), earlier = Map<Int, List<CommandResult>>()
    earlier[book.lines.size] = answers(queries, "")
    for move in moves {
      if make_move(edit book, move) is not none { earlier[book.lines.size] = answers(queries, "") }
    }

    for number, expected in earlier { expect answers(queries, "--as-of {number}") == expected }

    if book.in_force.is_empty() { return }  // A new ledger needs a receipt.
    for (_, entry) in book.in_force { _ = output_of("{entry.command()} --ledger new") }
    expect answers(reports, "") == answers(reports, "--ledger new")
  })
}
