// What the tests in scenes/ share. Each of those runs the real main on a simulated machine.
import server/scenarios {
  CommandResult, check_concurrent, read_file_bytes, remove_file, run_command, write_file,
}

pub const receive_s1 = "receive S1 Sr-90 37MBq --reference 2020-01-01 --on 2020-02-01"
pub const s1_line = "2020-02-01 received S1: Sr-90=28.79y,Y-90=64.05h, 37000000Bq on 2020-01-01\n"

pub const log_paths: List<Text> = ["ledger/journal.0", "ledger/journal.1"]
pub const note_path = "ledger/journal.end"

pub const no_note_warning =
  "warning: ledger/journal.end is missing or damaged, so the latest entries may have been lost\n"

// Runs a scene on a machine that has the program, and no ledger yet.
pub fn with_new_machine(scene: fn()) { scenarios.run(main, autostart: false, scene: scene) }

// Runs a scene on a machine whose ledger has the source S1.
pub fn with_ledger(scene: fn()) {
  with_new_machine(() => {
    expect output_of(receive_s1) == s1_line
    scene()
  })
}

pub fn output_of(command: Str) -> Text {
  result = run_command(command)
  expect result.exit_code == 0
  result.stdout
}

pub fn complaint(exit_code: Int, message: Str) -> CommandResult {
  CommandResult { exit_code, stderr: "sources: {message}\n" }
}

pub fn bytes_of(path: Str) -> List<u8> {
  read_file_bytes(path) else panic("the ledger has this file")
}

pub table Action | arguments: Str {
  receive        | "receive B Co-60 1GBq --reference 2020-01-01 --on 2020-03-01"
  split          | "split S1 B=1 C=3 --on 2021-01-01"
  dispose        | "dispose S1 --on 2022-01-01"
  report         | "activity --on 2023-01-01"
}

// Each of these rules out Action.split, and is ruled out by it.
pub table Amendment | arguments: Str {
  correct           | "receive S1 Sr-90 1MBq --reference 2020-01-01 --on 2021-06-01 --correct late"
  void              | "void receipt S1 --reason 'never arrived'"
}

// This kills a command that has written its entry, as it begins to sync it.
pub const kill_before_sync = "crash(Disk.sync_yielding, 1)"

test "a journal that's cut short after an interrupted command can be used again" with scenarios {
  with_new_machine(() => {
    lines = List.filled_by(
      100,
      i => output_of("receive S{i + 1} Co-60 1GBq --reference 2020-01-01 --on 2020-01-01"),
    )
    _ = simulate(replay: kill_before_sync, () => run_command("dispose S1 --on 2021-01-01"))
    expect run_command("dispose S1 --on 2021-01-01").exit_code == 1

    journal = bytes_of(log_paths[1])
    write_file(log_paths[1], journal[..journal.size - 387])
    remove_file(note_path)

    whole = lines[..95].join("")
    expect run_command("history") == CommandResult { stdout: whole, stderr: no_note_warning }
    disposal = run_command("dispose S2 --on 2021-01-01")
    expect disposal.exit_code == 0 and disposal.stderr.starts_with(no_note_warning)
    expect run_command("history") == CommandResult { stdout: whole + "2021-01-01 disposed of S2\n" }
  })
}

// Puts a ledger that an earlier version wrote on the machine. Don't write those again with a later
// one: the point is that the ledgers which laboratories have still mean the same.
fn install(files: [(Str, [u8])]) {
  for (name, contents) in files { write_file("ledger/{name}", contents) }
}

// The first version of the program wrote this ledger, and printed the reports in its test.
const first_ledger = embed "golden/"

test "a ledger from the first version gives the same history and inventory" with scenarios {
  with_new_machine(() => {
    install(first_ledger)
    expect run_command("history") == CommandResult {
      stdout: """
        2020-02-29 received OLD: X-1=2y,X-2=30d@87.6%,X-3=12h,X-4=45min,X-5=20s,X-6=5ms,X-7=164.3us, 55500000Bq on 2019-03-04
        2021-06-01 received Källa: Co-60=1925.28d, 2000000000Bq on 2021-06-07
        2022-01-01 split OLD: A=1 B=300
        2023-12-31 disposed of A

        """,
    }

    expect output_of("activity --on 2024-01-01") == """
      On 2024-01-01: 2 sources held
      source       nuclide  activity (Bq)
      Källa        Co-60    1.426815e+09
      Källa        total    1.426815e+09
      B            X-1      1.03735e+07
      B            X-2      9476357
      B            X-3      9482847
      B            X-4      9483253
      B            X-5      9483256
      B            X-6      9483256
      B            X-7      9483256
      B            total    6.726572e+07
      all sources  Co-60    1.426815e+09
      all sources  X-1      1.03735e+07
      all sources  X-2      9476357
      all sources  X-3      9482847
      all sources  X-4      9483253
      all sources  X-5      9483256
      all sources  X-6      9483256
      all sources  X-7      9483256
      all sources  total    1.494081e+09

      """
    expect run_command("dispose B --on 2024-01-01")
      == CommandResult { stdout: "2024-01-01 disposed of B\n" }

    expect run_command("split OLD A=1 B=1 --on 2022-01-01 --correct halves")
      == CommandResult { stdout: "corrected (halves): 2022-01-01 split OLD: A=1 B=1\n" }
    expect output_of("activity B --on 2024-01-01").contains("X-1      5204038\n")
  })
}

// The last version that could only split by weights wrote this ledger.
const amended_ledger = embed "golden_amended/"

test "splits that an earlier version corrected or voided read as they did" with scenarios {
  with_new_machine(() => {
    install(amended_ledger)
    expect run_command("history") == CommandResult {
      stdout: """
        2020-02-01 received S: Sr-90=28.79y,Y-90=64.05h, 37000000Bq on 2020-01-01
        2021-01-01 split S: A=1 B=3
        2022-01-01 split B: C=1 D=9223372036854775807
        voided (unsplit): 2022-01-01 split B: C=1 D=9223372036854775807
        corrected (thirds): 2021-01-02 split S: A=2 B=3 E=5

        """,
    }

    expect output_of("activity A --on 2024-01-01").contains("Sr-90    6720591\n")
    expect output_of("activity C --on 2024-01-01 --as-of 3").contains("Sr-90    2.73243e-12\n")
  })
}

// The last version that took invisible characters in a new id wrote this ledger.
const invisible_ledger = embed "golden_invisible/"

test "a source that already has an invisible character in its id can still be used" with scenarios {
  with_new_machine(() => {
    install(invisible_ledger)
    (received, part) = ("S\u{200b}", "a\u{ad}")
    expect output_of("history") == """
      2020-01-01 received {received}: H-3=12.32y, 1Bq on 2020-01-01
      2020-01-01 received T: H-3=12.32y, 2Bq on 2020-01-01
      2020-01-01 split T: a=1 {part}=1

      """
    for command in [
      "activity {received} --on 2020-01-01",
      "sensitivity {part} --on 2020-01-01",
      "receive {received} H-3 3Bq --reference 2020-01-01 --on 2020-01-01 --correct x",
      "receive T H-3 4Bq --reference 2020-01-01 --on 2020-01-01 --correct x",
      "split {received} B=1 C=1 --on 2021-01-01",
      "split {received} B=1 C=2 --on 2021-01-01 --correct x",
      "dispose {part} --on 2021-01-01",
      "dispose {part} --on 2021-01-02 --correct x",
      "void disposal {part} --reason x",
      "void split {received} --reason x",
      "void receipt {received} --reason x",
      "split T a=1 b=1 --on 2020-01-01 --correct x",
    ] {
      _ = output_of(command)
    }
  })
}

// The last version that couldn't recover a cut rewrite wrote this ledger. Its last command was
// interrupted and repeated, so all of its lines are in a rewrite, in journal.1.
const interrupted_ledger = embed "golden_interrupted/"

// Each has the place in journal.1 at which it ends.
const interrupted_lines: List<(Text, Int)> = [
  ("2020-02-01 received S: Sr-90=28.79y,Y-90=64.05h, 37000000Bq on 2020-01-01\n", 188),
  ("2021-01-01 split S: A=10000000Bq B=rest\n", 247),
  ("2022-01-01 disposed of A\n", 275),
  (
    "corrected (misread): 2020-02-01 received S: Sr-90=28.79y,Y-90=64.05h, 38000000Bq on 2020-01-01\n",
    411,
  ),
  ("voided (kept): 2022-01-01 disposed of A\n", 446),
]

const receive_n = "receive N H-3 1Bq --reference 2020-01-01 --on 2020-01-01"
const n_line = "2020-01-01 received N: H-3=12.32y, 1Bq on 2020-01-01\n"

fn lines_before(cut: Int) -> Text {
  interrupted_lines.filter(((_, end)) => end <= cut).map(((line, _)) => copy line).join("")
}

// Puts that ledger on the machine, and returns its journal.1.
fn restore_interrupted_ledger() -> List<u8> {
  install(interrupted_ledger)
  bytes_of(log_paths[1])
}

test "an existing ledger's rewrite of its lines can be cut anywhere after its heading"
    with scenarios {
  set_time_limit(120s)
  with_new_machine(() => {
    journal = restore_interrupted_ledger()
    for cut in 64..journal.size {
      _ = restore_interrupted_ledger()
      write_file(log_paths[1], journal[..cut])
      expect run_command("history").exit_code == 3 and run_command(receive_n).exit_code == 3

      remove_file(note_path)
      whole = lines_before(cut)
      expect run_command("history") == CommandResult { stdout: whole, stderr: no_note_warning }
      expect run_command(receive_n).stderr.starts_with(no_note_warning)
      expect run_command("history") == CommandResult { stdout: whole + n_line }
    }
  })
}

// Runs a scene on that ledger with no note, and with journal.1, which it's given, cut in its last
// line.
fn with_cut_rewrite(scene: fn([u8])) {
  with_new_machine(() => {
    damaged = copy restore_interrupted_ledger()[..430]
    write_file(log_paths[1], damaged)
    remove_file(note_path)
    scene(damaged)
  })
}

test "a cut rewrite is left alone until a change is accepted, and then kept" with scenarios {
  with_cut_rewrite(damaged => {
    expect output_of("activity A --on 2023-01-01").contains("A was disposed of on 2022-01-01")
    expect run_command("dispose A --on 2023-01-01").exit_code == 1
    expect bytes_of(log_paths[1]) == damaged and read_file_bytes("ledger/cut-1/journal.1") is none

    expect run_command("void disposal A --reason kept") == CommandResult {
      stdout: interrupted_lines[4].0,
      stderr: no_note_warning
        + "the journal was cut short, and its files were copied to ledger/cut-1 before it was mended\n",
    }

    write_file(log_paths[1], damaged[..200])
    remove_file(note_path)
    expect run_command(receive_n).stderr.contains("ledger/cut-2")
    expect bytes_of("ledger/cut-1/journal.1") == damaged
    expect bytes_of("ledger/cut-2/journal.1") == damaged[..200]
  })
}

test "whatever fails in mending a cut, the lines, the warning and the damaged file are kept"
    with scenarios {
  set_time_limit(120s)
  with_cut_rewrite(damaged => {
    whole = lines_before(damaged.size)
    result = simulate(() => run_command(receive_n))
    scenarios.power_loss()
    history = run_command("history")
    if result.exit_code == 0 or history.stdout != whole {
      expect history.stdout == whole + n_line
    } else {
      expect history.stderr == no_note_warning
    }

    expect [log_paths[1], "ledger/cut-1/journal.1"].any(path => read_file_bytes(path) == damaged)
    _ = run_command(receive_n)
    expect output_of("history") == whole + n_line
  })
}

test "mending a cut takes its turn with any other command" with scenarios {
  set_time_limit(120s)
  other = each("history", "dispose B --on 2023-01-01")
  with_cut_rewrite(_ => check_concurrent(receive_n, other, reads: ["history"]))
}

test "damage that has something whole after it isn't taken for a cut" with scenarios {
  set_time_limit(120s)
  with_new_machine(() => {
    journal = restore_interrupted_ledger()
    remove_file(note_path)

    // The first lacks just the disposal, and the second has a cut as well as a changed byte.
    var cases: List<List<u8>> = [
      journal[..247] + journal[275..],
      journal[..200] + [0] + journal[201..430],
    ]
    for at in 64..446 {
      cases.push(journal[..at] + [journal[at] ^ 1] + journal[at + 1..])
    }

    for damaged in cases {
      write_file(log_paths[1], damaged)
      for command in ["history", receive_n] {
        result = run_command(command)
        expect result.exit_code == 3 and result.stdout == ""
      }

      expect bytes_of(log_paths[1]) == damaged
    }
  })
}

test "a cut journal can be used again, whatever failed while its lines were rewritten"
    with scenarios {
  set_time_limit(120s)
  with_ledger(() => {
    _ = output_of("receive LAST H-3 1Bq --reference 2020-01-01 --on 2020-01-01")
    _ = simulate(replay: kill_before_sync, () => run_command(Action.receive.arguments))
    _ = simulate(() => run_command(receive_n))
    for path in log_paths { write_file(path, bytes_of(path).cut_bytes("LAST").0) }
    remove_file(note_path)

    expect run_command("history") == CommandResult { stdout: s1_line, stderr: no_note_warning }
    expect output_of(receive_n) == n_line
    expect run_command("history") == CommandResult { stdout: s1_line + n_line }
  })
}
