// Going on after a cut in the lines that the log has rewritten.
import server/scenarios {
  CommandResult, check_concurrent, read_file_bytes, remove_file, run_command, write_file,
}
import ../main {
  Action, bytes_of, kill_before_sync, log_paths, no_note_warning, note_path, output_of, s1_line,
  with_ledger, with_new_machine,
}
import ./old_ledgers { install }

test "a journal that's cut short after an interrupted command can be used again" with scenarios {
  with_new_machine(() => {
    lines = List.filled_by(
      100,
      i => output_of("receive S{i + 1} Co-60 1GBq --reference 2020-01-01 --on 2020-01-01"),
    )
    _ = simulate(replay: kill_before_sync, () => run_command("dispose S1 --on 2021-01-01"))
    expect run_command("dispose S1 --on 2021-01-01").exit_code == 1

    journal = bytes_of(log_paths[1])
    write_file(log_paths[1], journal[..journal.size - 387])
    remove_file(note_path)

    whole = lines[..95].join("")
    expect run_command("history") == CommandResult { stdout: whole, stderr: no_note_warning }
    disposal = run_command("dispose S2 --on 2021-01-01")
    expect disposal.exit_code == 0 and disposal.stderr.starts_with(no_note_warning)
    expect run_command("history") == CommandResult { stdout: whole + "2021-01-01 disposed of S2\n" }
  })
}

// The last version that couldn't recover a cut rewrite wrote this ledger. Its last command was
// interrupted and repeated, so all of its lines are in a rewrite, in journal.1.
const interrupted_ledger = embed "golden/interrupted/"

// Each has the place in journal.1 at which it ends.
const interrupted_lines: List<(Text, Int)> = [
  ("2020-02-01 received S: Sr-90=28.79y,Y-90=64.05h, 37000000Bq on 2020-01-01\n", 188),
  ("2021-01-01 split S: A=10000000Bq B=rest\n", 247),
  ("2022-01-01 disposed of A\n", 275),
  (
    "corrected (misread): 2020-02-01 received S: Sr-90=28.79y,Y-90=64.05h, 38000000Bq on 2020-01-01\n",
    411,
  ),
  ("voided (kept): 2022-01-01 disposed of A\n", 446),
]

const receive_n = "receive N H-3 1Bq --reference 2020-01-01 --on 2020-01-01"
const n_line = "2020-01-01 received N: H-3=12.32y, 1Bq on 2020-01-01\n"

fn lines_before(cut: Int) -> Text {
  interrupted_lines.filter(((_, end)) => end <= cut).map(((line, _)) => copy line).join("")
}

// Puts that ledger on the machine, and returns its journal.1.
fn restore_interrupted_ledger() -> List<u8> {
  install(interrupted_ledger)
  bytes_of(log_paths[1])
}

test "an existing ledger's rewrite of its lines can be cut anywhere after its heading"
    with scenarios {
  set_time_limit(120s)
  with_new_machine(() => {
    journal = restore_interrupted_ledger()
    for cut in 64..journal.size {
      _ = restore_interrupted_ledger()
      write_file(log_paths[1], journal[..cut])
      expect run_command("history").exit_code == 3 and run_command(receive_n).exit_code == 3

      remove_file(note_path)
      whole = lines_before(cut)
      expect run_command("history") == CommandResult { stdout: whole, stderr: no_note_warning }
      expect run_command(receive_n).stderr.starts_with(no_note_warning)
      expect run_command("history") == CommandResult { stdout: whole + n_line }
    }
  })
}

// Runs a scene on that ledger with no note, and with journal.1, which it's given, cut in its last
// line.
fn with_cut_rewrite(scene: fn([u8])) {
  with_new_machine(() => {
    damaged = copy restore_interrupted_ledger()[..430]
    write_file(log_paths[1], damaged)
    remove_file(note_path)
    scene(damaged)
  })
}

test "a cut rewrite is left alone until a change is accepted, and then kept" with scenarios {
  with_cut_rewrite(damaged => {
    expect output_of("activity A --on 2023-01-01").contains("A was disposed of on 2022-01-01")
    expect run_command("dispose A --on 2023-01-01").exit_code == 1
    expect bytes_of(log_paths[1]) == damaged and read_file_bytes("ledger/cut-1/journal.1") is none

    expect run_command("void disposal A --reason kept") == CommandResult {
      stdout: interrupted_lines[4].0,
      stderr: no_note_warning
        + "the journal was cut short, and its files were copied to ledger/cut-1 before it was mended\n",
    }

    write_file(log_paths[1], damaged[..200])
    remove_file(note_path)
    expect run_command(receive_n).stderr.contains("ledger/cut-2")
    expect bytes_of("ledger/cut-1/journal.1") == damaged
    expect bytes_of("ledger/cut-2/journal.1") == damaged[..200]
  })
}

test "whatever fails in mending a cut, the lines, the warning and the damaged file are kept"
    with scenarios {
  set_time_limit(120s)
  with_cut_rewrite(damaged => {
    whole = lines_before(damaged.size)
    result = simulate(() => run_command(receive_n))
    scenarios.power_loss()
    history = run_command("history")
    if result.exit_code == 0 or history.stdout != whole {
      expect history.stdout == whole + n_line
    } else {
      expect history.stderr == no_note_warning
    }

    expect [log_paths[1], "ledger/cut-1/journal.1"].any(path => read_file_bytes(path) == damaged)
    _ = run_command(receive_n)
    expect output_of("history") == whole + n_line
  })
}

test "mending a cut takes its turn with any other command" with scenarios {
  set_time_limit(120s)
  other = each("history", "dispose B --on 2023-01-01")
  with_cut_rewrite(_ => check_concurrent(receive_n, other, reads: ["history"]))
}

test "damage that has something whole after it isn't taken for a cut" with scenarios {
  set_time_limit(120s)
  with_new_machine(() => {
    journal = restore_interrupted_ledger()
    remove_file(note_path)

    // The first lacks just the disposal, and the second has a cut as well as a changed byte.
    var cases: List<List<u8>> = [
      journal[..247] + journal[275..],
      journal[..200] + [0] + journal[201..430],
    ]
    for at in 64..446 {
      cases.push(journal[..at] + [journal[at] ^ 1] + journal[at + 1..])
    }

    for damaged in cases {
      write_file(log_paths[1], damaged)
      for command in ["history", receive_n] {
        result = run_command(command)
        expect result.exit_code == 3 and result.stdout == ""
      }

      expect bytes_of(log_paths[1]) == damaged
    }
  })
}

test "a cut journal can be used again, whatever failed while its lines were rewritten"
    with scenarios {
  set_time_limit(120s)
  with_ledger(() => {
    _ = output_of("receive LAST H-3 1Bq --reference 2020-01-01 --on 2020-01-01")
    _ = simulate(replay: kill_before_sync, () => run_command(Action.receive.arguments))
    _ = simulate(() => run_command(receive_n))
    for path in log_paths { write_file(path, bytes_of(path).cut_bytes("LAST").0) }
    remove_file(note_path)

    expect run_command("history") == CommandResult { stdout: s1_line, stderr: no_note_warning }
    expect output_of(receive_n) == n_line
    expect run_command("history") == CommandResult { stdout: s1_line + n_line }
  })
}
