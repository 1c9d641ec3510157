// Noticing that a journal has lost entries, and the warning when its note can't show that.
import server/scenarios { CommandResult, remove_file, run_command, write_file }
import ../main {
  Action, Amendment, bytes_of, complaint, kill_before_sync, log_paths, no_note_warning, note_path,
  output_of, receive_s1, s1_line, with_ledger,
}

const b_line = "2020-01-01 received B: H-3=12.32y, 1Bq on 2020-01-01\n"

// Runs a scene on a ledger of three receipts, whose journal is cut off inside the third.
fn with_cut_journal(scene: fn()) {
  with_ledger(() => {
    _ = output_of("receive B H-3 1Bq --reference 2020-01-01 --on 2020-01-01")
    _ = output_of("receive LAST H-3 1Bq --reference 2020-01-01 --on 2020-01-01")
    journal = bytes_of(log_paths[0])
    write_file(log_paths[0], journal.cut_bytes("LAST").0)
    scene()
  })
}

test "a journal that was cut short is refused while its note is whole" with scenarios {
  with_cut_journal(() => {
    result = run_command(each("history", "activity --on 2021-01-01", "dispose S1 --on 2021-01-01"))
    expect result.exit_code == 3 and result.stdout == "" and result.stderr.contains("cut short")
  })
}

test "a ledger that has lost both log files, or nearly all of them, isn't started afresh"
    with scenarios {
  with_ledger(() => {
    for path in log_paths {
      size: Int? = each(none, 0, 16, 63)
      if size is some(kept) { write_file(path, bytes_of(path)[..kept]) } else { remove_file(path) }
    }

    expect run_command(each("history", Action.receive.arguments))
      == complaint(3, "the journal in ledger is missing or emptied; restore a backup")
  })
}

test "reports and entries alike are refused if one log file is missing" with scenarios {
  with_ledger(() => {
    remove_file(log_paths[each(0, 1)])
    expect run_command(each("history", Action.receive.arguments))
      == complaint(3, "the journal in ledger is missing or emptied; restore a backup")
  })
}

test "every command warns if the journal's note is missing" with scenarios {
  with_cut_journal(() => {
    remove_file(note_path)
    expect run_command("history")
      == CommandResult { stdout: s1_line + b_line, stderr: no_note_warning }
    expect run_command("activity --on 2021-01-01").stderr == no_note_warning
    expect run_command("activity LAST --on 2021-01-01") == CommandResult {
      exit_code: 1,
      stderr: no_note_warning + "sources: there's no source LAST\n",
    }

    // An entry can still be recorded, and that writes a new note.
    disposal = run_command("dispose S1 --on 2021-01-01")
    expect disposal.exit_code == 0 and disposal.stderr.starts_with(no_note_warning)
    expect run_command("history") == CommandResult { stdout: s1_line + b_line + disposal.stdout }
  })
}

test "a refused entry doesn't end the warning" with scenarios {
  with_ledger(() => {
    if each(true, false) { remove_file(note_path) } else { write_file(note_path, "damaged\n") }
    expect run_command("dispose S5 --on 2021-01-01")
      == CommandResult { exit_code: 1, stderr: no_note_warning + "sources: there's no source S5\n" }

    expect run_command("history") == CommandResult { stdout: s1_line, stderr: no_note_warning }
  })
}

// The last three are refused.
const attempts: List<Text> = [
  Action.dispose.arguments,
  Amendment.correct.arguments,
  Amendment.void.arguments,
  receive_s1,
  "{receive_s1} --correct unchanged",
  "void split S1 --reason x",
]

test "whatever is refused or fails, the warning lasts until the history has a new line"
    with scenarios {
  set_time_limit(120s)
  command = attempts[each(0..attempts.size)]
  with_ledger(() => {
    remove_file(note_path)
    result = simulate(() => run_command(command))
    history = run_command("history")
    if history.stdout == s1_line { expect history.stderr == no_note_warning }
    if result.exit_code == 0 and not result.stderr.contains("wasn't saved") {
      expect history == CommandResult { stdout: s1_line + result.stdout }
    }
  })
}

// It may be behind after a power cut, and README.md has the officer repeat the command.
test "a refused entry still brings a whole note up to date" with scenarios {
  with_ledger(() => {
    behind = bytes_of(note_path)
    _ = output_of(Action.dispose.arguments)
    latest = bytes_of(note_path)
    write_file(note_path, behind)
    expect run_command(Action.dispose.arguments).exit_code == 1
    expect bytes_of(note_path).starts_with(latest.trim_end())
  })
}

test "a note that was cut off or zeroed gets the same warning" with scenarios {
  with_cut_journal(() => {
    note = bytes_of(note_path)

    // The note is whole once it has its newline. Any more of those are padding.
    for size in 0..=note.trim_end().size {
      for damaged in [copy note[..size], note[..size] + List.filled(note.size - size, u8(0))] {
        write_file(note_path, damaged)
        expect run_command("history").stderr == no_note_warning
      }
    }
  })
}

test "a note with a changed digit gets the same warning" with scenarios {
  with_cut_journal(() => {
    var note = bytes_of(note_path)
    note[1] = if note[1] == '1' { '2' } else { '1' }
    write_file(note_path, note)
    expect run_command("history")
      == CommandResult { stdout: s1_line + b_line, stderr: no_note_warning }
  })
}

test "log files from before a crash are refused beside a note from after it" with scenarios {
  with_ledger(() => {
    backup = log_paths.map(path => bytes_of(path))
    _ = simulate(replay: kill_before_sync, () => run_command(Action.receive.arguments))
    _ = output_of(Action.dispose.arguments)
    for i, path in log_paths { write_file(path, backup[i]) }

    result = run_command(each("history", Action.dispose.arguments))
    expect result.exit_code == 3 and result.stdout == "" and result.stderr.contains("cut short")
  })
}

test "a journal that's cut short after a power cut is refused" with scenarios {
  with_ledger(() => {
    _ = output_of("receive LAST H-3 1Bq --reference 2020-01-01 --on 2020-01-01")
    scenarios.power_loss()
    expect run_command("history").stderr == ""

    write_file(log_paths[0], bytes_of(log_paths[0]).cut_bytes("LAST").0)
    result = run_command("history")
    expect result.exit_code == 3 and result.stdout == "" and result.stderr.contains("cut short")
  })
}
