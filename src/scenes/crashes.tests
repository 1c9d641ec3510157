// What survives a kill, a power cut or a failing disk.
import server/scenarios { CommandResult, check_all_or_nothing, run_command, write_file }
import ../main {
  Action, Amendment, bytes_of, kill_before_sync, log_paths, note_path, output_of, receive_s1,
  s1_line, with_ledger, with_new_machine,
}

test "whatever fails, an entry is whole or absent, and kept if it was confirmed" with scenarios {
  action = each(Action.receive, Action.split, Action.dispose)

  // journal.end is the least length that the log may have. It's written after the entry is synced,
  // so a failure can leave the previous one in place, which is still true.
  with_ledger(() => check_all_or_nothing(action.arguments, reads: ["history"], ignored_files: [
    note_path,
  ]))
}

test "whatever fails, a correction or a void is whole or absent, and is safe to repeat"
    with scenarios {
  set_time_limit(120s)
  amendment = each(Amendment.all)
  with_ledger(
    () => check_all_or_nothing(
      amendment.arguments,
      reads: ["history", Action.report.arguments],
      ignored_files: [note_path],
    )
  )
}

test "whatever fails while the ledger is created, it can be used afterward" with scenarios {
  with_new_machine(() => {
    first = simulate(() => run_command(receive_s1))
    scenarios.power_loss()
    if first.exit_code == 0 or not first.stdout.is_empty() {
      expect output_of("history") == s1_line
      expect first.stderr.contains("warning") or run_command("history").stderr == ""
    }

    _ = run_command(receive_s1)
    expect output_of("history") == s1_line
  })
}

// A 1 would tell the officer that nothing was recorded, which isn't known here. The third sync is
// the entry's own.
test "a failing disk is never taken for a refusal or a confirmation" with scenarios {
  fault = each(scenarios.DiskFault.full, :error, :error_after(1), :error_after(2))
  with_ledger(() => {
    scenarios.set_disk_fault(fault)
    result = run_command(Action.dispose.arguments)
    scenarios.set_disk_fault(:ok)
    expect result.exit_code == 3 and result.stdout == ""
  })
}

test "an entry that was written just before a kill is kept once the history has shown it"
    with scenarios {
  with_ledger(() => {
    _ = simulate(replay: kill_before_sync, () => run_command(Action.dispose.arguments))
    both_lines = s1_line + "2022-01-01 disposed of S1\n"
    expect output_of("history") == both_lines
    scenarios.power_loss()
    expect output_of("history") == both_lines
  })
}

test "whatever fails in a command, what's reported next survives a power cut" with scenarios {
  set_time_limit(120s)
  command = each(
    each(Action.receive, Action.split, Action.dispose).arguments,
    each(Amendment.all).arguments,
  )
  report = each("history", Action.report.arguments)
  with_ledger(() => {
    _ = simulate(() => run_command(command))
    shown = output_of(report)
    scenarios.power_loss()
    expect output_of(report) == shown
  })
}

test "a ledger whose folder can't be made is a storage error" with scenarios {
  with_new_machine(() => {
    write_file("ledger", "not a folder")
    expect run_command(receive_s1).exit_code == 3
  })
}

test "whatever fails, an entry that's confirmed with no warning can't be lost unnoticed"
    with scenarios {
  set_time_limit(120s)
  with_ledger(() => {
    backup = log_paths.map(path => bytes_of(path))
    result = simulate(() => run_command(Action.dispose.arguments))
    if result.stdout == "" or result.stderr.contains("warning") { return }
    scenarios.power_loss()
    expect run_command("history") == CommandResult { stdout: s1_line + result.stdout }

    for i, path in log_paths { write_file(path, backup[i]) }
    expect run_command("history").exit_code == 3
  })
}
