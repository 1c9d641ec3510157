// Confirming and refusing an entry, and the warning about a date in the future.
import time
import server/scenarios { CommandResult, run_command, start_command }
import ../main { complaint, output_of, receive_s1, s1_line, with_ledger, with_new_machine }

test "each entry is confirmed, and stays in the history" with scenarios {
  with_ledger(() => {
    split_line = "2021-01-01 split S1: B=1 C=3\n"
    disposal_line = "2022-01-01 disposed of B\n"
    expect run_command("split S1 B=1 C=3 --on 2021-01-01") == CommandResult { stdout: split_line }
    expect run_command("dispose B --on 2022-01-01") == CommandResult { stdout: disposal_line }
    expect output_of("history") == s1_line + split_line + disposal_line
  })
}

test "a refusal says why, and records nothing" with scenarios {
  with_ledger(() => {
    expect run_command(receive_s1) == complaint(1, "the id S1 is already in use")
    expect run_command("dispose Z --on 2021-01-01") == complaint(1, "there's no source Z")
    expect run_command("dispose S1 --on 2020-01-31")
      == complaint(1, "S1 wasn't held until 2020-02-01")
    expect run_command("split S1 B=1 --on 2021-01-01")
      == complaint(2, "a split needs at least two parts")
    expect run_command("receive B Co-60 5 --reference 2020-01-01 --on 2020-01-01")
      == complaint(2, "\"5\" isn't an activity, such as 37MBq")
    expect run_command("dispose S1 --on 2021-02-29").exit_code == 2
    expect output_of("history") == s1_line

    _ = output_of("dispose S1 --on 2021-01-01")
    expect run_command("split S1 B=1 C=1 --on 2020-06-01")
      == complaint(1, "S1 was disposed of on 2021-01-01")
  })
}

test "an entry stands if its confirmation can't be printed" with scenarios {
  with_ledger(() => {
    process = start_command("dispose S1 --on 2021-01-01")
    process.close_output()
    expect process.wait_for_exit(1m) == 4
    expect output_of("history") == s1_line + "2021-01-01 disposed of S1\n"
  })
}

fn future_warning(date: Str) -> Text {
  "warning: {date} is more than 90 days in the future; if that's a slip, correct the entry\n"
}

test "a mistyped year is recorded, with a warning" with scenarios {
  with_ledger(() => {
    line = "2206-01-01 disposed of S1\n"
    expect run_command("dispose S1 --on 2206-01-01")
      == CommandResult { stdout: line, stderr: future_warning("2206-01-01") }
    expect run_command("history") == CommandResult { stdout: s1_line + line }
    expect run_command("receive B Co-60 1GBq --reference 2072-01-05 --on 2020-01-05").stderr
      == future_warning("2072-01-05")
  })
}

// Sets the machine's clock.
fn set_time(text: Str) {
  moment = time.parse(text) else panic("it's a time")
  scenarios.move_clock(moment - Moment.from_ms(scenarios.checkpoint().at))
}

test "an entry or a correction warns of just its dates that are over 90 days away, and nothing else does"
    with scenarios {
  set_time_limit(120s)
  now = each("2028-01-07T00:00:00Z", "2028-01-07T23:59:00Z")

  // The second is 90 days on, in a leap year.
  dates = ["2028-01-07", "2028-04-06", "2028-04-07", "2082-01-07"]
  (on, reference) = (dates[each(0..4)], dates[each(0..4)])
  with_new_machine(() => {
    set_time(now)
    _ = output_of(receive_s1)
    of_on: Text = if on > dates[1] { future_warning(on) } else { "" }
    of_both = of_on
      + if reference > dates[1] and reference != on { future_warning(reference) } else { "" }
    for (command, warnings) in [
      ("receive R H-3 1Bq --reference {reference} --on {on}", of_both),
      ("receive R H-3 2Bq --reference {reference} --on {on} --correct x", of_both),
      ("split S1 B=1 C=1 --on {on}", of_on),
      ("split S1 B=1Bq C=rest --on {on} --correct x", of_on),
      ("dispose B --on 2028-01-07 --correct x", "sources: B has no disposal in force\n"),
      ("dispose B --on {on}", of_on),
      ("dispose B --on {on}", "sources: B was disposed of on {on}\n"),
      ("dispose B --on 9999-12-31 --correct x", future_warning("9999-12-31")),
      ("dispose B --on {on} --correct x", of_on),
      ("activity --on {on}", ""),
      ("sensitivity R --on {on}", ""),
      ("history", ""),
      ("void disposal B --reason x", ""),
      ("void split S1 --reason x", ""),
      ("void receipt R --reason x", ""),
    ] {
      result = run_command(command)
      expect result.stderr == warnings
      expect result.exit_code == if warnings.starts_with("sources:") { 1 } else { 0 }
    }
  })
}
