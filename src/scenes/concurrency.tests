// Commands that run at the same time.
import tasks
import server/scenarios { check_concurrent, run_command }
import ../main { Action, Amendment, output_of, with_ledger, with_new_machine }

test "two commands at once act as if one ran after the other" with scenarios {
  set_time_limit(120s)
  (first, second) = (each(Action.all), each(Action.all))
  with_ledger(() => check_concurrent(first.arguments, second.arguments, reads: ["history"]))
}

test "a correction or a void takes its turn with any other command" with scenarios {
  set_time_limit(120s)
  amendment = each(Amendment.all).arguments
  other = each(Action.split.arguments, Action.report.arguments, each(Amendment.all).arguments)
  (first, second) = each((amendment, other), (other, amendment))
  with_ledger(() => check_concurrent(first, second, reads: ["history"]))
}

test "several first receipts at once all go into one ledger" with scenarios {
  with_new_machine(() => {
    lines = simulate(only: [], () => tasks.map_index(3, i => {
      result = run_command("receive S{i} H-3 1Bq --reference 2020-01-01 --on 2020-01-01")
      expect result.exit_code == 0 and not result.stderr.contains("warning")
      result.stdout
    }))

    expect output_of("history").lines().sorted() == lines.map(line => line.trim())
  })
}
