// The examples in README.md.
import server/scenarios { run_command }
import ../main { with_new_machine }

const readme: Str = embed "../../README.md"

test "the README's examples run in order, and print what it shows" with scenarios {
  examples = readme.lines().filter_map(line => line.strip_prefix("    "))
  with_new_machine(() => {
    var outputs = List<Text>()
    for example in examples {
      result = run_command(example.strip_prefix("sources ") else continue)
      expect result.exit_code == 0 and not result.stderr.contains("warning")
      outputs.push(result.stdout)
    }

    inventory =
      outputs.first_where(output => output.starts_with("On ")) else panic("it has a report")
    expect examples.join("\n").contains(inventory)
  })
}
