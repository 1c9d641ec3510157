// What the command line refuses: repeated options, invisible characters and a mistyped folder.
import server/scenarios { run_command }
import ../main { complaint, output_of, s1_line, with_ledger }

test "an option that takes a value can't be given twice, even with the same one" with scenarios {
  with_ledger(() => {
    receive = "receive B Co-60 1GBq --reference 2020-01-01 --on 2020-01-01"
    for (command, option) in [
      ("{receive} --on 2021-01-01", "--on"),
      ("{receive} --reference=2020-01-01", "--reference"),
      ("{receive} --ledger other --ledger ledger", "--ledger"),
      ("--ledger ledger {receive} --ledger other", "--ledger"),
      (
        "receive S1 H-3 1Bq --reference 2020-01-01 --on 2020-01-01 --correct x --correct y",
        "--correct",
      ),
      ("split S1 B=1 C=1 --on 2021-01-01 --on 2021-01-01", "--on"),
      ("dispose S1 --on 2021-01-01 --correct x --correct x", "--correct"),
      ("void receipt S1 --reason x --reason x", "--reason"),
      ("activity --on 2021-01-01 --unit Bq --unit Bq", "--unit"),
      ("sensitivity --on 2021-01-01 --as-of 1 --as-of 1", "--as-of"),
      ("history --as-of 1 --as-of 1", "--as-of"),
      ("--ledger ledger --ledger ledger chains", "--ledger"),
    ] {
      result = run_command(command)
      expect result.exit_code == 2 and result.stdout == ""
      expect result.stderr.contains("{option} was given twice")
    }

    expect run_command("--ledger other history").exit_code == 3
    expect output_of("history --current --numbered --current --numbered") == "1 {s1_line}"
  })
}

test "an invisible character doesn't make a second source" with scenarios {
  with_ledger(() => {
    receipt = run_command("receive S1\u{200b} Co-60 1GBq --reference 2020-01-01 --on 2020-01-01")
    expect receipt.exit_code == 2 and receipt.stderr.contains("U+200B")
    split = run_command("split S1 a=1 a\u{ad}=1 --on 2021-01-01")
    expect split.exit_code == 2 and split.stderr.contains("U+00AD")
    expect output_of("history") == s1_line
  })
}

// Unicode's default-ignorable characters, by the first and the last of each range.
const invisible_ranges: List<(Text, Text)> = [
  ("00AD", "00AD"),
  ("034F", "034F"),
  ("061C", "061C"),
  ("115F", "1160"),
  ("17B4", "17B5"),
  ("180B", "180F"),
  ("200B", "200F"),
  ("202A", "202E"),
  ("2060", "206F"),
  ("3164", "3164"),
  ("FE00", "FE0F"),
  ("FEFF", "FEFF"),
  ("FFA0", "FFA0"),
  ("FFF0", "FFF8"),
  ("1BCA0", "1BCA3"),
  ("1D173", "1D17A"),
  ("E0000", "E0FFF"),
]

fn char_of(code: Str) -> Char {
  Char.of(u32(code.parse_digits(16) else panic("it's in hex"))) else panic("it's a character")
}

test "no command gives a new source an id with any invisible character, wherever it is"
    with scenarios {
  set_time_limit(120s)
  with_ledger(() => {
    _ = output_of("receive T H-3 1Bq --reference 2020-01-01 --on 2020-01-01")
    _ = output_of("split T T1=1 T2=1 --on 2021-01-01")
    before = output_of("history")
    for code in invisible_ranges.flat_map(((first, last)) => [copy first, copy last]) {
      char = char_of(code)
      for command in [
        "receive {char}B H-3 1Bq --reference 2020-01-01 --on 2020-01-01",
        "split S1 B{char}1=1 C=1 --on 2021-01-01",
        "split S1 B=1Bq C{char}=rest --on 2021-01-01",
        "split T T1=1 T2=1 {char}=1 --on 2021-01-01 --correct x",
      ] {
        result = run_command(command)
        expect result.exit_code == 2 and result.stderr.contains("U+{code}")
      }
    }

    expect output_of("history") == before
  })
}

test "visible letters that look alike make different ids" with scenarios {
  with_ledger(() => {
    parts = "A=1 \u{391}=1 \u{410}=1 \u{c5}=1 A\u{30a}=1"
    expect output_of("split S1 {parts} --on 2021-01-01") == "2021-01-01 split S1: {parts}\n"
  })
}

test "a mistyped folder isn't taken for an empty ledger" with scenarios {
  with_ledger(() => {
    expect run_command(each("--ledger typo history", "history --ledger typo"))
      == complaint(3, "there's no ledger in typo; the first receipt creates one")
    expect output_of("--ledger typo chains").contains("Sr-90=28.79y,Y-90=64.05h\n")
  })
}
