// Splits whose parts are given their activities, with one as the rest.
import server/scenarios { run_command }
import ../main { complaint, output_of, s1_line, with_ledger, with_new_machine }

const stated_split = "split S1 S1a=10MBq S1b=rest S1c=100uCi --on 2024-05-01"
const stated_split_line = "2024-05-01 split S1: S1a=10000000Bq S1b=rest S1c=3700000Bq\n"

fn with_stated_split(scene: fn()) {
  with_ledger(() => {
    expect output_of(stated_split) == stated_split_line
    scene()
  })
}

test "parts have their stated activities, with their daughters, and the rest has what's left"
    with scenarios {
  with_stated_split(() => {
    expect output_of("activity --on 2024-05-01 --unit MBq") == """
      On 2024-05-01: 3 sources held
      source       nuclide  activity (MBq)
      S1a          Sr-90    10
      S1a          Y-90     10.00254
      S1a          total    20.00254
      S1b          Sr-90    19.63601
      S1b          Y-90     19.64099
      S1b          total    39.277
      S1c          Sr-90    3.7
      S1c          Y-90     3.700939
      S1c          total    7.400939
      all sources  Sr-90    33.33601
      all sources  Y-90     33.34447
      all sources  total    66.68048

      """
    expect output_of("history") == s1_line + stated_split_line
  })
}

test "a part can be split again, and that can be corrected from one form to the other"
    with scenarios {
  with_stated_split(() => {
    by_weight = "2026-01-01 split S1b: S1d=1 S1e=7\n"
    expect output_of("split S1b S1d=1 S1e=7 --on 2026-01-01") == by_weight
    before = output_of("activity --on 2027-01-07")
    expect output_of(
      "split S1b S1d=2.5MBq S1e=rest --on 2026-01-01 --correct 'the weights were a guess'"
    ) == "corrected (the weights were a guess): 2026-01-01 split S1b: S1d=2500000Bq S1e=rest\n"
    expect output_of("activity --on 2027-01-07 --unit MBq") == """
      On 2027-01-07: 4 sources held
      source       nuclide  activity (MBq)
      S1a          Sr-90    9.373824
      S1a          Y-90     9.376203
      S1a          total    18.75003
      S1c          Sr-90    3.468315
      S1c          Y-90     3.469195
      S1c          total    6.93751
      S1d          Sr-90    2.439604
      S1d          Y-90     2.440223
      S1d          total    4.879827
      S1e          Sr-90    15.96684
      S1e          Y-90     15.9709
      S1e          total    31.93774
      all sources  Sr-90    31.24859
      all sources  Y-90     31.25652
      all sources  total    62.50511

      """
    expect run_command("split S1b S1d=2500kBq S1e=rest --on 2026-01-01 --correct x").exit_code == 1
    expect output_of("split S1b S1d=1 S1e=7 --on 2026-01-01 --correct x")
      == "corrected (x): {by_weight}"
    expect output_of("activity --on 2027-01-07") == before
  })
}

test "activities need one rest and no weights, and have to leave the rest something"
    with scenarios {
  with_ledger(() => {
    for parts in [
      "S1a=10MBq S1b=rest S1c=1",
      "S1a=10MBq S1b=rest S1c=rest",
      "S1a=10MBq S1b=10MBq",
      "S1a=10MBq S1b=1",
      "S1a=1 S1b=rest",
    ] {
      expect run_command("split S1 {parts} --on 2024-05-01")
        == complaint(2, "a split takes weights alone, or else activities and exactly one rest")
    }

    expect run_command("split S1 S1a=rest --on 2024-05-01")
      == complaint(2, "a split needs at least two parts")
    has = "S1 has 33336008.3960033Bq of its parent nuclide on 2024-05-01"
    expect run_command("split S1 S1a=30MBq S1b=rest S1c=4MBq --on 2024-05-01")
      == complaint(1, "{has}, and the parts have to come to less")
    expect output_of("history") == s1_line
    expect output_of("split --help").contains("S1a=10MBq S1b=rest")
  })
}

test "rounding neither leaves a rest nor takes one away" with scenarios {
  (certified, all, less, rest) = each(
    ("4100000Bq", "A=4.1MBq", "A=4.0999999MBq", "0.1"),
    ("1Bq", "A=0.3Bq B=0.7Bq", "A=0.3Bq B=0.699999999999999Bq", "1e-15"),
    ("1PBq", "A=1000TBq", "A=999999999999999Bq", "1"),
    ("2e-40Bq", "A=1e-40Bq B=1e-40Bq", "A=1e-40Bq", "1e-40"),
    ("1e40Bq", "A=1e40Bq", "A=1e-40Bq", "1e+40"),
  )
  with_new_machine(() => {
    _ = output_of("receive S H-3 {certified} --reference 2020-01-01 --on 2020-01-01")
    expect run_command("split S R=rest {all} --on 2020-01-01").exit_code == 1
    _ = output_of("split S R=rest {less} --on 2020-01-01")
    expect output_of("activity R --on 2020-01-01").ends_with(" {rest}\n")
  })
}

test "a stated activity outlasts a correction of the receipt, or else refuses it" with scenarios {
  with_stated_split(() => {
    dates = "--reference 2024-05-01 --on 2020-02-01"
    _ = output_of("receive S1 Co-60 20MBq {dates} --correct x")
    for (id, megabecquerels) in [("S1a", "10"), ("S1b", "6.3"), ("S1c", "3.7")] {
      expect output_of("activity {id} --on 2024-05-01 --unit MBq").ends_with(" {megabecquerels}\n")
    }

    why =
      "S1 has 13700000Bq of its parent nuclide on 2024-05-01, and the parts have to come to less"
    expect run_command("receive S1 Co-60 13.7MBq {dates} --correct x")
      == complaint(1, "this entry would then be refused ({why}): {stated_split_line.trim()}")
    expect output_of("void split S1 --reason x") == "voided (x): {stated_split_line}"
  })
}

// Returns the last two columns of a source's sensitivities.
fn percentages(id: Str, options: Str) -> List<Text> {
  rows = output_of("sensitivity {id} --on 2027-01-07 {options}").lines()
  rows[2..].map(row => row.words().list().last_items(2).join(" "))
}

test "a part with a stated activity has its source's sensitivities" with scenarios {
  with_stated_split(() => {
    expected = percentages("S1", "--as-of 1")
    expect expected[0] == "Sr-90=28.79y +0.168944"
    for id in ["S1a", "S1b", "S1c"] { expect percentages(id, "") == expected }
  })
}
