// Ledgers that earlier versions wrote. Don't write them again with a later one: the point is that
// the ledgers which laboratories have still mean the same.
import server/scenarios { CommandResult, run_command, write_file }
import ../main { output_of, with_new_machine }

// Puts a ledger's files on the machine.
pub fn install(files: [(Str, [u8])]) {
  for (name, contents) in files { write_file("ledger/{name}", contents) }
}

// The first version of the program wrote this ledger, and printed the reports in its test.
const first_ledger = embed "golden/first/"

test "a ledger from the first version gives the same history and inventory" with scenarios {
  with_new_machine(() => {
    install(first_ledger)
    expect run_command("history") == CommandResult {
      stdout: """
        2020-02-29 received OLD: X-1=2y,X-2=30d@87.6%,X-3=12h,X-4=45min,X-5=20s,X-6=5ms,X-7=164.3us, 55500000Bq on 2019-03-04
        2021-06-01 received Källa: Co-60=1925.28d, 2000000000Bq on 2021-06-07
        2022-01-01 split OLD: A=1 B=300
        2023-12-31 disposed of A

        """,
    }

    expect output_of("activity --on 2024-01-01") == """
      On 2024-01-01: 2 sources held
      source       nuclide  activity (Bq)
      Källa        Co-60    1.426815e+09
      Källa        total    1.426815e+09
      B            X-1      1.03735e+07
      B            X-2      9476357
      B            X-3      9482847
      B            X-4      9483253
      B            X-5      9483256
      B            X-6      9483256
      B            X-7      9483256
      B            total    6.726572e+07
      all sources  Co-60    1.426815e+09
      all sources  X-1      1.03735e+07
      all sources  X-2      9476357
      all sources  X-3      9482847
      all sources  X-4      9483253
      all sources  X-5      9483256
      all sources  X-6      9483256
      all sources  X-7      9483256
      all sources  total    1.494081e+09

      """
    expect run_command("dispose B --on 2024-01-01")
      == CommandResult { stdout: "2024-01-01 disposed of B\n" }

    expect run_command("split OLD A=1 B=1 --on 2022-01-01 --correct halves")
      == CommandResult { stdout: "corrected (halves): 2022-01-01 split OLD: A=1 B=1\n" }
    expect output_of("activity B --on 2024-01-01").contains("X-1      5204038\n")
  })
}

// The last version that could only split by weights wrote this ledger.
const amended_ledger = embed "golden/amended/"

test "splits that an earlier version corrected or voided read as they did" with scenarios {
  with_new_machine(() => {
    install(amended_ledger)
    expect run_command("history") == CommandResult {
      stdout: """
        2020-02-01 received S: Sr-90=28.79y,Y-90=64.05h, 37000000Bq on 2020-01-01
        2021-01-01 split S: A=1 B=3
        2022-01-01 split B: C=1 D=9223372036854775807
        voided (unsplit): 2022-01-01 split B: C=1 D=9223372036854775807
        corrected (thirds): 2021-01-02 split S: A=2 B=3 E=5

        """,
    }

    expect output_of("activity A --on 2024-01-01").contains("Sr-90    6720591\n")
    expect output_of("activity C --on 2024-01-01 --as-of 3").contains("Sr-90    2.73243e-12\n")
  })
}

// The last version that took invisible characters in a new id wrote this ledger.
const invisible_ledger = embed "golden/invisible/"

test "a source that already has an invisible character in its id can still be used" with scenarios {
  with_new_machine(() => {
    install(invisible_ledger)
    (received, part) = ("S\u{200b}", "a\u{ad}")
    expect output_of("history") == """
      2020-01-01 received {received}: H-3=12.32y, 1Bq on 2020-01-01
      2020-01-01 received T: H-3=12.32y, 2Bq on 2020-01-01
      2020-01-01 split T: a=1 {part}=1

      """
    for command in [
      "activity {received} --on 2020-01-01",
      "sensitivity {part} --on 2020-01-01",
      "receive {received} H-3 3Bq --reference 2020-01-01 --on 2020-01-01 --correct x",
      "receive T H-3 4Bq --reference 2020-01-01 --on 2020-01-01 --correct x",
      "split {received} B=1 C=1 --on 2021-01-01",
      "split {received} B=1 C=2 --on 2021-01-01 --correct x",
      "dispose {part} --on 2021-01-01",
      "dispose {part} --on 2021-01-02 --correct x",
      "void disposal {part} --reason x",
      "void split {received} --reason x",
      "void receipt {received} --reason x",
      "split T a=1 b=1 --on 2020-01-01 --correct x",
    ] {
      _ = output_of(command)
    }
  })
}
