// Corrections and voids, the history that keeps them, and looking back with --as-of.
import server/scenarios { CommandResult, run_command }
import ../main { complaint, output_of, receive_s1, s1_line, with_ledger, with_new_machine }

const wrong_s1 = "receive S1 Sr-90 37GBq --reference 2020-01-01 --on 2020-02-01"

const wrong_s1_line =
  "2020-02-01 received S1: Sr-90=28.79y,Y-90=64.05h, 37000000000Bq on 2020-01-01\n"

const s1_split_line = "2024-05-01 split S1: S1a=1 S1b=3\n"
const s1_correction_line = "corrected (GBq typed for MBq): {s1_line}"

// Runs a scene on a ledger in which S1 was received in the wrong unit, split, and then corrected.
fn with_corrected_receipt(scene: fn()) {
  with_new_machine(() => {
    expect output_of(wrong_s1) == wrong_s1_line
    expect output_of("split S1 S1a=1 S1b=3 --on 2024-05-01") == s1_split_line
    expect output_of("{receive_s1} --correct 'GBq typed for MBq'") == s1_correction_line
    scene()
  })
}

test "a correction carries through to the parts, and the wrong entry stays in the history"
    with scenarios {
  with_corrected_receipt(() => {
    expect output_of("activity --on 2027-01-07 --unit MBq") == """
      On 2027-01-07: 2 sources held
      source       nuclide  activity (MBq)
      S1a          Sr-90    7.812147
      S1a          Y-90     7.81413
      S1a          total    15.62628
      S1b          Sr-90    23.43644
      S1b          Y-90     23.44239
      S1b          total    46.87883
      all sources  Sr-90    31.24859
      all sources  Y-90     31.25652
      all sources  total    62.50511

      """
    expect output_of("history") == wrong_s1_line + s1_split_line + s1_correction_line
  })
}

test "a refused correction says why, and records nothing" with scenarios {
  with_corrected_receipt(() => {
    before = output_of("history")
    expect run_command("{receive_s1} --correct again")
      == complaint(1, "the entry already reads: {s1_line.trim()}")
    expect run_command("receive S1a H-3 1Bq --reference 2020-01-01 --on 2020-01-01 --correct x")
      == complaint(1, "S1a has no receipt in force")
    expect run_command("receive S1 H-3 1Bq --reference 2020-01-01 --on 2025-01-01 --correct x")
      == complaint(
        1,
        "this entry would then be refused (S1 wasn't held until 2025-01-01): {s1_split_line.trim()}",
      )
    for reason in ["''", "' '", "'a\nb'", ""] {
      expect run_command("{wrong_s1} --correct {reason}").exit_code == 2
    }

    expect run_command("--ledger typo {receive_s1} --correct x")
      == complaint(3, "there's no ledger in typo; the first receipt creates one")
    expect output_of("history") == before
  })
}

// As floats, 4.1MBq is a little less than 4100000Bq.
test "a correction is judged by its line, and not by how it was typed" with scenarios {
  with_new_machine(() => {
    dates = "--reference 2020-01-01 --on 2020-01-01"
    _ = output_of("receive S H-3 4.1MBq {dates}")
    expect run_command("receive S H-3=12.32y 4100000Bq {dates} --correct x").exit_code == 1
    expect output_of("receive S H-3=4499.88d 4100000Bq {dates} --correct '--in days'")
      == "corrected (--in days): 2020-01-01 received S: H-3=4499.88d, 4100000Bq on 2020-01-01\n"
  })
}

const void_s1_split = "void split S1 --reason 'it was S7 that was split'"
const s1_void_line = "voided (it was S7 that was split): {s1_split_line}"

test "a source whose split is voided is held again, and its parts are unknown" with scenarios {
  with_corrected_receipt(() => {
    expect run_command(void_s1_split) == CommandResult { stdout: s1_void_line }
    expect output_of("activity S1 --on 2027-01-07").starts_with("On 2027-01-07: S1 is held\n")
    expect run_command("activity S1b --on 2027-01-07") == complaint(1, "there's no source S1b")

    disposal_line = output_of("dispose S1 --on 2027-01-07")
    expect output_of("void disposal S1 --reason kept") == "voided (kept): {disposal_line}"
    expect output_of("void receipt S1 --reason lost") == "voided (lost): {s1_line}"
    expect output_of("activity --on 2027-01-07").starts_with("On 2027-01-07: 0 sources held\n")
    expect output_of(wrong_s1) == wrong_s1_line
  })
}

test "a refused void says why, and records nothing" with scenarios {
  with_corrected_receipt(() => {
    before = output_of("history")
    expect run_command("void receipt S1 --reason 'never arrived'") == complaint(
      1,
      "this entry would then be refused (there's no source S1): {s1_split_line.trim()}",
    )
    expect run_command("void disposal S1 --reason x") == complaint(1, "S1 has no disposal in force")
    for mistake in [
      "split S1",
      "split S1 --reason ' '",
      "split --reason x",
      "dispose S1 --reason x",
    ] {
      expect run_command("void {mistake}").exit_code == 2
    }

    expect run_command("--ledger typo {void_s1_split}")
      == complaint(3, "there's no ledger in typo; the first receipt creates one")
    expect output_of("history") == before
  })
}

test "the history can be numbered, or cut down to the entries in force" with scenarios {
  with_corrected_receipt(() => {
    expect output_of("history --current") == s1_line + s1_split_line
    expect output_of("history --current --numbered") == "3 {s1_line}2 {s1_split_line}"

    _ = output_of(void_s1_split)
    expect output_of("history --numbered")
      == "1 {wrong_s1_line}2 {s1_split_line}3 {s1_correction_line}4 {s1_void_line}"
    expect output_of("history --current --numbered") == "3 {s1_line}"

    _ = output_of("void receipt S1 --reason 'never arrived'")
    expect output_of("history --current") == ""
  })
}

test "a report can look back to before a correction or a void" with scenarios {
  with_corrected_receipt(() => {
    _ = output_of(void_s1_split)
    expect output_of("activity S1b --on 2027-01-07 --unit MBq --as-of 2") == """
      On 2027-01-07: S1b is held
      source  nuclide  activity (MBq)
      S1b     Sr-90    23436.44
      S1b     Y-90     23442.39
      S1b     total    46878.83

      """
    expect output_of("history --as-of 2") == wrong_s1_line + s1_split_line
    expect output_of("history --current --numbered --as-of 3") == "3 {s1_line}2 {s1_split_line}"
    expect run_command("sensitivity S1b --on 2027-01-07 --as-of 1")
      == complaint(1, "there's no source S1b")
  })
}

test "--as-of takes the number of a line in the history" with scenarios {
  report = each("history", "activity --on 2027-01-07", "sensitivity S1 --on 2027-01-07")
  with_ledger(() => {
    expect output_of("{report} --as-of 1") == output_of(report)
    for beyond in ["2", "99999999999999999999"] {
      expect run_command("{report} --as-of {beyond}") == complaint(1, "the history has only 1 line")
    }

    for mistake in ["0", "-1", "1.5", "last"] {
      expect run_command("--ledger typo {report} --as-of {mistake}")
        == complaint(2, "\"{mistake}\" isn't a whole number from 1 up")
    }
  })
}
