// What the tests in scenes/ share. Each of those runs the real main on a simulated machine.
import server/scenarios { CommandResult, read_file_bytes, run_command }

pub const receive_s1 = "receive S1 Sr-90 37MBq --reference 2020-01-01 --on 2020-02-01"
pub const s1_line = "2020-02-01 received S1: Sr-90=28.79y,Y-90=64.05h, 37000000Bq on 2020-01-01\n"

pub const log_paths: List<Text> = ["ledger/journal.0", "ledger/journal.1"]
pub const note_path = "ledger/journal.end"

pub const no_note_warning =
  "warning: ledger/journal.end is missing or damaged, so the latest entries may have been lost\n"

// Runs a scene on a machine that has the program, and no ledger yet.
pub fn with_new_machine(scene: fn()) { scenarios.run(main, autostart: false, scene: scene) }

// Runs a scene on a machine whose ledger has the source S1.
pub fn with_ledger(scene: fn()) {
  with_new_machine(() => {
    expect output_of(receive_s1) == s1_line
    scene()
  })
}

pub fn output_of(command: Str) -> Text {
  result = run_command(command)
  expect result.exit_code == 0
  result.stdout
}

pub fn complaint(exit_code: Int, message: Str) -> CommandResult {
  CommandResult { exit_code, stderr: "sources: {message}\n" }
}

pub fn bytes_of(path: Str) -> List<u8> {
  read_file_bytes(path) else panic("the ledger has this file")
}

pub table Action | arguments: Str {
  receive        | "receive B Co-60 1GBq --reference 2020-01-01 --on 2020-03-01"
  split          | "split S1 B=1 C=3 --on 2021-01-01"
  dispose        | "dispose S1 --on 2022-01-01"
  report         | "activity --on 2023-01-01"
}

// Each of these rules out Action.split, and is ruled out by it.
pub table Amendment | arguments: Str {
  correct           | "receive S1 Sr-90 1MBq --reference 2020-01-01 --on 2021-06-01 --correct late"
  void              | "void receipt S1 --reason 'never arrived'"
}

// This kills a command that has written its entry, as it begins to sync it.
pub const kill_before_sync = "crash(Disk.sync_yielding, 1)"
