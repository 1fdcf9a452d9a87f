// Decks and helpers for the tests in commands/, which run the real main on a simulated machine.
import io
import json
import server/scenarios {
  CommandResult, HostProcess, main_host, read_file, remove_file, set_disk_fault, start_command,
  write_file,
}
import ./helpers { deck }

const bradford: [u8] = embed "../protocols/bradford.txt"

pub const small = deck + """
  transfer 5uL from serum:A1 to assay:A1
  transfer 0.5uL from stock:A1 to standards:A1
  transfer 250uL from dye to assay:A1
  transfer 50uL from dye to standards:A1 mix 2 x 40uL
  """

pub const dye_deck = """
  trough 1 dye
  plate 2 assay 8x12
  tips 3 200uL 1-96
  waste 4

  """

pub const two_fills = dye_deck + """
  transfer 100uL from dye to assay:A1
  transfer 100uL from dye to assay:A2
  """

pub const serum_deck = """
  samples 1 serum 8x12
  plate 2 assay 8x12
  trough 4 dye
  tips 6 200uL 1-96
  waste 7

  """

// Protocols, each with the log of an earlier run of it.
const old_runs = embed "../test/old_runs/"

pub fn with_tool(scene: fn()) {
  scenarios.run(main, autostart: false, files: [("small", small), ("bradford", bradford)], scene)
}

// Runs the scene with one of `old_runs` as p.txt and old.jsonl.
pub fn with_old_run(name: Str, scene: fn()) {
  with_tool(() => {
    for (file, contents) in old_runs {
      if file == "{name}.txt" { write_file("p.txt", contents) }
      if file == "{name}.jsonl" { write_file("old.jsonl", contents) }
    }

    scene()
  })
}

// Runs a command to its end with `--log log`, and returns its exit code and standard output.
pub fn run_with_log(arguments: Str) -> (Int, Text) {
  process = start_command("{arguments} --log log")
  (process.wait_for_exit(2h) else panic("the run ends"), process.stdout())
}

pub fn refusal(message: Str) -> CommandResult {
  CommandResult { exit_code: 2, stderr: "assay: {message}\n" }
}

pub fn refusal_to_resume(log: Str, line: Str) -> CommandResult {
  refusal("{log} is spent, so it can't be resumed. {log}.spent says: {line}")
}

pub const log_was_changed = "the log was moved, removed or changed during its run"

pub fn text_of(file: Str) -> Text { read_file(file) else panic("the file is there") }

// Each keeps its line break, so that any of them can be joined into a file again.
pub fn lines_of(file: Str) -> List<Text> { text_of(file).lines().map(line => "{line}\n") }

pub fn replace_in(file: Str, was: Str, now: Str) {
  write_file(file, text_of(file).replace(was, now))
}

pub data Entry is json.Json { time: Moment, msg: Text, transfer: Int?, outcome: Text? }

pub fn decoded_entries() -> List<Entry> { lines_of("log").map(line => json.decode<Entry>(line)) }

// Checks that the log is whole and in time order, with one entry for each transfer.
pub fn logged_outcomes(transfers: Int) -> List<Text> {
  entries = decoded_entries()
  expect entries[0].msg == "run started" and entries[entries.size - 1].msg == "run ended"
  expect entries.map(entry => entry.time).is_sorted()
  logged =
    entries.filter(entry => entry.msg == "transfer").sorted_by(entry => entry.transfer else 0)
  expect logged.filter_map(entry => entry.transfer) == List.filled_by(transfers, at => at + 1)
  logged.filter_map(entry => entry.outcome)
}

// The entries in the file named log, each from its `msg` on.
pub fn entry_texts() -> List<Text> {
  log = text_of("log")
  log.lines().map(line => "{line.cut_text(`"msg":`).1 else panic("each entry has a msg")}")
}

// The entry for that transfer, as it was shown on standard error.
pub fn shown_entry(process: HostProcess, number: Int) -> Text {
  shown = process.stderr()
  entry = shown.lines().first_where(line => line.contains(" transfer={number} "))
  "{entry else panic("the transfer is logged")}"
}

pub type Meddling = removes | empties | drops_first_entry | adds_entry | starts_another_log

pub fn meddle(meddling: Meddling, log: Str = "log") {
  text = text_of(log)
  (first, rest) = text.cut('\n')
  match meddling {
    :removes => remove_file(log)
    :empties => write_file(log, "")
    :drops_first_entry => write_file(log, rest else "")
    :adds_entry => write_file(log, "{text}{first}\n")
    :starts_another_log => {
      remove_file(log)
      write_file(log, "{first}\n")
    }
  }
}

pub type Delay = lock | hung_disk

// Keeps anything from being saved to the log until `meanwhile` has returned.
pub fn hold_up_log(delay: Delay, meanwhile: fn()) {
  match delay {
    :lock => main_host().run_function(() => {
      _lock = io.lock("log", shared: true)
      meanwhile()
    })
    :hung_disk => {
      set_disk_fault(:stalled("log"))
      meanwhile()
      set_disk_fault(:ok)
    }
  }
}
