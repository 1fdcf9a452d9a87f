// These tests run the real main on a simulated machine.
import server/scenarios { CommandResult, run_command, start_command, write_file }
import ./helpers { deck }

const bradford: [u8] = embed "../protocols/bradford.txt"

const small = deck + """
  transfer 5uL from serum:A1 to assay:A1
  transfer 0.5uL from stock:A1 to standards:A1
  transfer 250uL from dye to assay:A1
  transfer 50uL from dye to standards:A1 mix 2 x 40uL
  """

fn with_tool(scene: fn()) {
  scenarios.run(main, autostart: false, files: [("small", small), ("bradford", bradford)], scene)
}

test "plan shows each tip's transfers" with scenarios {
  expected = """
    tip 1, left arm
      1. 5uL from serum:A1 to assay:A1
    tip 2, right arm
      2. 0.5uL from stock:A1 to standards:A1
    tip 3, left arm, after tip 1, 2
      3. 250uL from dye to assay:A1 in 3 pieces
      4. 50uL from dye to standards:A1, mix 2 x 40uL
    4 transfers, using 3 of 49 tips

    """
  with_tool(() => {
    expect run_command("plan small") == CommandResult { stdout: expected }
    expect run_command("plan bradford").stdout.ends_with("28 transfers, using 14 of 96 tips\n")
  })
}

fn refusal(message: Str) -> CommandResult {
  CommandResult { exit_code: 2, stderr: "assay: {message}\n" }
}

test "a protocol that's missing or wrong is refused" with scenarios {
  with_tool(() => {
    expect run_command("plan p") == refusal("p: no such file or folder")
    write_file("p", "")
    expect run_command("plan p") == refusal("p: the deck has no tip rack")
    write_file("p", deck + "transfer 1uL from serum:A1 to stock:A1 mix 1 x 1uL")
    expect run_command("plan p")
      == refusal("p:9: a tip would touch two different samples in stock:A1")
  })
}

test "a reader that goes away ends the tool with 141" with scenarios {
  with_tool(() => {
    process = start_command("plan small")
    process.close_output()
    expect process.wait_for_exit(1m) == 141
  })
}

fn outcome(arguments: Str) -> (Int, Text) {
  process = start_command(arguments)
  (process.wait_for_exit(2h) else panic("the run ends"), process.stdout())
}

test "run makes every transfer, even after stalls that clear" with scenarios {
  options = each("", "--speed 100", "--stall left:10-600 --stall right:0-20")
  with_tool(() => {
    expect outcome("run bradford {options}")
      == (0, "transfers: 28 done, 0 interrupted, 0 not started\n")
  })
}

test "run says what a stall that doesn't clear has cost" with scenarios {
  stopped = "the left arm stopped: it was stalled for too long\n"
  with_tool(() => {
    // By then the left arm is on the deck, between the other arm and the serum.
    expect outcome("run small --stall left:1-600 --stall-limit 1m")
      == (1, stopped + "transfers: 1 done, 0 interrupted, 3 not started\n")
  })
}

test "one arm does it all if the other never moves" with scenarios {
  side = each("left", "right")
  stopped = "the {side} arm stopped: it was stalled for too long\n"
  with_tool(() => {
    expect outcome("run small --stall {side}:0")
      == (0, stopped + "transfers: 4 done, 0 interrupted, 0 not started\n")
  })
}
