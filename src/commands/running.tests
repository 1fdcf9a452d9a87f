// Runs that go to their end, with and without stalls.
import server/scenarios { main_host, run_command, start_command, wait, write_file }
import ../helpers { deck }
import ../main {
  dye_deck, hold_up_log, logged_outcomes, refusal, run_with_log, serum_deck, shown_entry, text_of,
  with_tool,
}

test "run makes every transfer, even after stalls that clear" with scenarios {
  options = each("", "--speed 100", "--stall left:10-600 --stall right:0-20")
  with_tool(() => {
    expect run_with_log("run bradford {options}")
      == (0, "transfers: 28 done, 0 interrupted, 0 not started\n")
    expect logged_outcomes(28).all(logged => logged == "done")
  })
}

test "one arm does it all if the other never moves" with scenarios {
  side = each("left", "right")
  stopped = "the {side} arm stopped: it was stalled for too long\n"
  with_tool(() => {
    expect run_with_log("run small --stall {side}:0")
      == (0, stopped + "transfers: 4 done, 0 interrupted, 0 not started\n")
  })
}

test "a run that loses an arm can succeed, and its log's name is then taken" with scenarios {
  protocol = serum_deck + """
    plate 9 curve 8x12
    samples 11 albumin 1x1
    transfer 5uL from serum:A1 to assay:A1
    transfer 5uL from albumin:A1 to curve:A1
    """
  with_tool(() => {
    write_file("p.txt", protocol)
    ran = run_command("run p.txt --log log.jsonl --speed 100 --stall right:0 --stall-limit 5s")
    expect ran.exit_code == 0 and ran.stderr.contains("stalled_too_long")
    expect ran.stdout
      == "the right arm stopped: it was stalled for too long\n"
        + "transfers: 2 done, 0 interrupted, 0 not started\n"
    expect run_command("run p.txt --log log.jsonl --speed 100")
      == refusal("log.jsonl: it already exists")
  })
}

test "run says what a stall that doesn't clear has cost" with scenarios {
  stopped = "the left arm stopped: it was stalled for too long\n"
  with_tool(() => {
    // By then the left arm is on the deck, between the other arm and the serum.
    expect run_with_log("run small --stall left:1-600 --stall-limit 1m")
      == (1, stopped + "transfers: 1 done, 0 interrupted, 3 not started\n")
    expect logged_outcomes(4) == ["not_started", "done", "not_started", "not_started"]
  })
}

test "a run fails if its only transfer is interrupted" with scenarios {
  with_tool(() => {
    write_file("p", deck + "transfer 900uL from buffer to assay:A1")
    expect run_with_log("run p --stall left:10 --stall-limit 1m")
      == (
        1,
        "the left arm stopped: it was stalled for too long\n"
          + "transfers: 0 done, 1 interrupted, 0 not started\n",
      )
    expect logged_outcomes(1) == ["interrupted"]
  })
}

test "an arm is given up on at the stall limit, and no sooner, at any speed" with scenarios {
  speed = each(1, 10)
  (until, is_given_up_on) = each((55, false), (65, true))
  with_tool(() => {
    (_, report) = run_with_log("run small --stall left:0-{until} --stall-limit 1m --speed {speed}")
    expect report.starts_with("the left arm stopped") == is_given_up_on
  })
}

test "a stall that's just shorter than the limit costs only time" with scenarios {
  with_tool(() => {
    write_file("p", deck + "transfer 5uL from buffer to assay:A1")
    expect run_with_log("run p --stall left:3-62 --stall-limit 1m")
      == (0, "transfers: 1 done, 0 interrupted, 0 not started\n")
  })
}

test "in any step, an arm is given up on only if its stall outlasts the limit" with scenarios {
  limit = each(2, 60)
  from = each(0..10)
  (beyond, is_given_up_on) = each((0, false), (6, true))
  with_tool(() => {
    write_file("p", deck + "transfer 5uL from buffer to assay:A1 mix 2 x 1uL")
    (_, report) =
      run_with_log("run p --stall left:{from}-{from + limit + beyond} --stall-limit {limit}s")
    expect report.starts_with("the left arm stopped") == is_given_up_on
  })
}

test "a stall that clears while the program is paused costs only time" with scenarios {
  with_tool(() => {
    write_file("p", deck + "transfer 5uL from buffer to assay:A1")
    process = start_command("run p --log log --stall left:3-20 --stall-limit 1m")
    wait(500ms * each(6..24))
    main_host().pause(10m)
    expect process.wait_for_exit(1h) == 0
    expect process.stdout() == "transfers: 1 done, 0 interrupted, 0 not started\n"
  })
}

test "a dispense that never finished is logged as unconfirmed" with scenarios {
  with_tool(() => {
    write_file("p", dye_deck + "transfer 150uL from dye to assay:A1")
    expect run_with_log("run p --stall left:7 --stall-limit 5s").0 == 1
    log = text_of("log")
    expect log.contains(`"step":"dispense 150uL into assay:A1"`)
    expect log.contains(`"dispensed_nl":0,"in_tip_nl":150000,`)
    expect log.contains(`"unconfirmed":"dispense"`) and log.contains(`"unconfirmed_nl":150000`)
  })
}

test "a mix that never finished is logged as unconfirmed" with scenarios {
  with_tool(() => {
    write_file("p", dye_deck + "transfer 150uL from dye to assay:A1 mix 600 x 100uL")
    process = start_command("run p --log log --speed 100 --stall left:200 --stall-limit 5s")
    expect process.wait_for_exit(1m) == 1
    expect process.stdout()
      == "the left arm stopped: it was stalled for too long\n"
        + "transfers: 0 done, 1 interrupted, 0 not started\n"
    entry = shown_entry(process, 1)
    expect entry.contains(" dispensed_nl=150000 in_tip_nl=0 ")
    expect entry.contains(` unconfirmed="mix" `) and entry.ends_with(" unconfirmed_nl=100000")
  })
}

test "a step that was never asked for isn't logged as unconfirmed" with scenarios {
  with_tool(() => {
    write_file("p", dye_deck + "transfer 1uL from dye to assay:A1 mix 600 x 1uL")
    process = start_command("run p --log log --stall left:20-21")
    wait(15s)
    hold_up_log(:lock, () => {
      wait(1m)  // The stall has cleared, and the arm has paused for the log between two mixes.
      process.signal(:term)
      wait(1s)
    })

    expect process.wait_for_exit(5s) == 143
    expect process.stderr().contains("arm resumed") and logged_outcomes(1) == ["interrupted"]
    expect not process.stderr().contains("unconfirmed")
  })
}
