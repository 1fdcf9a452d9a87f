// Transfers with `touch`.
import server/scenarios { CommandResult, read_file, run_command, start_command, write_file }
import ../main {
  dye_deck, entry_texts, refusal, replace_in, run_with_log, shown_entry, text_of, with_old_run,
  with_tool,
}

const touch_deck = """
  samples 1 serum 8x12
  plate 2 assay 8x12 360uL
  trough 4 dye
  tips 6 200uL 1-96
  waste 7
  trough 9 water
  plate 11 curve 8x12 2mL

  """

const touched_dilution = touch_deck + """
  transfer 250uL from water to curve:A1 touch mix 2 x 50uL
  transfer 2.5uL from serum:A1 to curve:A1 touch # into the water
  transfer 20uL from curve:A1 to curve:A2
  """

const duplicates = """
  transfer 5uL from serum:A1 to assay:A1 touch
  transfer 5uL from serum:A1 to assay:A2 touch
  transfer 5uL from serum:B1 to assay:B1 touch
  transfer 5uL from serum:B1 to assay:B2 touch

  """

const their_dye = """
  transfer 250uL from dye to assay:A1
  transfer 250uL from dye to assay:A2
  transfer 250uL from dye to assay:B1
  transfer 250uL from dye to assay:B2

  """

test "plan shows a touch after the pieces and before the mix" with scenarios {
  expected = """
    tip 1, left arm
      1. 250uL from water to curve:A1 in 2 pieces, touch, mix 2 x 50uL
    tip 2, left arm, after tip 1
      2. 2.5uL from serum:A1 to curve:A1, touch
    tip 3, right arm, after tip 2
      3. 20uL from curve:A1 to curve:A2
    3 transfers, using 3 of 96 tips

    """
  with_tool(() => {
    write_file("p.txt", touched_dilution)
    expect run_command("plan p.txt") == CommandResult { stdout: expected }
  })
}

test "a touch after the mix is refused at its line" with scenarios {
  with_tool(() => {
    write_file(
      "p.txt",
      touch_deck + """
        transfer 50uL from water to curve:A1 touch
        transfer 100uL from water to curve:B1 mix 2 x 50uL touch
        """,
    )
    expect run_command("plan p.txt") == refusal(
      "p.txt:9: expected transfer VOLUME from WELL to WELL [touch] [mix CYCLES x VOLUME]"
    )
  })
}

test "a trough named touch is drawn from like any other" with scenarios {
  expected = """
    tip 1, left arm
      1. 5uL from touch to assay:A1, touch
      2. 5uL from touch to assay:A2
    2 transfers, using 1 of 8 tips

    """
  with_tool(() => {
    write_file(
      "p.txt",
      """
        trough 1 touch
        plate 2 assay 8x12
        tips 4 200uL 1-8
        waste 5
        transfer 5uL from touch to assay:A1 touch
        transfer 5uL from touch to assay:A2
        """,
    )
    expect run_command("plan p.txt") == CommandResult { stdout: expected }
  })
}

test "duplicates that are touched off in dry wells share a tip" with scenarios {
  expected = """
    tip 1, left arm
      1. 5uL from serum:A1 to assay:A1, touch
      2. 5uL from serum:A1 to assay:A2, touch
    tip 2, left arm
      3. 5uL from serum:B1 to assay:B1, touch
      4. 5uL from serum:B1 to assay:B2, touch
    tip 3, right arm, after tip 1, 2
      5. 250uL from dye to assay:A1 in 2 pieces
      6. 250uL from dye to assay:A2 in 2 pieces
      7. 250uL from dye to assay:B1 in 2 pieces
      8. 250uL from dye to assay:B2 in 2 pieces
    8 transfers, using 3 of 96 tips

    """
  with_tool(() => {
    write_file("p.txt", touch_deck + duplicates + their_dye)
    expect run_command("plan p.txt") == CommandResult { stdout: expected }
    ran = run_command("run p.txt --log log --speed 100")
    expect (ran.exit_code, ran.stdout) == (0, "transfers: 8 done, 0 interrupted, 0 not started\n")
    expect ran.stderr.count(" touched_nl=5000 ") == 4 and ran.stderr.count("tip taken") == 3
  })
}

test "duplicates that are touched off in dye don't, since it would reach the serum" with scenarios {
  with_tool(() => {
    write_file("p.txt", touch_deck + their_dye + duplicates)
    expect run_command("plan p.txt").stdout.ends_with("8 transfers, using 5 of 96 tips\n")
    replace_in("p.txt", "200uL 1-96", "200uL 1-4")
    expect run_command("plan p.txt")
      == refusal("p.txt: the transfers need 5 tips, and the rack has 4")
  })
}

test "the log has the volume that was touched off, for just the transfers that ask" with scenarios {
  with_tool(() => {
    write_file("p.txt", touched_dilution)
    process = start_command("run p.txt --log log --speed 100")
    expect process.wait_for_exit(1m) == 0
    expect process.stdout() == "transfers: 3 done, 0 interrupted, 0 not started\n"
    expect shown_entry(process, 1).contains(" touched_nl=125000 ")
    expect shown_entry(process, 2).contains(" touched_nl=2500 ")
    expect entry_texts().count(entry => entry.contains(`"touched_nl":`)) == 2
  })
}

test "a touch that never finished is an unconfirmed dispense, and is skipped" with scenarios {
  with_tool(() => {
    write_file("p", dye_deck + "transfer 150uL from dye to assay:A1 touch")
    expect run_with_log("run p --stall left:7 --stall-limit 5s").0 == 1
    log = text_of("log")
    expect log.contains(`"step":"dispense 150uL into assay:A1"`) and log.contains(`"touched_nl":0,`)
    expect log.contains(`"unconfirmed":"dispense"`) and log.contains(`"unconfirmed_nl":150000`)
    expect run_command("plan p --resume log").stdout
      .starts_with("resuming: 0 done earlier, 1 skipped\n")
  })
}

test "a resumed run touches off the last piece of what's left" with scenarios {
  resuming = "resuming: 1 done earlier, 0 skipped\n"
  expected = resuming + """
    tip 1, left arm
      2. 400uL from water to curve:A1 in 2 pieces, touch
    1 transfer, using 1 of 94 tips

    """
  with_old_run("touch", () => {
    expect run_command("plan p.txt --resume old.jsonl") == CommandResult { stdout: expected }
    expect run_with_log("run p.txt --resume old.jsonl --speed 100")
      == (0, resuming + "transfers: 1 done, 0 interrupted, 0 not started\n")
    [touched] = entry_texts().filter(entry => entry.contains("touched_nl"))
      else panic("a transfer that was done earlier has no touched_nl")
    expect touched.contains(`"transfer":2,`) and touched.contains(`"touched_nl":200000,`)
  })
}

test "a resumed plan shows no touch if no volume is left" with scenarios {
  with_old_run("canceled", () => {
    before = run_command("plan p.txt --resume old.jsonl")
    replace_in("p.txt", "curve:A1 mix", "curve:A1 touch mix")
    expect read_file("p.txt")?.count(" touch ") == 1
    expect run_command("plan p.txt --resume old.jsonl") == before
  })
}
