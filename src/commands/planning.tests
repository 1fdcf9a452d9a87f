// The plan command, and the protocols that are refused.
import server/scenarios { CommandResult, read_file, run_command, start_command, write_file }
import ../helpers { deck }
import ../main { dye_deck, refusal, replace_in, serum_deck, with_tool }

const limited_deck = dye_deck.replace("8x12", "8x12 360uL")

test "plan shows each tip's transfers" with scenarios {
  expected = """
    tip 1, left arm
      1. 5uL from serum:A1 to assay:A1
    tip 2, right arm
      2. 0.5uL from stock:A1 to standards:A1
    tip 3, left arm, after tip 1, 2
      3. 250uL from dye to assay:A1 in 3 pieces
      4. 50uL from dye to standards:A1, mix 2 x 40uL
    4 transfers, using 3 of 49 tips

    """
  with_tool(() => {
    expect run_command("plan small") == CommandResult { stdout: expected }
    expect run_command("plan bradford").stdout.ends_with("28 transfers, using 14 of 96 tips\n")
  })
}

test "a reader that goes away ends the tool with 141" with scenarios {
  with_tool(() => {
    process = start_command("plan small")
    process.close_output()
    expect process.wait_for_exit(1m) == 141
  })
}

test "a protocol may have CR LF, any unit, and any spelling of a well" with scenarios {
  protocol = "# Saved with CR LF.\r\ntrough 1 dye\r\nplate 2 assay 8x12\r\ntips 4 0.2mL 3,7-8\r\n"
    + "waste 5\r\n\r\ntransfer 400.001µL from dye to assay:h012 # three pieces\r\n"
  expected = """
    tip 1, left arm
      1. 400.001uL from dye to assay:H12 in 3 pieces
    1 transfer, using 1 of 3 tips

    """
  with_tool(() => {
    write_file("p.txt", protocol)
    expect run_command("plan p.txt") == CommandResult { stdout: expected }
  })
}

test "whole nanolitres may be written with a point" with scenarios {
  expected = """
    tip 1, left arm
      1. 0.005uL from serum:A1 to assay:A1
    1 transfer, using 1 of 49 tips

    """
  with_tool(() => {
    write_file("p.txt", deck + "transfer 5.0nL from serum:A1 to assay:A1")
    expect run_command("plan p.txt") == CommandResult { stdout: expected }
  })
}

test "a protocol that's missing or wrong is refused" with scenarios {
  with_tool(() => {
    expect run_command("plan p") == refusal("p: no such file or folder")
    write_file("p", "")
    expect run_command("plan p") == refusal("p: the deck has no tip rack")
    write_file("p", deck + "transfer 1uL from serum:A1 to stock:A1 mix 1 x 1uL")
    expect run_command("plan p")
      == refusal("p:9: a tip would touch two different samples in stock:A1")
  })
}

test "a draw of more than a well holds by then is refused at its line" with scenarios {
  protocol = serum_deck + """
    transfer 5uL from serum:A1 to assay:A1
    transfer 3uL from assay:A1 to assay:A2
    transfer 2.001uL from assay:A1 to assay:A3
    """
  with_tool(() => {
    write_file("p.txt", protocol)
    expect run_command("plan p.txt") == refusal("p.txt:8: assay:A1 holds only 2uL by then")
  })
}

test "two samples may be pooled in a well, with no warning" with scenarios {
  protocol = serum_deck + """
    transfer 5uL from serum:A1 to assay:A1
    transfer 5uL from serum:B1 to assay:A1
    transfer 200uL from dye to assay:A1
    """
  expected = """
    tip 1, left arm
      1. 5uL from serum:A1 to assay:A1
    tip 2, left arm, after tip 1
      2. 5uL from serum:B1 to assay:A1
    tip 3, right arm, after tip 2
      3. 200uL from dye to assay:A1
    3 transfers, using 3 of 96 tips

    """
  with_tool(() => {
    write_file("p.txt", protocol)
    expect run_command("plan p.txt") == CommandResult { stdout: expected }
  })
}

test "a control serum counts as a sample only if it's declared with samples" with scenarios {
  transfers = "transfer 5uL from serum:A1 to assay:A1\n"
    + "transfer 5uL from control:A1 to assay:A1 mix 2 x 5uL\n"
  with_tool(() => {
    write_file("p.txt", serum_deck + "samples 9 control 1x1\n" + transfers)
    expect run_command("plan p.txt")
      == refusal("p.txt:8: a tip would touch two different samples in assay:A1")
    replace_in("p.txt", "samples 9 control 1x1", "trough 9 control")
    replace_in("p.txt", "control:A1", "control")
    expect run_command("plan p.txt").exit_code == 0
  })
}

test "a well may be filled exactly, and again once it's been drawn from" with scenarios {
  expected = """
    tip 1, left arm
      1. 360uL from dye to assay:A1 in 2 pieces
    tip 2, right arm, after tip 1
      2. 60uL from assay:A1 to assay:A2
    tip 3, right arm, after tip 1, 2
      3. 60uL from dye to assay:A1
      4. 300uL from dye to assay:A2 in 2 pieces, mix 2 x 200uL
    4 transfers, using 3 of 96 tips

    """
  with_tool(() => {
    write_file(
      "p",
      limited_deck + """
        transfer 360uL from dye to assay:A1
        transfer 60uL from assay:A1 to assay:A2
        transfer 60uL from dye to assay:A1
        transfer 300uL from dye to assay:A2 mix 2 x 200uL
        """,
    )
    expect run_command("plan p") == CommandResult { stdout: expected }
  })
}

test "an overflow is refused at its line, even if a later transfer would undo it" with scenarios {
  with_tool(() => {
    write_file(
      "p",
      limited_deck + """
        transfer 200uL from dye to assay:A1
        transfer 200uL from dye to assay:A2
        transfer 160.001uL from dye to assay:A1
        transfer 100uL from assay:A1 to assay:A3
        """,
    )
    expect run_command("plan p")
      == refusal("p:7: assay:A1 would hold 360.001uL, and its capacity is 360uL")
  })
}

test "each plate has its own capacity or none, and samples have none" with scenarios {
  with_tool(() => {
    write_file(
      "p",
      limited_deck + """
        plate 5 deep 8x12 2mL
        plate 6 bulk 1x1
        transfer 50mL from dye to bulk:A1
        transfer 2mL from bulk:A1 to deep:A1
        transfer 361uL from deep:A1 to assay:B7
        """,
    )
    expect run_command("plan p")
      == refusal("p:9: assay:B7 would hold 361uL, and its capacity is 360uL")
    write_file(
      "p",
      limited_deck + """
        samples 5 serum 8x12 360uL
        transfer 5uL from serum:A1 to assay:A1
        """,
    )
    expect run_command("plan p")
      == refusal("p:5: expected samples COLUMN NAME SHAPE, as in: samples 4 serum 8x12")
  })
}

test "a run that would overflow makes no log, so the mended protocol can use its name"
    with scenarios {
  with_tool(() => {
    write_file("typo", limited_deck + "transfer 50mL from dye to assay:A1")
    expect run_command("run typo --log log --speed 100")
      == refusal("typo:5: assay:A1 would hold 50000uL, and its capacity is 360uL")
    expect read_file("log") is none

    write_file("meant", limited_deck + "transfer 50uL from dye to assay:A1")
    ran = run_command("run meant --log log --speed 100")
    expect (ran.exit_code, ran.stdout) == (0, "transfers: 1 done, 0 interrupted, 0 not started\n")
    expect ran.stderr.contains("info: pipetting ")
  })
}
