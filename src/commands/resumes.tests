// What a resume plans and makes, and which old logs it refuses.
import server/scenarios {
  CommandResult, power_loss, read_file, run_command, set_disk_fault, start_command, wait_for,
  write_file,
}
import ../main {
  entry_texts, lines_of, logged_outcomes, refusal, replace_in, run_with_log, two_fills,
  with_old_run, with_tool,
}

test "a resumed plan has what each interrupted transfer lacks, and its mix" with scenarios {
  expected = """
    resuming: 1 done earlier, 0 skipped
    tip 1, left arm
      2. 600uL from dye to assay:A2 in 3 pieces
      3. 100uL from dye to assay:A3
    tip 2, right arm
      4. 0uL from water to curve:A1, mix 20 x 100uL
    tip 3, left arm, after tip 2
      5. 50uL from curve:A1 to assay:B1
    4 transfers, using 3 of 94 tips

    """
  with_old_run("canceled", () => {
    expect run_command("plan p.txt --resume old.jsonl") == CommandResult { stdout: expected }
  })
}

test "a resumed plan skips what's in doubt, and what has to wait for that" with scenarios {
  expected = """
    resuming: 1 done earlier, 5 skipped
      2. curve:A1 to curve:A2
      4. water to curve:A1
      5. curve:A1 to curve:A4
      6. dye to assay:A1
      8. serum:A1 to assay:A1
    tip 1, right arm
      3. 50uL from curve:A1 to curve:A3
    tip 2, left arm
      7. 100uL from dye to assay:A2
      9. 100uL from dye to assay:A3
    tip 3, right arm, after tip 2
      10. 5uL from serum:A2 to assay:A2, mix 2 x 50uL
    4 transfers, using 3 of 93 tips

    """
  with_old_run("in_doubt", () => {
    expect run_command("plan p.txt --resume old.jsonl") == CommandResult { stdout: expected }
  })
}

test "a transfer that lost liquid from a sample is skipped if that's diluted later" with scenarios {
  expected = """
    resuming: 0 done earlier, 3 skipped
      1. serum:A1 to assay:A1
      2. water to serum:A1
      3. serum:A1 to assay:A2
    0 transfers, using 0 of 95 tips

    """
  with_old_run("diluted_later", () => {
    expect run_command("plan p.txt --resume old.jsonl") == CommandResult { stdout: expected }
  })
}

test "an unconfirmed aspirate is skipped if its trough is added to later" with scenarios {
  expected = """
    resuming: 0 done earlier, 3 skipped
      1. reagent to assay:A1
      3. copper to reagent
      4. reagent to assay:B1
    transfers: 1 done, 0 interrupted, 0 not started

    """
  with_old_run("blended_later", () => {
    expect run_with_log("run p.txt --resume old.jsonl --speed 100") == (1, expected)
  })
}

test "a transfer that lost liquid is finished if its sample was diluted first" with scenarios {
  with_old_run("diluted_first", () => {
    expect run_with_log("run p.txt --resume old.jsonl --speed 100")
      == (
        0,
        "resuming: 1 done earlier, 0 skipped\ntransfers: 2 done, 0 interrupted, 0 not started\n",
      )
  })
}

test "a torn log's last transfer is skipped, and two more tips may be gone" with scenarios {
  expected = """
    resuming: 1 done earlier, 2 skipped
      2. dye to assay:A1
      4. serum:A1 to assay:A1
    tip 1, left arm
      3. 100uL from dye to assay:A2
    tip 2, right arm, after tip 1
      5. 5uL from serum:A2 to assay:A2
    tip 3, left arm, after tip 2
      6. 20uL from assay:A2 to assay:B2
    3 transfers, using 3 of 3 tips

    """
  with_old_run("torn", () => {
    expect run_command("plan p.txt --resume old.jsonl") == CommandResult { stdout: expected }
  })
}

test "a resumed run makes what's left, and logs the whole protocol" with scenarios {
  with_old_run("canceled", () => {
    before = read_file("old.jsonl")
    expect run_with_log("run p.txt --resume old.jsonl --speed 100")
      == (
        0,
        "resuming: 1 done earlier, 0 skipped\ntransfers: 4 done, 0 interrupted, 0 not started\n",
      )
    expect logged_outcomes(5) == ["done_earlier", "done", "done", "done", "done"]
    expect read_file("old.jsonl") == before

    entries = entry_texts()
    expect entries[..6] == [
      `"run started","resumes":"old.jsonl","transfers":5,"carried_over":5}`,
      `"transfer","outcome":"done_earlier","from":"dye","to":"assay:A1","transfer":1,`
        + `"requested_nl":100000}`,
      `"left to finish","from":"dye","to":"assay:A2","number":2,"requested_nl":1000000,`
        + `"earlier_nl":400000}`,
      `"left to finish","from":"water","to":"curve:A1","number":4,"requested_nl":150000,`
        + `"earlier_nl":150000}`,
      `"slot empty","slot":1}`,
      `"slot empty","slot":2}`,
    ]
    for amounts in [
      `:2,"requested_nl":1000000,"earlier_nl":400000,"dispensed_nl":600000,"pieces":3,`,
      `:3,"requested_nl":100000,"dispensed_nl":100000,`,
      `:4,"requested_nl":150000,"earlier_nl":150000,"dispensed_nl":0,"pieces":0,`,
      `"largest_piece_nl":0,"mix_cycles":20,"slot":3}`,
    ] {
      expect entries.any(entry => entry.contains(amounts))
    }

    expect entries.last()
      == `"run ended","done":4,"interrupted":0,"not_started":0,"done_earlier":1,"skipped":0}`
  })
}

test "a resumed run logs the old log's name just as it was typed" with scenarios {
  with_old_run("finished", () => {
    expect run_with_log("run p.txt --resume ././old.jsonl").0 == 0
    expect entry_texts()[0].contains(`"resumes":"././old.jsonl"`)
    expect read_file("old.jsonl.spent") == "log\n"
  })
}

test "a resumed run fails if a transfer is skipped, though it makes all the rest" with scenarios {
  expected = """
    resuming: 1 done earlier, 1 skipped
      1. dye to assay:A1
    transfers: 2 done, 0 interrupted, 0 not started

    """
  with_old_run("jammed", () => {
    expect run_with_log("run p.txt --resume old.jsonl --fresh-rack --speed 100") == (1, expected)
    expect logged_outcomes(4) == ["skipped", "done", "done_earlier", "done"]
    expect run_command("plan p.txt --resume log") == CommandResult {
      stdout: "resuming: 3 done earlier, 1 skipped\n  1. dye to assay:A1\n"
        + "0 transfers, using 0 of 2 tips\n",
    }
  })
}

test "a run that had nothing left to make succeeds, and can be resumed in turn" with scenarios {
  expected = "resuming: 4 done earlier, 0 skipped\n"
  with_tool(() => {
    expect start_command("run small --log first").wait_for_exit(1h) == 0
    expect run_with_log("run small --resume first")
      == (0, expected + "transfers: 0 done, 0 interrupted, 0 not started\n")
    expect run_command("plan small --resume log").stdout
      == expected + "0 transfers, using 0 of 46 tips\n"
  })
}

test "a resumed run never writes to the old log" with scenarios {
  with_old_run("canceled", () => {
    before = read_file("old.jsonl")
    expect run_command("run p.txt --resume old.jsonl --log old.jsonl")
      == refusal("old.jsonl: it already exists")
    expect read_file("old.jsonl") == before
  })
}

test "a resumed run takes no tip until what it carries over is saved" with scenarios {
  with_old_run("canceled", () => {
    set_disk_fault(:slow(1s))
    process = start_command("run p.txt --resume old.jsonl --log log --speed 100")
    wait_for(10m, () => process.stderr().contains("tip taken"))
    power_loss()
    set_disk_fault(:ok)
    expect run_command("plan p.txt --resume log").exit_code == 0
  })
}

test "if --resume is given twice, the last one is used" with scenarios {
  with_old_run("finished", () => {
    lines = lines_of("old.jsonl")
    write_file("early.jsonl", lines[..4].join(""))
    expect run_command("plan p.txt --resume early.jsonl --resume old.jsonl") == CommandResult {
      stdout: "resuming: 2 done earlier, 0 skipped\n0 transfers, using 0 of 95 tips\n",
    }

    expect run_command("plan p.txt --resume old.jsonl --resume early.jsonl").stdout
      .starts_with("resuming: 1 done earlier, 0 skipped\n")
  })
}

test "--fresh-rack is refused without --resume" with scenarios {
  command = each("plan small", "run small --log log")
  with_tool(() => {
    ran = run_command("{command} --fresh-rack")
    expect ran.exit_code == 2 and ran.stderr.contains("--fresh-rack needs --resume")
    expect ran.stdout == "" and read_file("log") is none
  })
}

test "a resume is refused if its log is missing or is another protocol's" with scenarios {
  command = each("plan p.txt", "run p.txt --log log")
  with_old_run("canceled", () => {
    expect run_command("{command} --resume lost") == refusal("lost: no such file or folder")
    expect run_command("{command} --resume p.txt")
      == refusal(`p.txt: it has no "run started" entry`)
    replace_in("p.txt", "100uL from dye to assay:A1", "120uL from dye to assay:A1")
    expect run_command("{command} --resume old.jsonl") == refusal(
      "old.jsonl:6: transfer 1 was 100uL from dye to assay:A1, "
        + "and in the protocol it's 120uL from dye to assay:A1"
    )
    expect read_file("log") is none
  })
}

test "a resume is refused if too few tips remain for what's left" with scenarios {
  command = each("plan p.txt", "run p.txt --log log")
  with_old_run("jammed", () => {
    expect run_command("{command} --resume old.jsonl")
      == refusal("p.txt: too few tips remain: what's left needs 2 tips, and the rack has 1")
    expect read_file("log") is none

    // The whole protocol would need three.
    replace_in("p.txt", "200uL 1-4", "200uL 1-2")
    expect run_command("{command} --resume old.jsonl --fresh-rack").stderr.count("assay: ") == 0
  })
}

test "a log with a hole in it is refused at that line" with scenarios {
  with_old_run("finished", () => {
    lines = lines_of("old.jsonl")
    (_, some(end)) = lines[3].cut_text(`"msg":"tra`) else panic("that's a transfer's entry")
    write_file("old.jsonl", lines[..3].join("") + end + lines[4..].join(""))
    expect run_command("plan p.txt --resume old.jsonl")
      == refusal("old.jsonl:4: this line is unreadable, and a later one isn't")
  })
}

test "a finished log that has lost a transfer's entries is refused at its totals" with scenarios {
  with_tool(() => {
    write_file("p.txt", two_fills)
    expect run_with_log("run p.txt").0 == 0
    lines = lines_of("log")
    write_file("old.jsonl", lines.filter(line => not line.contains("assay:A2")).join(""))
    expect run_command("plan p.txt --resume old.jsonl")
      == refusal(`old.jsonl:6: this counts 2 transfers as done, and the log has entries for 1`)
  })
}

test "a resumed run's log is refused until it has all that's carried over, and is then enough"
    with scenarios {
  with_old_run("canceled", () => {
    before = run_command("plan p.txt --resume old.jsonl").stdout
    expect run_with_log("run p.txt --resume old.jsonl").0 == 0
    lines = lines_of("log")
    for kept in 1..6 {
      write_file("cut", lines[..kept].join(""))
      expect run_command("plan p.txt --resume cut") == refusal(
        "cut: it lacks some of what it carried over. If its run broke off before anything moved, "
          + "resume from the log before it"
      )
    }

    write_file("cut", lines[..6].join(""))
    expect run_command("plan p.txt --resume cut").stdout == before.replace("94 tips", "92 tips")
  })
}
