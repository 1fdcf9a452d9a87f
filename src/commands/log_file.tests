// The log's file, and what a run does if that can't be saved, is held up or is changed.
import io
import sim
import server/scenarios {
  DiskFault, kill, main_host, power_loss, read_file, remove_file, run_command, set_disk_fault,
  start_command, wait, write_file,
}
import ../helpers { deck }
import ../main {
  Delay, Meddling, decoded_entries, dye_deck, hold_up_log, log_was_changed, logged_outcomes, meddle,
  refusal, refusal_to_resume, run_with_log, shown_entry, small, text_of, two_fills, with_tool,
}

test "the file has every entry, with its fields and the time that it was made" with scenarios {
  with_tool(() => {
    write_file("p", deck + "transfer 5uL from buffer to assay:A1")
    began = Clock.now()
    expect run_with_log("run p --stall left:4-5").0 == 0
    expect decoded_entries().map(entry => (entry.msg, (entry.time - began).seconds())) == [
      ("run started", 0),
      ("tip taken", 3),
      ("pipetting", 3),
      ("arm stalled", 5),
      ("arm resumed", 8),
      ("transfer", 11),
      ("tip discarded", 12),
      ("run ended", 14),
    ]

    log = text_of("log")
    lines = log.lines()
    expect lines[2].ends_with(
      `"level":"info","msg":"pipetting","arm":"left","from":"buffer","to":"assay:A1","slot":2}`
    )
    expect lines[5].contains(`"from":"buffer","to":"assay:A1","planned_arm":"left","arm":"left",`)
    expect lines[5].ends_with(
      `"transfer":1,"requested_nl":5000,"dispensed_nl":5000,"pieces":1,`
        + `"largest_piece_nl":5000,"mix_cycles":0,"slot":2}`
    )
  })
}

test "a log never replaces a file, and a refused protocol leaves none" with scenarios {
  with_tool(() => {
    expect run_command("run small --log small") == refusal("small: it already exists")
    expect read_file("small") == small
    expect run_command("run missing --log log").exit_code == 2
    expect read_file("log") is none
  })
}

test "after a kill or a power cut, the log names a well that was partly filled" with scenarios {
  with_tool(() => {
    write_file(
      "p",
      dye_deck + """
        transfer 100uL from dye to assay:A1
        transfer 1mL from dye to assay:A2
        transfer 100uL from dye to assay:A3
        """,
    )
    _ = start_command("run p --log log")
    wait(18s)
    if each(false, true) { power_loss() } else { kill() }
    log = text_of("log")
    expect log.contains("assay:A1") and log.contains("assay:A2") and not log.contains("assay:A3")
  })
}

test "if a run succeeds, its log is whole, whatever the disk did" with scenarios {
  with_tool(() => {
    ran = simulate(except: [:clock_jump], () => run_command("run small --log log --speed 10"))
    if ran.exit_code == 0 { expect logged_outcomes(4).all(logged => logged == "done") }
  })
}

test "the arms stop if the log can't be saved" with scenarios {
  with_tool(() => {
    process = start_command("run bradford --log log")
    wait(20s)
    main_host().edit_disk(disk => disk.free_bytes = 0)
    expect process.wait_for_exit(20s) == 3
    shown = process.stderr()
    expect shown.contains("assay: the run ended with its log incomplete: log: ")
    expect shown.count(" transfer=") == 28 and shown.contains("not_started\"")
  })
}

test "an arm draws nothing of a transfer whose start can't be saved" with scenarios {
  fault = each(DiskFault.full, DiskFault.error)
  with_tool(() => {
    write_file("p", two_fills)
    process = start_command("run p --log log")
    wait(5s)  // The arm is partway through the first transfer.
    set_disk_fault(fault)
    expect process.wait_for_exit(20s) == 3
    expect shown_entry(process, 1).contains(`outcome="done"`)
    expect shown_entry(process, 2).contains(" dispensed_nl=0 in_tip_nl=0 pieces=0 ")
  })
}

test "the arms wait while another program keeps the log locked" with scenarios {
  with_tool(() => {
    process = start_command("run bradford --log log")
    wait(1s)
    main_host().run_function(() => {
      _lock = io.lock("log", shared: true)
      wait(1h)
      expect not process.stderr().contains("run ended")
    })

    expect process.wait_for_exit(1h) == 0
  })
}

test "whatever holds up the log, the arms soon wait for it, and it costs only time" with scenarios {
  delay = each(Delay.all)
  with_tool(() => {
    process = start_command("run bradford --log log")
    wait(each(1s, 20s, 45s, 70s))
    hold_up_log(delay, () => {
      wait(30s)
      shown = process.stderr()
      wait(1h)
      expect process.stderr() == shown
    })

    expect process.wait_for_exit(1h) == 0
    expect logged_outcomes(28).all(logged => logged == "done")
  })
}

test "an arm pauses in the midst of a transfer if the other's entry is held up" with scenarios {
  with_tool(() => {
    write_file(
      "p",
      deck + """
        transfer 2mL from buffer to assay:A1
        transfer 2mL from dye to standards:A1 mix 60 x 50uL
        """,
    )
    process = start_command("run p --log log")
    wait(20s)
    hold_up_log(:lock, () => {
      wait(10m)  // Either transfer takes under three minutes.
      expect process.stderr().count(" transfer=") == 1
    })

    expect process.wait_for_exit(1h) == 0
  })
}

test "a run fails if its log is removed partway through" with scenarios {
  with_tool(() => {
    process = start_command("run bradford --log log")
    wait(1m)
    remove_file("log")
    expect process.wait_for_exit(20s) == 3
    expect process.stderr().contains("assay: the run ended with its log incomplete: log: ")
  })
}

test "whatever changes the log, and whenever, the arms stop and the run fails" with scenarios {
  meddling = each(Meddling.all)
  operation = each(1..=40)  // These span more than one write.
  with_tool(() => {
    process = start_command("run small --log log")
    wait(4s)
    (exit_code, meddled) = sim.pause_at_file_operation(
      operation,
      1m,
      () => process.wait_for_exit(1h),
      _ => meddle(meddling),
    )

    expect meddled is not none and exit_code == 3
    shown = process.stderr()
    expect shown.count(" transfer=") == 4 and shown.contains("not_started\"")
    expect run_command("plan small --resume log") == refusal_to_resume("log", log_was_changed)
  })
}

test "both arms stop as canceled at a changed log, however long it takes to mark" with scenarios {
  with_tool(() => {
    process = start_command("run bradford --log log")
    wait(5s * each(1..=20))
    set_disk_fault(:slow(5s))
    meddle(:empties)
    expect process.wait_for_exit(1h) == 3
    expect process.stderr().count(`reason="canceled"`) == 2
  })
}
