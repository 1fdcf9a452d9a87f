// When a log is spent, and that nothing is then made twice.
import sim
import server/scenarios {
  CommandResult, kill, main_host, power_loss, read_file, remove_file, run_command, set_disk_fault,
  start_command, wait, wait_for, write_file,
}
import ../auditor { field }
import ../main {
  Meddling, log_was_changed, logged_outcomes, meddle, refusal, refusal_to_resume, run_with_log,
  text_of, with_old_run, with_tool,
}

type Second = Int where 1 <= it <= 20

type LogNumber = Int where 0 <= it <= 3

type BreakOff = by_signal | by_kill | by_power_cut | by_meddling(Meddling)

type Resumes = List<(LogNumber, Second, BreakOff)> where it.size <= 4

// Returns what the run had written to standard error by its end.
fn break_off(arguments: Str, log: Str, after: Second, how: BreakOff) -> Text {
  process = start_command("run small --log {log} {arguments}")
  if process.wait_for_exit(1s * after) is none {
    match how {
      :by_signal => process.signal(:term)
      :by_kill => kill()
      :by_power_cut => power_loss()
      :by_meddling(meddling) => meddle(meddling, log)
    }
  }

  expect process.wait_for_exit(1h) is not none
  process.stderr()
}

// `shown` is all that several runs on one deck wrote to standard error.
fn expect_nothing_made_twice(shown: Str) {
  made = shown.lines()
    .filter(line => line.contains(`outcome="done"`))
    .map(line => field(line, "transfer") else panic("the entry has its number"))
  taken = shown.lines()
    .filter(line => line.contains("tip taken"))
    .map(line => field(line, "slot") else panic("the entry has its slot"))
  expect Set.of(made).size == made.size and Set.of(taken).size == taken.size
}

test "a log can be resumed only once, and the new one is then the latest" with scenarios {
  with_old_run("diluted_first", () => {
    expect run_command("run p.txt --resume old.jsonl --log new.jsonl --speed 100").exit_code == 0
    expect run_command("run p.txt --resume old.jsonl --log again.jsonl --speed 100")
      == refusal_to_resume("old.jsonl", "new.jsonl")
    expect run_command("plan p.txt --resume old.jsonl")
      == refusal_to_resume("old.jsonl", "new.jsonl")
    expect read_file("old.jsonl.spent") == "new.jsonl\n" and read_file("again.jsonl") is none
    expect run_command("plan p.txt --resume new.jsonl") == CommandResult {
      stdout: "resuming: 3 done earlier, 0 skipped\n0 transfers, using 0 of 93 tips\n",
    }
  })
}

test "a spent log is refused before any other check of it, at its file's first line"
    with scenarios {
  command = each("plan small", "run small --log log")
  (contents, line) = each(("new\nand more\n", "new"), ("new", "new"), ("", ""))
  with_tool(() => {
    write_file("lost.spent", contents)
    expect run_command("{command} --resume lost") == refusal_to_resume("lost", line)
    expect read_file("log") is none
  })
}

test "a spent name is refused for a new log" with scenarios {
  with_tool(() => {
    write_file("night.jsonl.spent", "rest.jsonl\n")
    expect run_command("run small --log night.jsonl --speed 100") == refusal(
      "night.jsonl is spent, so a new log needs another name. night.jsonl.spent says: rest.jsonl"
    )
    expect read_file("night.jsonl") is none
  })
}

test "plan spends no log, and nor does a run that's refused" with scenarios {
  with_old_run("canceled", () => {
    write_file("used.spent", "")
    expect run_command("plan p.txt --resume old.jsonl").exit_code == 0
    for arguments in ["p.txt --log small", "p.txt --log used", "small --log log"] {
      expect run_command("run {arguments} --resume old.jsonl").exit_code == 2
    }

    expect read_file("old.jsonl.spent") is none
  })
}

test "no log is spent by a disk that fills up, at the start of a resume or later" with scenarios {
  (room, latest) = each((100, "old.jsonl"), (2000, "log"))
  with_old_run("canceled", () => {
    main_host().edit_disk(disk => disk.free_bytes = room)
    expect run_with_log("run p.txt --resume old.jsonl").0 == 3
    expect run_command("plan p.txt --resume {latest}").exit_code == 0
  })
}

test "a signal doesn't keep a new log from taking over from the old one" with scenarios {
  with_old_run("canceled", () => {
    set_disk_fault(:slow(1s))
    process = start_command("run p.txt --resume old.jsonl --log log")
    wait_for(1m, () => process.stderr().contains("run started"))
    process.signal(:term)
    expect process.wait_for_exit(1m) == 143
    expect logged_outcomes(5).has("not_started") and read_file("old.jsonl.spent") == "log\n"
  })
}

test "if the old log can't be marked as spent, nothing moves, and the new one says so"
    with scenarios {
  name = "o".repeat(252)  // With .spent, this is too long for a file's name.
  with_old_run("canceled", () => {
    write_file(name, text_of("old.jsonl"))
    ran = run_command("run p.txt --resume {name} --log log")
    expect ran.exit_code == 3 and not ran.stderr.contains("tip taken")
    expect ran.stderr.contains(
      "assay: nothing moved, since the old log couldn't be marked as spent: {name}.spent: "
    )
    expect logged_outcomes(5) == ["done_earlier"] + List<Text>.filled(4, "not_started")
    expect run_command("plan p.txt --resume log") == run_command("plan p.txt --resume {name}")
  })
}

test "whenever the power is cut, a log is spent if an arm has moved, and the new one is then enough"
    with scenarios {
  operation = each(1..=120)
  with_old_run("canceled", () => {
    before = read_file("old.jsonl")
    (ran, _) = sim.pause_at_file_operation(
      operation,
      1m,
      () => run_command("run p.txt --resume old.jsonl --log log --speed 100"),
      _ => power_loss(),
    )

    is_spent = read_file("old.jsonl.spent") is not none
    expect is_spent or not ran.stderr.contains("tip taken")
    expect run_command("plan p.txt --resume {if is_spent { "log" } else { "old.jsonl" }}").exit_code
      == 0
    expect read_file("old.jsonl") == before
  })
}

test "a log that was saved over during its run can't be resumed" with scenarios {
  with_tool(() => {
    process = start_command("run bradford --log log")
    wait(20s)
    early = text_of("log")
    wait(1m)
    write_file("log", early)
    expect process.wait_for_exit(20s) == 3
    expect run_command("plan bradford --resume log") == refusal_to_resume("log", log_was_changed)
    expect process.stderr()
      .ends_with("The arms may have moved, so you must work out the rest by hand\n")
  })
}

test "if a resumed run's log is removed, neither it nor the one before can be resumed"
    with scenarios {
  with_old_run("canceled", () => {
    process = start_command("run p.txt --resume old.jsonl --log log")
    wait(20s)
    remove_file("log")
    expect process.wait_for_exit(1m) == 3
    expect run_command("plan p.txt --resume old.jsonl") == refusal_to_resume("old.jsonl", "log")
    expect run_command("plan p.txt --resume log") == refusal_to_resume("log", log_was_changed)
  })
}

test "a changed log that can't be marked as spent is still warned of" with scenarios {
  name = "o".repeat(252)
  with_tool(() => {
    process = start_command("run bradford --log {name}")
    wait(20s)
    meddle(:empties, name)
    expect process.wait_for_exit(20s) == 3
    expect process.stderr().contains("Never resume it, though it couldn't be marked as spent: ")
    expect process.stderr().ends_with("you must work out the rest by hand\n")
  })
}

test "of two resumes at once, only one moves, and only its log can be resumed" with scenarios {
  operation = each(1..=120)  // These span all that comes before an arm moves.
  with_old_run("canceled", () => {
    (first, second) = sim.pause_at_file_operation(
      operation,
      10s,
      () => run_command("run p.txt --resume old.jsonl --log a --speed 100"),
      _ => run_command("run p.txt --resume old.jsonl --log b --speed 100"),
    )

    runs = [first, second else panic("the first run was paused")]
    [winner, loser] = runs.sorted_by(ran => ran.exit_code) else panic("there are two")
    expect winner.exit_code == 0 and loser.exit_code is 2 | 3
    expect loser.stderr.contains("old.jsonl.spent") and not loser.stderr.contains("tip taken")
    expect read_file("old.jsonl.spent") == if first.exit_code == 0 { "a\n" } else { "b\n" }

    later = ["a", "b"].map(log => run_command("run p.txt --resume {log} --log {log}2").stderr)
    expect_nothing_made_twice(winner.stderr + loser.stderr + later.join(""))
  })
}

test "whichever logs are resumed, and however their runs end, nothing is made twice" (
  first: (Second, BreakOff),
  resumes: Resumes,
) with scenarios {
  with_tool(() => {
    var shown = break_off("", "0", first.0, first.1)
    for at, (chosen, after, how) in resumes {
      shown.add(break_off("--resume {chosen % (at + 1)}", "{at + 1}", after, how))
    }

    expect_nothing_made_twice(shown)
  })
}
