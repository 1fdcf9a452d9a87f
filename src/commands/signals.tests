// Runs that are stopped by a signal.
import unix
import server/scenarios { DiskFault, set_disk_fault, start_command, wait, write_file }
import ../main { Delay, hold_up_log, logged_outcomes, shown_entry, two_fills, with_tool }

test "a signal stops the arms, and the log still has each transfer once" with scenarios {
  (signal, exit_code) = each((unix.SignalKind.int, 130), (unix.SignalKind.term, 143))
  with_tool(() => {
    process = start_command("run bradford --log log --stall left:40")
    wait(each(1s, 30s, 50s))
    process.signal(signal)
    expect process.wait_for_exit(5s) == exit_code
    expect logged_outcomes(28).has("not_started")
    expect process.stdout().starts_with("the left arm stopped: the run was canceled\n")
  })
}

test "a second Ctrl-C doesn't cut the log short" with scenarios {
  (first, exit_code) = each((unix.SignalKind.int, 130), (unix.SignalKind.hup, 129))
  with_tool(() => {
    process = start_command("run bradford --log log")
    wait(2s)  // The right arm has begun to take a tip.
    process.signal(first)
    wait(400ms)
    process.signal(:int)
    expect process.wait_for_exit(5s) == exit_code
    expect logged_outcomes(28).has("not_started")
  })
}

test "a second Ctrl-C doesn't cut the log short while an entry is being saved" with scenarios {
  with_tool(() => {
    process = start_command("run bradford --log log")
    wait(2s)
    set_disk_fault(:slow(2s))
    wait(2s)  // The right arm's tip has just been logged.
    process.signal(:int)
    wait(400ms)
    process.signal(:int)
    expect process.wait_for_exit(30s) == 130
    expect logged_outcomes(28).has("not_started")
  })
}

test "however many signals come, and whenever, each transfer is accounted for" with scenarios {
  fault = each(DiskFault.ok, DiskFault.slow(2s), DiskFault.full)
  first = each(unix.SignalKind.int, unix.SignalKind.term)
  with_tool(() => {
    process = start_command("run small --log log")
    wait(1s)
    set_disk_fault(fault, optional: true)
    wait(500ms * each(0..12))
    process.signal(first)
    for _ in 0..100 {
      wait(300ms)
      if process.exit_code() is not none { break }
      for signal in [unix.SignalKind.int, :term, :hup] { process.signal(signal) }
    }

    expect process.exit_code() is not none
    expect process.stderr().count(" transfer=") == 4
    if fault is not :full { expect logged_outcomes(4).has("not_started") }
  })
}

test "a signal stops arms that are waiting for the log" with scenarios {
  delay = each(Delay.all)
  with_tool(() => {
    process = start_command("run bradford --log log")
    wait(1s)
    hold_up_log(delay, () => {
      wait(1m)
      process.signal(:term)
      wait(10s)
    })

    expect process.wait_for_exit(5s) == 143
    expect logged_outcomes(28).has("not_started")
  })
}

test "a signal stops an arm that's waiting to draw, and it has drawn nothing" with scenarios {
  with_tool(() => {
    write_file("p", two_fills)
    process = start_command("run p --log log")
    wait(5s)
    hold_up_log(:lock, () => {
      wait(1m)
      process.signal(:term)
      wait(1s)
      expect shown_entry(process, 2).contains(" dispensed_nl=0 in_tip_nl=0 pieces=0 ")
    })

    expect process.wait_for_exit(5s) == 143
    expect logged_outcomes(2) == ["done", "interrupted"]
  })
}
