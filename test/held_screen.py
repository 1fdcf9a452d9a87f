#!/usr/bin/env python3
# Holds up what the built program prints. The arms must go on, and nothing that's shown be lost.
import contextlib
import os
import re
import signal
import socket
import subprocess
import time

from log_reader import read

CTRL_S, CTRL_Q = b"\x13", b"\x11"

wells = [f"{row}{number}" for row in "ABCDEFGHIJKLMNOP" for number in range(1, 25)]
lines = ["samples 1 serum 16x24", "plate 2 assay 16x24", "tips 4 100uL 1-400", "waste 5"]
lines += [f"transfer 5uL from serum:{well} to assay:{well}" for well in wells]
with open("p.txt", "w") as protocol:
    protocol.write("\n".join(lines))


def wait_for(msg, log, process):
    deadline = time.monotonic() + 30
    while not any(entry["msg"] == msg for entry in read(log)):
        if time.monotonic() > deadline:
            process.kill()
            raise SystemExit(f"{log} has no '{msg}' after {len(read(log))} entries")
        time.sleep(0.02)


def expect_entries(shown, log):
    entries = read(log)
    assert len(shown) == len(entries)
    for line, entry in zip(shown, entries):
        assert line.startswith(f"{entry['level']}: {entry['msg']} "), line
        assert re.findall(r" slot=(\d+)", line) == re.findall(r"'slot': (\d+)", str(entry)), line


def full(reader, writer):
    os.set_blocking(writer, False)
    with contextlib.suppress(BlockingIOError):
        while True:
            os.write(writer, b"\n" * 4096)
    os.set_blocking(writer, True)
    return reader, writer


def full_pipe():
    return full(*os.pipe())


def full_socket():
    return full(*(end.detach() for end in socket.socketpair()))


def pipe_with_no_reader():
    reader, writer = os.pipe()
    os.close(reader)
    return writer


def stopped_terminal():
    keyboard, screen = os.openpty()
    os.write(keyboard, CTRL_S)
    time.sleep(0.1)
    return keyboard, screen


def read_screen(reader):
    if os.isatty(reader):
        os.write(reader, CTRL_Q)
    shown = b""
    with contextlib.suppress(OSError):  # That's how a terminal ends.
        while chunk := os.read(reader, 65536):
            shown += chunk
    return [line for line in shown.decode().splitlines() if line]


def command(log, *options):
    return [os.environ["PROGRAM"], "run", "p.txt", "--log", log, *options]


def start(hold, log, *options):
    reader, writer = hold()
    process = subprocess.Popen(command(log, *options), stdout=writer, stderr=writer)
    os.close(writer)
    return process, reader


def totals(log):
    return "transfers: {done} done, {interrupted} interrupted, {not_started} not started".format(
        **read(log)[-1]
    )


for hold in [full_pipe, full_socket, stopped_terminal]:
    first, second = f"{hold.__name__}.1", f"{hold.__name__}.2"

    # A run takes a tip, and is then stopped by a signal.
    process, reader = start(hold, first, "--speed", "10")
    wait_for("pipetting", first, process)
    process.terminate()
    wait_for("run ended", first, process)
    shown = read_screen(reader)
    expect_entries(shown[: len(read(first))], first)
    assert shown[-1] == totals(first) and process.wait() == -signal.SIGTERM

    # Its resume has counts to print before its entries, and runs to its end.
    process, reader = start(hold, second, "--resume", first, "--speed", "1000000")
    wait_for("run ended", second, process)
    shown = read_screen(reader)
    expect_entries(shown[1:-1], second)
    assert shown[0].startswith("resuming: ") and shown[-1] == totals(second)
    assert process.wait() == 0

# A reader that goes away doesn't stop the arms either.
reader, writer = full_pipe()
process = subprocess.Popen(
    command("gone", "--speed", "1000000"), stdout=subprocess.DEVNULL, stderr=writer
)
os.close(writer)
wait_for("pipetting", "gone", process)
os.close(reader)
assert process.wait() == 0 and read("gone")[-1]["done"] == len(wells)

# But counts that can't be printed at all do keep a resume from starting.
for log, output, exit_code in [
    ("closed", pipe_with_no_reader(), -signal.SIGPIPE),
    ("full", os.open("/dev/full", os.O_WRONLY), 3),
]:
    ran = subprocess.run(command(log, "--resume", "gone"), stdout=output, stderr=subprocess.DEVNULL)
    assert ran.returncode == exit_code and read(log) == [] and not os.path.exists("gone.spent")
