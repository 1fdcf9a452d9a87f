#!/usr/bin/env python3
# Holds up what the built program prints. The arms must go on, and nothing that's shown be lost.
import json
import os
import re
import subprocess
import time

wells = [f"{row}{number}" for row in "ABCDEFGHIJKLMNOP" for number in range(1, 25)]
lines = ["samples 1 serum 16x24", "plate 2 assay 16x24", "tips 4 100uL 1-400", "waste 5"]
lines += [f"transfer 5uL from serum:{well} to assay:{well}" for well in wells]
with open("p.txt", "w") as protocol:
    protocol.write("\n".join(lines))


def read(log):
    if not os.path.exists(log):
        return []
    with open(log) as file:
        return [json.loads(line) for line in file if line.endswith("\n")]


def wait_for(msg, log, process):
    deadline = time.monotonic() + 30
    while not any(entry["msg"] == msg for entry in read(log)):
        if time.monotonic() > deadline:
            process.kill()
            raise SystemExit(f"{log} has no '{msg}' after {len(read(log))} entries")
        time.sleep(0.02)


def expect_entries(shown, log):
    entries = read(log)
    assert len(shown) == len(entries)
    for line, entry in zip(shown, entries):
        assert line.startswith(f"{entry['level']}: {entry['msg']} "), line
        assert re.findall(r" slot=(\d+)", line) == re.findall(r"'slot': (\d+)", str(entry)), line


command = [os.environ["PROGRAM"], "run", "p.txt", "--log", "log", "--speed", "1000000"]
process = subprocess.Popen(command, stdout=subprocess.DEVNULL, stderr=subprocess.PIPE, text=True)
wait_for("run ended", "log", process)
expect_entries(process.stderr.read().splitlines(), "log")
assert process.wait() == 0
