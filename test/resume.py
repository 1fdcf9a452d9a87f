#!/usr/bin/env python3
# Stops and kills the built program partway through a long protocol, and resumes it each time.
import collections
import os
import signal
import subprocess
import time

from log_reader import read

wells = [f"{row}{number}" for row in "ABCDEFGH" for number in range(1, 121)]
lines = ["samples 1 serum 8x120", "plate 2 assay 8x120 255uL", "trough 3 dye"]
lines += ["tips 5 100uL 1-2000", "waste 6", "plate 8 curve 8x120"]
for well in wells:
    lines.append(f"transfer 5uL from serum:{well} to assay:{well}")
    lines.append(f"transfer 250uL from dye to assay:{well} mix 2 x 50uL")
lines += [f"transfer 250uL from dye to curve:{well}" for well in wells]
with open("long.txt", "w") as protocol:
    protocol.write("\n".join(lines))
count = 3 * len(wells)


def having(msg, entries):
    return [entry for entry in entries if entry["msg"] == msg]


entries, resume = [], []
for run, ending in enumerate([signal.SIGKILL, signal.SIGTERM] * 3 + [None]):
    log = f"{run}.jsonl"
    speed = "1000" if ending else "10000000000"
    command = [os.environ["PROGRAM"], "run", "long.txt", "--log", log, "--speed", speed] + resume
    process = subprocess.Popen(command, stdout=subprocess.DEVNULL, stderr=subprocess.DEVNULL)
    if ending:
        while process.poll() is None and len(having("pipetting", read(log))) < 20:
            time.sleep(0.02)
        process.send_signal(ending)
        assert process.wait() == -ending
    process.wait()
    entries += read(log)
    resume = ["--resume", log]

dispensed = collections.Counter()
for entry in having("transfer", entries):
    dispensed[entry["transfer"]] += entry.get("dispensed_nl", 0)

last = having("transfer", read(log))
skipped = [entry for entry in last if entry["outcome"] == "skipped"]
made = [entry for entry in last if entry["outcome"] in ("done", "done_earlier")]
slots = [entry["slot"] for entry in having("tip taken", entries)]

assert sorted(entry["transfer"] for entry in skipped + made) == list(range(1, count + 1))
assert all(dispensed[entry["transfer"]] == entry["requested_nl"] for entry in made)
assert len(skipped) <= 3 * 2 * 2  # At each kill, each arm's transfer and one that waits for it.
assert process.returncode == (1 if skipped else 0)
assert len(slots) == len(set(slots))
