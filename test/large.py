#!/usr/bin/env python3
# Runs far more than a night's work through the built program, and checks its log.
import collections
import json
import os
import subprocess

ROWS, PER_ROW = "ABCDEFGHIJKLMNOP", 240
wells = [f"{row}{number}" for row in ROWS for number in range(1, PER_ROW + 1)]
shape = f"{len(ROWS)}x{PER_ROW}"

lines = [
    f"samples 1 serum {shape}",
    f"plate 2 assay {shape} 255.001uL",  # Each well ends up exactly full.
    "trough 3 dye",
    "tips 5 100uL 1-65535",
    "waste 6",
    f"plate 8 curve {shape}",
    f"samples 9 stock {shape}",
    f"plate 11 blank {shape}",
]
for well in wells:
    lines.append(f"transfer 5uL from serum:{well} to assay:{well}")
    lines.append(f"transfer 5uL from stock:{well} to curve:{well} mix 2 x 5uL")
lines += [f"transfer 250.001uL from dye to assay:{well}" for well in wells]
lines += [f"transfer 250.001uL from dye to blank:{well} touch" for well in wells]  # Same tip.
lines += [f"transfer 5uL from dye to curve:{well} touch" for well in wells]  # A tip each.
with open("large.txt", "w") as protocol:
    protocol.write("\n".join(lines))

command = [os.environ["PROGRAM"], "run", "large.txt", "--log", "log", "--speed", "10000000000"]
subprocess.run(command, check=True, stderr=subprocess.DEVNULL)

with open("log") as log:
    entries = [json.loads(line) for line in log]
transfers = [entry for entry in entries if entry["msg"] == "transfer"]
slots = [entry["slot"] for entry in entries if entry["msg"] == "tip taken"]

assert sorted(entry["transfer"] for entry in transfers) == list(range(1, 5 * len(wells) + 1))
assert sum(entry["msg"] == "pipetting" for entry in entries) == len(transfers)
assert all(entry["dispensed_nl"] == entry["requested_nl"] for entry in transfers)
assert all(entry["largest_piece_nl"] <= 100_000 for entry in transfers)
assert {entry["arm"] for entry in transfers} == {"left", "right"}
assert len(slots) == len(set(slots)) == 3 * len(wells)  # The dye's first tip goes on to curve:A1.

touched = collections.Counter(entry.get("touched_nl") for entry in transfers)
assert touched == {None: 3 * len(wells), 83_333: len(wells), 5000: len(wells)}
