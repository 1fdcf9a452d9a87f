# A helper for the scripts beside it.
import json
import os


def read(log):
    """The entries that are whole so far, in a log that may still be being written."""
    if not os.path.exists(log):
        return []
    with open(log) as file:
        return [json.loads(line) for line in file if line.endswith("\n")]
