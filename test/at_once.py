#!/usr/bin/env python3
"""Runs several splits at once, to the same names, on a real disk."""
import os
import subprocess

PROGRAM = os.environ["PROGRAM"]
BACKINGS = ["birdseye", "stripes", "checks"]

with open("chart", "w") as chart:
    chart.write("yarn a #ffffff\nyarn b #000000\nchart\n" + "abbaabab\n" * 40)
os.mkdir("saved")

# These names are too long to have a lock file beside them with an ending added.
NAMES = ["saved/" + "o" * 255, "saved/" + "p" * 255]


def split_at_once(backings):
    command = [PROGRAM, "split", "chart", "--out", NAMES[0], "--preview", NAMES[1], "--backing"]
    splits = [subprocess.Popen(command + [backing], stderr=subprocess.PIPE) for backing in backings]
    for split in splits:
        _, message = split.communicate()
        assert split.returncode == 0, message

    assert len(os.listdir("saved")) == 2
    return [open(name, "rb").read() for name in NAMES]


pairs = [split_at_once([backing]) for backing in BACKINGS]
assert len({picture for _, picture in pairs}) == len(BACKINGS)

for attempt in range(100):
    if attempt % 2:
        for name in NAMES:
            os.remove(name)

    count = 2 + attempt % 7
    assert split_at_once((BACKINGS * 3)[:count]) in pairs, f"{count} splits left a mix"
