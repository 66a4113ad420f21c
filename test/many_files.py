#!/usr/bin/env python3
"""An archive of thousands of short recordings takes seconds, and a repeat or a copy is found."""
import os

from program import refusal_of, run, write_table


def write_recording(name, number):
    """Each number gives the same chord at a pitch of its own."""
    bass = 200 + number / 100
    write_table(name, [f"{bass},{bass * 1.225},{bass * 1.5}"])


names = [f"{at}.csv" for at in range(8000)]
for at, name in enumerate(names):
    write_recording(name, at)

assert run(*names).startswith("Read 8,000 chords in 8,000 recordings.")

for make_link, link in [(os.link, "hard.csv"), (os.symlink, "soft.csv")]:
    make_link("7.csv", link)
    refusal = refusal_of(*names, link)
    assert refusal == f"choir-intervals: {link} is the same file as 7.csv\n"

write_recording("copy.csv", 7)
refusal = refusal_of(*names, "copy.csv")
assert refusal == "choir-intervals: copy.csv has the same frequencies as 7.csv\n"
