#!/usr/bin/env python3
"""An archive of thousands of short recordings takes seconds, and a repeat or a copy is found."""
import os
import subprocess


def write_recording(name, number):
    """Each number gives the same chord at a pitch of its own."""
    bass = 200 + number / 100
    with open(name, "w") as file:
        file.write(f"bass,middle,top\n{bass},{bass * 1.225},{bass * 1.5}\n")


names = [f"{at}.csv" for at in range(8000)]
for at, name in enumerate(names):
    write_recording(name, at)


def run(*files):
    return subprocess.run([os.environ["PROGRAM"], *files], capture_output=True, text=True, timeout=60)


assert run(*names).stdout.startswith("Read 8,000 chords in 8,000 recordings.")

for make_link, link in [(os.link, "hard.csv"), (os.symlink, "soft.csv")]:
    make_link("7.csv", link)
    refused = run(*names, link)
    assert (refused.returncode, refused.stdout) == (1, "")
    assert refused.stderr == f"choir-intervals: {link} is the same file as 7.csv\n"

write_recording("copy.csv", 7)
refused = run(*names, "copy.csv")
assert (refused.returncode, refused.stdout) == (1, "")
assert refused.stderr == "choir-intervals: copy.csv has the same frequencies as 7.csv\n"
