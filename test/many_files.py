#!/usr/bin/env python3
"""An archive of thousands of short recordings takes seconds, and a repeat in it is still found."""
import os
import subprocess

names = [f"{at}.csv" for at in range(8000)]
for name in names:
    with open(name, "w") as file:
        file.write("bass,middle,top\n200,245,300\n")


def run(*files):
    return subprocess.run([os.environ["PROGRAM"], *files], capture_output=True, text=True, timeout=60)


assert run(*names).stdout.startswith("Read 8,000 chords in 8,000 recordings.")

for make_link, link in [(os.link, "hard.csv"), (os.symlink, "soft.csv")]:
    make_link("7.csv", link)
    refused = run(*names, link)
    assert (refused.returncode, refused.stdout) == (1, "")
    assert refused.stderr == f"choir-intervals: {link} is the same file as 7.csv\n"
