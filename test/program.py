"""How the scripts here write a recording, and run the built program on it."""
import os
import subprocess

# The longest recordings take a few seconds.
TIME_LIMIT = 60


def write_table(name, rows, heading="bass,middle,top"):
    with open(name, "w") as file:
        print(heading, *rows, sep="\n", file=file)


def ending_with(exit_code, arguments):
    command = [os.environ["PROGRAM"], *arguments]
    ended = subprocess.run(command, capture_output=True, text=True, timeout=TIME_LIMIT)
    assert ended.returncode == exit_code, (ended.returncode, ended.stderr)
    return ended


def run(*arguments):
    """What the program prints. It has to succeed."""
    return ending_with(0, arguments).stdout


def refusal_of(*arguments):
    """Why the program refuses its files. It has to print nothing else."""
    ended = ending_with(1, arguments)
    assert ended.stdout == ""
    return ended.stderr


def report_on(rows, name="s.csv", heading="bass,middle,top"):
    write_table(name, rows, heading)
    report = run(name)
    os.remove(name)
    return report
