#!/bin/sh
# Checks a comparison of 300,000 chords against the plain model, which takes over a minute.
# Run it in an empty folder, with the built program's path in PROGRAM.
exec "$(dirname "$0")/../test/comparison.py" --model-longest
