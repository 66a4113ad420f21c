Read 48 chords in 2 recordings.
The evidence supports 1 cluster. A habit needs 8 example chords.
Usable intervals: 48. In habits: 48. In rare clusters: 0. Unassigned: 0.
Sizes are in cents, where an octave is 1200. A spread is a standard deviation.

TUNING HABITS
         cents  spread  chords  bass-middle  middle-top  bass-top
habit 1  702.0     8.8      48  -            -           702.0 (48)
Habit 1 isn't stable: bass-top in tape.csv from line 26 (Odoia) narrows by about 35 cents as a performance goes on.

CHORDS FOR REHEARSAL (bass, middle and top, in hertz)
         chord        voices    cents  as sung          without drift
habit 1  tape.csv:13  bass-top  702.8  132.29 - 198.53  132.29 - 198.53
         tape.csv:17  bass-top  701.2  132.76 - 199.05  132.76 - 199.05
         tape.csv:38  bass-top  703.1  137.09 - 205.77  137.09 - 205.77

SHARED DRIFT (cents from the opening pitch; minus is flat)
tape.csv from line 2 (Lile): 0 by line 18. Known in 3 of 3 passages.
  from line  2  10  18
  drift      0   0   0
tape.csv from line 26 (Odoia): 0 by line 42. Known in 3 of 3 passages.
  from line  26  34  42
  drift       0   0   0
