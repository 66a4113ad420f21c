Compared 40 chords with 4 habits. In tune is within 25 cents.
Usable intervals: 120. Narrow: 1. In tune: 118. Wide: 1. Unmatched: 0.

AGAINST THE HABITS
         voices       target   sung  narrow  in tune  wide
habit 1  middle-top    204.9  204.5       0       20     0
habit 2  bass-middle   349.5  353.0       0       19     1
habit 2  middle-top    350.2  347.5       1       19     0
habit 3  bass-middle   498.4  496.7       0       20     0
habit 4  bass-top      701.5  700.9       0       40     0

NOTES TO CORRECT (plus is sharp)
chord         voice   cents    sung  should be
today.csv:22  middle  +49.2  184.31     179.14

SHARED DRIFT (cents from the opening pitch; minus is flat)
today.csv from line 2 (first run): -14 by line 10. Known in 2 of 2 passages.
  from line  2   10
  drift      0  -14
today.csv from line 18 (second run): -42 by line 34. Known in 3 of 3 passages.
  from line  18  26   34
  drift       0  +1  -42
  Large moves: -43 at line 34. If the choir changed key, the drift may be wrong from there on.
