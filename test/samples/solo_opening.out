Read 40 chords in 1 recording.
The evidence supports 3 clusters. A habit needs 8 example chords.
Usable intervals: 88. In habits: 84. In rare clusters: 3. Unassigned: 1.
Sizes are in cents, where an octave is 1200. A spread is a standard deviation.

TUNING HABITS
         cents  spread  chords  bass-middle  middle-top  bass-top
habit 1  342.9     0.0      28  342.9 (28)   342.9 (28)  -
habit 2  685.7     0.0      28  -            -           685.7 (28)

CHORDS FOR REHEARSAL (bass, middle and top, in hertz)
         chord        voices       cents  as sung               without drift
habit 1  song.csv:19  middle-top   342.9  120.75 147.20 179.43  121.45 148.05 180.47
         song.csv:21  bass-middle  342.9  147.20 179.43 218.73  148.05 180.47 220.00
         song.csv:22  bass-middle  342.9  147.20 179.43 218.73  148.05 180.47 220.00
habit 2  song.csv:11  bass-top     685.7  121.45 148.05 180.47  121.45 148.05 180.47
         song.csv:13  bass-top     685.7  148.05 180.47 220.00  148.05 180.47 220.00
         song.csv:14  bass-top     685.7  148.05 180.47 220.00  148.05 180.47 220.00

SHARED DRIFT (cents from the opening pitch; minus is flat)
song.csv: -20 by line 26. Known in 3 of 5 passages. Unknown from line 34 on.
  from line  10   18   26
  drift       0  -10  -20

RARE CLUSTERS, WITH TOO FEW EXAMPLES TO TEACH
        cents  spread  chords  bass-middle  middle-top  bass-top
rare 1  498.0     4.0       3  498.0 (3)    -           -

UNASSIGNED INTERVALS
chord        voices    cents
song.csv:41  bass-top  985.0
