Read 67 chords in 5 recordings.
The evidence supports 4 clusters. A habit needs 8 example chords.
Usable intervals: 201. In habits: 201. In rare clusters: 0. Unassigned: 0.
Sizes are in cents, where an octave is 1200. A spread is a standard deviation.

TUNING HABITS
         cents  spread  chords  bass-middle  middle-top  bass-top
habit 1  204.3     5.0      33  -            204.3 (33)  -
habit 2  350.4     6.1      34  348.2 (34)   352.6 (34)  -
habit 3  497.2     5.0      33  497.2 (33)   -           -
habit 4  701.1     5.1      67  -            -           701.1 (67)

CHORDS FOR REHEARSAL (bass, middle and top, in hertz)
         chord        voices       cents  as sung               without drift
habit 1  more.csv:5   middle-top   204.2  165.42 220.50 248.10  165.42 220.50 248.10
         tape.csv:4   middle-top   204.1  146.60 194.57 218.92  146.60 194.57 218.92
         tape.csv:8   middle-top   205.2  144.78 193.55 217.91  144.78 193.55 217.91
habit 2  tape.csv:33  middle-top   350.4  157.97 193.10 236.42  157.15 192.10 235.19
         tape.csv:44  middle-top   350.4  155.53 189.40 231.89  155.35 189.18 231.62
         more.csv:13  middle-top   350.4  164.52 201.73 246.99  165.28 202.66 248.13
habit 3  tape.csv:42  bass-middle  497.1  126.89 169.09 191.40  126.74 168.89 191.18
         more.csv:10  bass-middle  497.4  149.41 199.14 223.63  150.10 200.06 224.67
         more.csv:5   bass-middle  497.6  165.42 220.50 248.10  165.42 220.50 248.10
habit 4  tape.csv:13  bass-top     700.9  131.25 159.44 196.75  132.47 160.92 198.58
         tape.csv:51  bass-top     701.7  146.87 180.36 220.27  unknown
         more.csv:14  bass-top     701.7  148.81 198.06 223.18  149.50 198.98 224.21

SHARED DRIFT (cents from the opening pitch; minus is flat)
tape.csv from line 2 (Lile): -16 by line 10. Known in 2 of 2 passages.
  from line  2   10
  drift      0  -16
tape.csv from line 18 (Odoia): +9 by line 26. Known in 2 of 2 passages.
  from line  18  26
  drift       0  +9
tape.csv from line 34 (Lile): +2 by line 42. Known in 2 of 2 passages.
  from line  34  42
  drift       0  +2
tape.csv from line 50 (lile): unknown, since too few notes come back.
more.csv: -8 by line 10. Known in 2 of 2 passages.
  from line  2  10
  drift      0  -8
