Read 51 chords in 2 recordings.
The evidence supports 4 clusters. A habit needs 8 example chords.
Usable intervals: 153. In habits: 153. In rare clusters: 0. Unassigned: 0.
Sizes are in cents, where an octave is 1200. A spread is a standard deviation.

TUNING HABITS
         cents  spread  chords  bass-middle  middle-top  bass-top
habit 1  204.6     5.1      26  -            204.6 (26)  -
habit 2  350.5     6.6      25  351.5 (25)   349.6 (25)  -
habit 3  498.2     5.9      26  498.2 (26)   -           -
habit 4  702.0     5.4      51  -            -           702.0 (51)

CHORDS FOR REHEARSAL (bass, middle and top, in hertz)
         chord        voices       cents  as sung               without drift
habit 1  song.csv:35  middle-top   204.8  146.22 195.30 219.83  146.22 195.30 219.83
         song.csv:31  middle-top   203.7  146.69 195.31 219.70  146.69 195.31 219.70
         song.csv:10  middle-top   203.6  129.62 173.05 194.65  129.62 173.05 194.65
habit 2  song.csv:50  middle-top   350.5  131.74 160.86 196.96  132.96 162.35 198.79
         song.csv:2   bass-middle  350.6  130.39 159.66 195.03  130.39 159.66 195.03
         song.csv:44  bass-middle  350.7  131.91 161.53 197.21  132.67 162.47 198.35
habit 3  song.csv:32  bass-middle  498.3  132.65 176.89 199.23  132.65 176.89 199.23
         song.csv:38  bass-middle  497.9  132.36 176.47 198.75  133.13 177.49 199.90
         song.csv:5   bass-middle  498.6  143.39 191.25 214.57  143.39 191.25 214.57
habit 4  song.csv:52  bass-top     702.1  131.18 175.59 196.79  132.40 177.22 198.62
         song.csv:51  bass-top     702.3  145.29 193.12 217.98  146.64 194.91 220.00
         song.csv:46  bass-top     701.5  131.83 160.62 197.69  133.05 162.11 199.53

SHARED DRIFT (cents from the opening pitch; minus is flat)
song.csv from line 2: -15 by line 20. Known in 3 of 3 passages.
  from line  2  11   20
  drift      0  -6  -15
song.csv from line 29 (lower key): -16 by line 45. Known in 3 of 3 passages.
  from line  29   37   45
  drift       0  -10  -16
