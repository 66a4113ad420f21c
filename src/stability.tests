// These tests run the real main on habits that change as a performance goes on.
import server/scenarios { CommandResult, run_command }
import ./feedback { file_of }
import ./harness { with_files }

// An octave and a third open and close this song, and widen by 20 and 8 cents.
const opened_and_closed = """
  110,,218.859 110,,134.164 110,,218.387 110,,134.078 110,,219.518 110,,134.396 110,,220.057
  110,,134.024 110,,218.801 110,,134.35 110,,217.63 110,,134.232 110,,219.483 110,,134.645
  110,,218.008 110,,134.601 110,,219.42 110,,134.284 110,,218.68 110,,134.47 110,,219.032
  110,,134.738 110,,219.305 110,,134.584 110,,219.421 110,,134.52 110,,219.27 110,,134.878
  110,,218.892 110,,133.971 110,,218.528 110,,134.448 110,,219.024 110,,134.222 110,,218.442
  110,,134.371 110,,220.108 110,,134.408 110,,218.742 110,,134.597 110,,165.291 110,,165.403
  110,,165.259 110,,164.703 110,,164.13 110,,164.62 110,,164.945 110,,164.338 110,,164.37
  110,,163.678 110,,165.362 110,,164.824 110,,165.174 110,,165.008 110,,164.304 110,,164.784
  110,,164.069 110,,164.529 110,,165.448 110,,164.904 110,,165.64 110,,164.553 110,,165.148
  110,,164.182 110,,165.201 110,,164.455 110,,164.966 110,,164.884 110,,164.683 110,,165.075
  110,,164.505 110,,163.992 110,,164.724 110,,164.987 110,,164.844 110,,165.5 110,,164.598
  110,,164.428 110,,165.123 110,,164.764 110,,164.864 110,,164.641 110,,164.267 110,,165.325
  110,,165.03 110,,164.399 110,,164.227 110,,165.052 110,,165.957 110,,164.744 110,,163.883
  110,,164.576 110,,164.804 110,,165.229 110,,165.562 110,,165.099 110,,165.749 110,,164.662
  110,,164.48 110,,164.924 110,,164.924 110,,164.48 110,,164.662 110,,165.749 110,,165.099
  110,,165.562 110,,165.229 110,,164.804 110,,164.576 110,,163.883 110,,164.744 110,,165.957
  110,,165.052 110,,164.227 110,,164.399 110,,165.03 110,,165.325 110,,164.267 110,,164.641
  110,,164.864 110,,164.764 110,,165.123 110,,164.428 110,,164.598 110,,165.5 110,,164.844
  110,,164.987 110,,164.724 110,,163.992 110,,164.505 110,,165.075 110,,164.683 110,,164.884
  110,,164.966 110,,164.455 110,,165.201 110,,164.182 110,,165.148 110,,164.553 110,,165.64
  110,,164.904 110,,165.448 110,,164.529 110,,164.069 110,,164.784 110,,164.304 110,,165.008
  110,,165.174 110,,164.824 110,,165.362 110,,163.678 110,,164.37 110,,164.338 110,,164.945
  110,,164.62 110,,164.13 110,,164.703 110,,165.259 110,,165.403 110,,165.291 110,,134.974
  110,,220.302 110,,134.796 110,,221.728 110,,134.772 110,,220.101 110,,134.635 110,,220.739
  110,,134.874 110,,220.29 110,,134.408 110,,220.707 110,,135.33 110,,221.139 110,,134.984
  110,,221.343 110,,135.061 110,,221.277 110,,135.227 110,,221.053 110,,134.971 110,,220.749
  110,,134.797 110,,221.546 110,,135.128 110,,220.172 110,,135.184 110,,221.712 110,,134.782
  110,,219.892 110,,134.913 110,,221.126 110,,134.598 110,,222.447 110,,134.984 110,,221.953
  110,,134.678 110,,220.861 110,,134.776 110,,221.389
  """

test "an interval that only opens and closes a song has its true change" with scenarios {
  expected = """
    Compared 1 chord with 3 habits. In tune is within 25 cents.
    Usable intervals: 1. Narrow: 0. In tune: 1. Wide: 0. Unmatched: 0.

    AGAINST THE HABITS
             voices    target    sung  narrow  in tune  wide
    habit 3  bass-top  1200.0  1200.0       0        1     0
    Habit 3 isn't stable: it widens by about 20 cents as a performance goes on.

    SHARED DRIFT (cents from the opening pitch; minus is flat)
    today.csv: unknown, since too few notes come back.

    """

  with_files([("old.csv", file_of(opened_and_closed)), ("today.csv", file_of("110,,220"))], () => {
    expect run_command("--compare today.csv old.csv") == CommandResult { stdout: expected }
  })
}

// Three songs of 100 fifths. Only Odoia's widens, by 40 cents.
const three_songs = """
  Lile,110,,164.842 ,121.45,,184.927 ,148.049,,220.69 ,121.45,,181.484 ,134.092,,198.866
  ,148.049,,221.63 ,134.092,,200.522 ,148.049,,224.104 ,163.459,,243.547 ,148.049,,220.098
  ,163.459,,247.199 ,134.092,,201.015 ,163.459,,244.87 ,163.459,,247.721 ,148.049,,220.883
  ,163.459,,244.613 ,121.45,,180.865 ,134.092,,198.308 ,110,,164.435 ,134.092,,199.209
  ,163.459,,242.136 ,121.45,,182.989 ,134.092,,201.373 ,163.459,,245.955 ,163.459,,245.212
  ,163.459,,245.299 ,110,,163.634 ,121.45,,183.281 ,163.459,,245.126 ,134.092,,200.594
  ,134.092,,201.524 ,110,,165.255 ,110,,165.907 ,148.049,,220.788 ,148.049,,220.974 ,110,,165.447
  ,134.092,,200.299 ,110,,166.106 ,148.049,,218.275 ,121.45,,183.523 ,110,,163.289 ,134.092,,203.547
  ,148.049,,223.177 ,148.049,,222.253 ,110,,165.66 ,110,,164.728 ,163.459,,243.298 ,163.459,,245.756
  ,110,,165.586 ,148.049,,221.062 ,163.459,,244.072 ,134.092,,201.852 ,163.459,,245.756
  ,134.092,,199.586 ,163.459,,244.785 ,121.45,,182.903 ,110,,165.133 ,134.092,,202.137 ,110,,166.976
  ,110,,163.289 ,110,,166.221 ,163.459,,240.995 ,163.459,,246.832 ,110,,164.312 ,121.45,,182.668
  ,148.049,,220.974 ,134.092,,199.973 ,163.459,,246.537 ,134.092,,201.448 ,121.45,,182.525
  ,110,,164.554 ,134.092,,201.085 ,134.092,,202.359 ,134.092,,199.472 ,121.45,,182.256
  ,148.049,,222.094 ,148.049,,222.767 ,148.049,,222.334 ,163.459,,246.285 ,148.049,,219.308
  ,163.459,,242.839 ,163.459,,244.35 ,110,,162.679 ,163.459,,243.427 ,163.459,,244.613
  ,134.092,,200.059 ,148.049,,224.366 ,121.45,,181.938 ,134.092,,201.015 ,148.049,,223.894
  ,134.092,,199.348 ,163.459,,243.547 ,134.092,,202.976 ,163.459,,244.439 ,134.092,,200.735
  ,110,,163.136 ,148.049,,221.231 ,163.459,,243.661 ,134.092,,204.176 ,110,,164.842
  Odoia,110,,162.647 ,110,,163.013 ,163.459,,242.675 ,134.092,,198.376 ,134.092,,198.961
  ,121.45,,180.195 ,148.049,,219.886 ,121.45,,180.036 ,110,,162.862 ,134.092,,198.472
  ,121.45,,180.614 ,163.459,,243.436 ,148.049,,219.025 ,134.092,,199.012 ,121.45,,180.674
  ,110,,163.646 ,110,,163.352 ,163.459,,243.154 ,121.45,,181.07 ,134.092,,199.525 ,163.459,,243.411
  ,121.45,,180.783 ,134.092,,200.444 ,134.092,,199.428 ,110,,163.498 ,163.459,,243.19
  ,134.092,,199.726 ,163.459,,243.502 ,121.45,,180.792 ,148.049,,220.563 ,134.092,,199.928
  ,163.459,,243.682 ,134.092,,200.073 ,148.049,,221.191 ,134.092,,200.618 ,148.049,,220.362
  ,134.092,,200.4 ,148.049,,221.036 ,163.459,,245.06 ,148.049,,221.237 ,110,,164.517
  ,148.049,,221.32 ,121.45,,182.009 ,121.45,,182.161 ,110,,164.184 ,148.049,,221.226
  ,163.459,,245.087 ,163.459,,245.057 ,148.049,,222.056 ,163.459,,244.873 ,121.45,,181.982
  ,110,,165.101 ,148.049,,222.211 ,163.459,,245.484 ,134.092,,200.787 ,163.459,,244.597
  ,134.092,,201.727 ,121.45,,182.641 ,110,,165.087 ,163.459,,245.547 ,134.092,,201.354 ,110,,165.792
  ,121.45,,182.374 ,110,,165.424 ,110,,164.829 ,163.459,,246.314 ,121.45,,182.839 ,148.049,,222.693
  ,163.459,,245.774 ,110,,165.493 ,110,,165.438 ,148.049,,222.589 ,110,,165.578 ,121.45,,182.871
  ,163.459,,245.959 ,134.092,,201.668 ,121.45,,182.852 ,110,,166.534 ,163.459,,246.541
  ,163.459,,246.752 ,148.049,,223.421 ,110,,166.404 ,163.459,,246.834 ,110,,165.9 ,134.092,,202.692
  ,121.45,,183.663 ,134.092,,202.397 ,163.459,,246.05 ,148.049,,224.444 ,110,,166.6
  ,134.092,,202.222 ,121.45,,183.296 ,121.45,,183.607 ,110,,166.692 ,163.459,,247.563 ,110,,166.683
  ,121.45,,183.576 ,121.45,,184.308 ,134.092,,203.219 ,121.45,,183.732 Kviria,148.049,,222.587
  ,110,,166.976 ,163.459,,243.77 ,121.45,,183.668 ,110,,165.66 ,134.092,,199.472 ,148.049,,221.552
  ,163.459,,245.299 ,163.459,,243.874 ,148.049,,221.313 ,110,,163.289 ,163.459,,243.427
  ,148.049,,220.974 ,110,,165.907 ,134.092,,199.348 ,148.049,,220.69 ,134.092,,200.805
  ,148.049,,221.394 ,148.049,,219.945 ,148.049,,220.586 ,110,,164.9 ,121.45,,181.938
  ,121.45,,181.415 ,163.459,,246.06 ,134.092,,200.735 ,163.459,,245.212 ,110,,166.002
  ,148.049,,219.308 ,121.45,,182.668 ,148.049,,222.416 ,121.45,,179.612 ,110,,163.727
  ,134.092,,202.976 ,134.092,,204.176 ,163.459,,244.526 ,134.092,,201.3 ,110,,166.221
  ,148.049,,222.016 ,110,,166.704 ,163.459,,245.66 ,148.049,,223.066 ,110,,166.106 ,134.092,,200.221
  ,163.459,,244.259 ,163.459,,242.42 ,110,,164.842 ,163.459,,245.955 ,110,,165.82 ,148.049,,222.334
  ,121.45,,179.058 ,121.45,,179.058 ,148.049,,222.334 ,110,,165.82 ,163.459,,245.955 ,110,,164.842
  ,163.459,,242.42 ,110,,164.374 ,148.049,,221.062 ,121.45,,183.395 ,110,,165.738 ,134.092,,201.524
  ,110,,166.704 ,110,,164.957 ,110,,166.221 ,148.049,,222.253 ,134.092,,200.594 ,163.459,,248.894
  ,134.092,,202.976 ,110,,163.727 ,110,,162.679 ,163.459,,245.567 ,163.459,,245.854
  ,163.459,,242.136 ,121.45,,183.281 ,110,,165.015 ,163.459,,244.699 ,110,,165.586 ,163.459,,244.167
  ,110,,164.785 ,163.459,,245.04 ,134.092,,199.79 ,163.459,,242.839 ,121.45,,181.617 ,110,,164.728
  ,121.45,,181.04 ,121.45,,180.554 ,121.45,,183.177 ,148.049,,220.974 ,163.459,,243.427
  ,148.049,,219.771 ,134.092,,200.449 ,134.092,,200.059 ,163.459,,245.299 ,148.049,,221.552
  ,134.092,,199.472 ,163.459,,246.17 ,148.049,,223.894 ,110,,164.045 ,148.049,,224.734
  ,163.459,,245.756
  """

test "one song's change is put down to that song" with scenarios {
  expected = """
    Compared 1 chord with 1 habit. In tune is within 25 cents.
    Usable intervals: 1. Narrow: 0. In tune: 1. Wide: 0. Unmatched: 0.

    AGAINST THE HABITS
             voices    target   sung  narrow  in tune  wide
    habit 1  bass-top   700.0  702.0       0        1     0
    Habit 1 isn't stable: bass-top in old.csv from line 102 (Odoia) widens by about 40 cents as a performance goes on.

    SHARED DRIFT (cents from the opening pitch; minus is flat)
    today.csv: unknown, since too few notes come back.

    """

  with_files(
    [("old.csv", "piece,{file_of(three_songs)}"), ("today.csv", file_of("110,,165.004"))],
    () => {
      expect run_command("--compare today.csv old.csv") == CommandResult { stdout: expected }
    },
  )
}
