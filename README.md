# A Choir's Own Intervals

Finds the intervals that a three-voice ensemble actually sings. SPEC.md has the brief.
