# Notes

## Open questions about the spec
- **What is an "example" of a cluster?** Here it's a chord. A chord with two thirds in it is one
  example of the third, and not two. That's the stricter reading, so a habit also has enough
  examples if the director counts intervals.
- **How many examples does she require?** She says with `--min-examples`. It's 8 if she doesn't.
- **Which intervals are "usable"?** Here, the gap between any two voices that were both measured in
  the same chord. A chord with a silent voice still gives one interval.

## Rules that must always hold
1. Every usable interval is in exactly one cluster, or is listed as unassigned.
2. No interval is snapped to a piano scale: a cluster's size is the average of what was sung.
3. A cluster with fewer examples than I require is never presented as a tuning habit.
4. If the whole choir sinks or rises, that's reported as drift, and doesn't change the intervals.
5. I'm shown only as many clusters as the evidence supports, and none for singing that has none.
6. An example chord is one from my recordings, and has the interval that it's an example of.
7. A measurement that can't be read is pointed out to me, and never guessed at or skipped.
