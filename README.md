# myers
Shortest diffs between sequences of any type, by the linear-space form of the Myers algorithm.
