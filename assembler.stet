// Forms balanced matches from a thin queue. The lobby reports what its players do and what time it
// is, and carries out the instructions that it gets back.
