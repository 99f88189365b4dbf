# Notes

## Rules that must always hold
1. My party plays together, on one team, or not at all.
2. I'm never in two pending matches.
3. A match that launches has exactly the required roles on each team, and all of us are on one build,
   which is the one that each party last reported.
4. If I accepted and someone else declined, I keep my original waiting time.
5. No match launches with me in it unless I accepted.
6. The skill gap in my match is no wider than its longest wait allows, and waiting never narrows it.
7. If a match within the limits can be made, it is, and whoever has waited longest gets it first. The
   one exception is a search that gives up, and the lobby can see when that has happened. A circle's
   searches share their limits, as README.md describes, so hard ones can cost the rest of their circle
   a match too. They never delay anyone outside it, since a circle gets just the matches that it would
   get alone.
8. With a team limit set, my match never launches with its teams further apart than its longest wait
   allowed when it was formed or last repaired, in any mode.
9. Changing my build never costs me my waiting time or my place in line.
10. With up to twelve seats, my match launches with its best seating.
11. If I answer at once, a slow call never gets me dismissed, in the modes and queue lengths that
    README.md promises.

## Other rules
- The party gap ignores the premade bonus, and how far apart a party's own players are. So a duo rated
  3000 and 0 can meet two players of 1500 at once.
- A longer wait beats closer teams, so long as they're within the team limit.
- The team limit can put a player off role who could otherwise have had their own, if their party has
  waited long enough. Of two equally good seatings, either may launch.
- The party gap, the team limit and who may be put off role are settled when a match is formed or
  repaired. None of them changes during its ready check, even if the clock steps back.
- A match that has lost a party gets its pick of the queue before any new match does. Of several
  that a tick finds, the one with the longest wait left in it picks first.
- A repaired match has to fit the party gap and the team limit of the longest wait that's now in it, so
  it can fall through when its oldest party is the one that left. Those who stayed may change teams.
- A replacement gets a whole timeout to answer. The others keep their own deadlines.
- A player who has accepted can still decline until the launch. Accepting twice does nothing.
- A requeued party has to accept again in its next match.
- A decliner's party mates keep their waiting time even if they hadn't answered yet. Any penalty for
  the decliner is up to the lobby.
- Builds have no order, and a party may change as often as it likes.
- A party that changes build is out of its pending match, even if it had accepted or changes straight
  back. It's requeued with its wait, even if its time to answer is up, and any penalty for dodging is
  up to the lobby.
- If the lobby's clock steps back, waits and timeouts go by the new reading, and are never negative.
  A kept waiting time that a tick has already found to be over doesn't come back.
