# Notes

## Open questions
- **What happens to a player who accepts when their own party mate declines?** The party can't be
  split, yet the player should keep their waiting time. For now the whole party leaves the queue, and
  the player gets their time back by joining again, in any party, within `rejoin_window_ms`. So a
  party can dodge a match at no cost in waiting time. The lobby is told who declined, and any penalty
  is up to it.
- **Should a kept waiting time pass to new party mates?** For now a party gets the longest that any
  member has. So someone who has only just arrived can go to the front, get a wide gap, and be put off
  role at once. The alternative is to give it back only if every member was in the dismissed party.
- **What does the skill gap measure?** For now it's the distance between the strongest and the
  weakest party in a match, which also bounds the distance between the teams' averages. It goes
  by each party's mean, so a duo rated 3000 and 0 can meet two players of 1500 at once.
- **May a player be given a role that they don't prefer?** For now only if the lobby sets
  `off_role_after_ms`, and their own party has waited that long.
- **Will any mode be larger than 6v6, or any queue hold hundreds of parties?** For now the search is
  built for neither. In 11v11 with eleven roles and large parties, it missed up to 5 in 100 queues
  that held just one match. A higher `search_limit` misses fewer, and makes a tick slower. README.md
  has the times for long queues.

## Rules that must always hold
1. My party plays together, on one team, or not at all.
2. I'm never in two pending matches.
3. A match that launches has exactly the required roles on each team, and all of us are on one build.
4. If I accepted and someone else declined, I keep my original waiting time.
5. No match launches with me in it unless I accepted.
6. The skill gap in my match is no wider than its longest wait allows, and waiting never narrows it.
7. If a match can be made, it is, and whoever has waited longest gets it first. The one exception is a
   search that reaches the lobby's `search_limit`, and the lobby can see when that has happened.

## Other rules
- Of two parties with equal waits, the one that joined first goes first.
- Each search that gives up halves `search_limit` for the rest of that repair, or of that tick's new
  matches.
- A longer wait beats a better balance. Teams are evened only among the parties that were chosen.
- A match that has lost a party gets its pick of the queue before any new match does. Of several
  that a tick finds, the one with the longest wait left in it picks first.
- A repaired match has to fit the gap of the longest wait that's now in it, so it can fall through
  when its oldest party is the one that left.
- A replacement gets a whole timeout to answer. The others keep their own deadlines.
- A player who has accepted can still decline until the launch. Accepting twice does nothing.
- A party mate who hadn't answered yet when another declined keeps their waiting time too.
- A kept waiting time is used up by the next join. The new party gets the longest that any member has.
- A requeued party has to accept again in its next match.
- If the lobby's clock steps back, waits and timeouts go by the new reading, and are never negative.
  A kept waiting time that a tick has already found to be over doesn't come back.
- The gap, and who may be put off role, are settled when a match is formed or repaired. Neither
  changes during its ready check, even if the clock steps back.
