# Notes

## Open questions
- **With a team limit, may searches give up to keep a tick under 5 s?** In a few queues, thousands of
  searches each stay under `search_limit`, and finishing them all can take 15 s. For now the time wins,
  because of rule 15, and a circle's searches share an allowance of work (see below).

## Rules that must always hold
1. My party plays together, on one team, or not at all.
2. I'm never in two pending matches.
3. A match that launches has exactly the required roles on each team, and all of us are on one build.
4. If I accepted and someone else declined, I keep my original waiting time.
5. No match launches with me in it unless I accepted.
6. The skill gap in my match is no wider than its longest wait allows, and waiting never narrows it.
7. If a match within the limits can be made, it is, and whoever has waited longest gets it first. The
   one exception is a search that gives up, and the lobby can see when that has happened. Hard
   searches lower the limit for later ones in their circle, so they can cost nearby parties a match too.
8. With a team limit set, my match never launches with its teams further apart than its longest wait
   allowed when it was formed or last repaired, in any mode.
9. A lobby that sets neither a team limit nor a premade bonus gets the same answers as it would if
   those settings didn't exist, as fast.
10. Changing my build never costs me my waiting time or my place in line.
11. I'm never launched on a build other than the one that my party last reported.
12. A lobby that never reports a new build gets the same answers as it would if that call didn't exist.
13. Parties that could never share a match with me or with anyone near me never delay mine.
14. With up to twelve seats, my match launches with its best seating.
15. If I answer at once, a slow call never gets me dismissed, in the modes and queue lengths that
    README.md promises.

## Other rules
- Of two parties with equal waits, the one that joined first goes first.
- Two parties are in one circle if they're on one build and within `max_gap` of each other, or are
  linked by other waiting parties who are. A circle gets just the matches that it would get alone.
- Each search that gives up halves `search_limit` in its circle, for the rest of that repair, or of
  that tick's new matches.
- For two teams of up to six with a team limit, one call's searches in one circle share two or three
  seconds' worth of work, counted in steps and not by the clock. After that, any hard one gives up, and
  its match is made with the parties found so far, or if it's a repair that has found none, falls through.
- The assembler is for thin queues and modes of up to 6v6. Larger ones are allowed, with the limits
  that README.md gives.
- The party gap goes by each party's mean rating, without the premade bonus. So a duo rated 3000 and 0
  can meet two players of 1500 at once.
- A player's strength is their rating plus the premade bonus for each party mate. The bonus is never
  negative. A team's strength is its players' exact mean, and the team gap is the strongest team's less
  the weakest's.
- The team limit widens on the party gap's interval, by the longest wait in the match. Parties are
  invited, to a new match or a repaired one, only if they can be seated within it.
- A longer wait beats closer teams, so long as they're within the team limit.
- Of the seatings within the team limit, a launch takes the fewest players off role, and then the
  smallest team gap. So the limit can put a player off role who could otherwise have had their own.
  Ties may go either way, and a mode of over twelve seats can miss the best.
- A player goes off role only if the lobby sets `off_role_after_ms`, and their own party has waited
  that long.
- A match that has lost a party gets its pick of the queue before any new match does. Of several
  that a tick finds, the one with the longest wait left in it picks first.
- A repaired match has to fit the party gap and the team limit of the longest wait that's now in it, so
  it can fall through when its oldest party is the one that left. Those who stayed may change teams.
- A replacement gets a whole timeout to answer. The others keep their own deadlines.
- A player who has accepted can still decline until the launch. Accepting twice does nothing.
- A decliner's whole party is dismissed, and its blameless players keep their wait. Any penalty is up
  to the lobby.
- A party mate who hadn't answered yet when another declined keeps their waiting time too.
- A kept waiting time is used up by the next join. The whole new party gets the longest that any
  member has.
- A requeued party has to accept again in its next match.
- A reported build takes effect at once, for the whole party, and starts no new match. Builds have no
  order, and a party may change as often as it likes.
- Reporting the build that a party is already on changes nothing, even during a ready check.
- A party that changes build is out of its pending match, even if it had accepted or changes straight
  back. It's requeued with its wait, even if its time to answer is up, and any penalty for dodging is
  up to the lobby. The match stays on the old build.
- If the lobby's clock steps back, waits and timeouts go by the new reading, and are never negative.
  A kept waiting time that a tick has already found to be over doesn't come back.
- The party gap, the team limit and who may be put off role are settled when a match is formed or
  repaired. None of them changes during its ready check, even if the clock steps back.
