# Reviews

## 2027-01-08, of 7e5763d

### Bug: parties that can't be matched keep a plain match from forming, even on another build

Play 5v5 with `seats_per_role = {1, 1, 1, 1, 1}`, README.md's `TeamLimit{50, 25, 200}`, no bonus, and
the other defaults. These join in order, and the lobby ticks once a second from time 0.

| Time | Build | Parties | `preferred_roles` |
|-|-|-|-|
| 0 | 7 | 26 solos, rated 1370, 1380 and so on to 1620 | 28 (roles 2, 3 and 4) |
| 0 | 7 | Two solos, rated 1500 | 1 (role 0) |
| 0 | 7 | A duo, both rated 1950, and then a duo, both rated 1050 | 2 (role 1) and 28, in each duo |
| 600,000 | 8 | Two trios, all rated 1500 | 0 (any) |
| 600,000 | 8 | Two duos, all rated 1500 | 1 and 2, in each duo |

- **The right answer:** the tick at 600,000 invites the four parties on build 8. They make two level
  teams with everyone on role, and that tick does invite them if build 7 is empty. Build 7 has no match
  within the limit, and README.md says "A party that can't be matched holds nobody up".
- **What it did:** it invited nobody, in 3,600 ticks over the next hour.
- **How bad it is:** the lobby can see it, since `abandoned_searches()` rose by 15 a tick. With a
  `search_limit` of 50,000, the match formed at once. The queue was built to be hard, and searches
  rarely gave up in random ones. NOTES.md does say that a search that gives up lowers the limit for
  later ones, but rule 7 only excuses giving up at the lobby's `search_limit`, which is ample for these
  four parties.

### For the owner to decide

README.md or NOTES.md names each of these gaps. I tried them, and they could hurt a player.
- **Dodging is free.** In a ready check, reporting build 8 and then 7 again sends the party back with
  its whole wait, and no `Dismiss` names it. That works after its time to answer is up, too: with both
  sides silent, the one that reported was requeued and the other was dismissed. A duo can also decline
  and rejoin with its whole wait, since one mate is blameless.
- **With a team limit, an ordinary queue of over 16 parties can miss a match.** For random 6v6 queues
  of 24 solos under the limit above, 2 of 80,000 ticks invited nobody though there was a match. Two
  such queues that I followed were matched 6 and 8 s later. For 5v5 with 60 solos, 5 of 21,000 ticks
  formed other matches than a higher `search_limit` did. All were counted.
- **A repair goes ahead of a much longer wait.** A 2550 has waited ten minutes for a 1v1 when a 1560,
  the first in its reach, joins. If a match of two new 1500s loses one before the next tick, the 1560
  goes there, and the 2550 waits on.
- **In a large mode, the last `accept` can be slow,** and README.md only times ticks. With
  `off_role_after_ms` set and some players off role, it took 4 ms for 6v6, 0.7 s for 50v50 and 6 s for
  100v100.

### What else I tried, and found nothing wrong in

All of it was from C++, through playtest.hpp.
- 8,000 random sessions (55,000 launches and 23,000 repairs) against a brute-force model that I wrote
  afresh. They had one to five teams, up to 16 parties, roles with no seats, many ties, ratings across
  the range of an i32, team limits, bonuses, new builds, late replies and a clock that steps back.
- A hunt for slow ticks in 6v6. With a team limit and 16 parties, the worst took 0.1 s, and none gave up.
  With no limit and 50 parties, it took 0.2 s.
- About 800,000 random 5v5 and 6v6 queues of 24 or 60 parties with a team limit. A 5v5 tick passed
  50 ms just once (57 ms), with a limit of 0.
- The largest ids, builds, times and settings, an empty party and empty rules.
- Both sides of a ready check patching, one after the other.
- 300,000 rounds of reports and launches, on one queue that passed between threads. Memory stayed flat.
- README.md's example, and the C++ tests and the sample lobby on a release build.
