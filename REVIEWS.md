# Reviews

## 2027-01-08, of 7e5763d

### Bug: parties that can't be matched keep a plain match from forming, even on another build

Play 5v5 with `seats_per_role = {1, 1, 1, 1, 1}`, README.md's `TeamLimit{50, 25, 200}`, no bonus, and
the other defaults. These join in order, and the lobby ticks once a second from time 0.

| Time | Build | Parties | `preferred_roles` |
|-|-|-|-|
| 0 | 7 | 26 solos, rated 1370, 1380 and so on to 1620 | 28 (roles 2, 3 and 4) |
| 0 | 7 | Two solos, rated 1500 | 1 (role 0) |
| 0 | 7 | A duo, both rated 1950, and then a duo, both rated 1050 | 2 (role 1) and 28, in each duo |
| 600,000 | 8 | Two trios, all rated 1500 | 0 (any) |
| 600,000 | 8 | Two duos, all rated 1500 | 1 and 2, in each duo |

- **The right answer:** the tick at 600,000 invites the four parties on build 8. They make two level
  teams with everyone on role, and that tick does invite them if build 7 is empty. Build 7 has no match
  within the limit, and README.md says "A party that can't be matched holds nobody up".
- **What it did:** it invited nobody, in 3,600 ticks over the next hour.
- **How bad it is:** the lobby can see it, since `abandoned_searches()` rose by 15 a tick. With a
  `search_limit` of 50,000, the match formed at once. The queue was built to be hard, and searches
  rarely gave up in random ones. NOTES.md does say that a search that gives up lowers the limit for
  later ones, but rule 7 only excuses giving up at the lobby's `search_limit`, which is ample for these
  four parties.

### For the owner to decide

README.md or NOTES.md names each of these gaps. I tried them, and they could hurt a player.
- **Dodging is free.** In a ready check, reporting build 8 and then 7 again sends the party back with
  its whole wait, and no `Dismiss` names it. That works after its time to answer is up, too: with both
  sides silent, the one that reported was requeued and the other was dismissed. A duo can also decline
  and rejoin with its whole wait, since one mate is blameless.
- **With a team limit, an ordinary queue of over 16 parties can miss a match.** For random 6v6 queues
  of 24 solos under the limit above, 2 of 80,000 ticks invited nobody though there was a match. Two
  such queues that I followed were matched 6 and 8 s later. For 5v5 with 60 solos, 5 of 21,000 ticks
  formed other matches than a higher `search_limit` did. All were counted.
- **A repair goes ahead of a much longer wait.** A 2550 has waited ten minutes for a 1v1 when a 1560,
  the first in its reach, joins. If a match of two new 1500s loses one before the next tick, the 1560
  goes there, and the 2550 waits on.
- **In a large mode, the last `accept` can be slow,** and README.md only times ticks. With
  `off_role_after_ms` set and some players off role, it took 4 ms for 6v6, 0.7 s for 50v50 and 6 s for
  100v100.

### What else I tried, and found nothing wrong in

All of it was from C++, through playtest.hpp.
- 8,000 random sessions (55,000 launches and 23,000 repairs) against a brute-force model that I wrote
  afresh. They had one to five teams, up to 16 parties, roles with no seats, many ties, ratings across
  the range of an i32, team limits, bonuses, new builds, late replies and a clock that steps back.
- A hunt for slow ticks in 6v6. With a team limit and 16 parties, the worst took 0.1 s, and none gave up.
  With no limit and 50 parties, it took 0.2 s.
- About 800,000 random 5v5 and 6v6 queues of 24 or 60 parties with a team limit. A 5v5 tick passed
  50 ms just once (57 ms), with a limit of 0.
- The largest ids, builds, times and settings, an empty party and empty rules.
- Both sides of a ready check patching, one after the other.
- 300,000 rounds of reports and launches, on one queue that passed between threads. Memory stayed flat.
- README.md's example, and the C++ tests and the sample lobby on a release build.

## 2027-01-08, of 0f56a13

A second review of the same code, from C++ on a release build.

### Bug: a 6v6 tick can take 87 s, and then everyone that it invited is dismissed as at fault

Play 6v6 with `seats_per_role = {1, 1, 1, 1, 1, 1}` and the other defaults. These join on one build at
time 0, and 35 are refused with `roles_clash`. About one player in 30 will play role 0.

```cpp
std::mt19937 g(1);
const int sizes[] = {2, 4, 5};
std::uint64_t player = 0;
for (std::uint64_t id = 0; id < 500; id++) {
  playtest::Party party{id, 1, {}};
  for (int n = 0; n < sizes[id % 3]; n++) {
    std::uint64_t roles = 2 * (1 + g() % 31);
    if (g() % 30 == 0) roles |= 1;
    party.players.push_back({player++, 1500, roles});
  }
  (void)queue.join(party, 0);
}
```

Tick at 200,000, and let the lobby's clock run on in real time. Every player accepts as soon as the
lobby has their invite. Then tick again.

- **The right answer:** the tick takes seconds, and its 17 matches launch. README.md gives 0.1 s for
  this mode with 500 parties, and 14 s for the worst queue found. Nobody who answers at once should be
  blamed, or lose their wait.
- **What it did:** the tick took 87 s, so its invites had run out before the lobby got them. All 204
  acceptances were refused with `invite_closed`. The next tick dismissed all 72 parties as `timed_out`,
  with every player at fault, and one who joined again had no wait. `abandoned_searches()` was 0 after
  the slow tick.
- **How bad it is:** this is a long queue for a test server, and README.md warns that one can be slow,
  though not this slow or with this loss. The first 300 of these parties took 16 s, with the same loss.
  The first 250 took 7 s and the first 100 took 0.4 s, and their matches launched. Role 0 needn't be
  scarce: with `g() % 2` in place of `g() % 30`, the tick took 27 s and 326 parties were dismissed. A
  team limit made no difference, and nor did a `search_limit` of 500. One of 100 took 1.2 s, but formed
  only 13 matches.

### For the owner to decide

README.md names the first two of these gaps, and allows the mode of the third.
- **One duo can make every tick slow, and just above 6v6 a thin queue is enough.** Give each seat a
  role of its own, and each player a random set of the roles other than 0. Then add one duo who'll play
  anything. There's no match, and each tick takes the time below for as long as that lasts. Without the
  duo, the 6v6 tick takes 0.05 s. No search gave up.

  | Mode | The other parties | Each tick |
  |-|-|-|
  | 8v8 | 50 parties of four | 9 s |
  | 7v7 | 100, of sizes 2, 2 and 3 in turn | 13 s |
  | 6v6 | 500 duos | 24 s |
  | 5v5, with README.md's team limit | 500, of sizes 1, 1, 2 and 3 in turn | 2.5 s, where README.md's slowest is 20 ms |

- **Outside two teams of up to six, a launch can be far from the best seating.** I tried ratings from
  1100 to 1900, with no team limit and everyone allowed off role. For three teams of three with three
  roles, 2,271 of 138,000 launches were less even than they could be with as few players off role, at
  worst 555 points apart where 129 was possible. Another 41 put more players off role than they had
  to. For 8v8 with seats `{2, 2, 4}`, the worst was 181 points where 0 was possible.
- **A huge match throws, and loses the queue.** With 255 teams of ten, one role and 1,275 duos, `tick`
  throws "Depth". Teams of eight work. I don't count it as a bug, since no real mode has 2,550 seats.

### What else I tried, and found nothing wrong in

- 82,000 random queues of 17 to 61 parties, since the last review's model stopped at 16. They had one
  to six teams, scarce roles, ties, team limits and bonuses. Where no search gave up, the matches were
  the same with the roles renumbered and the ratings shifted, and every match launched. I also compared
  41,000 of them, of up to eight seats, with brute force.
- Three to twelve teams, of up to twelve seats in all, with README.md's team limit. A give-up changed
  the matches in at most 1 queue in 1,800 (six teams of two), and never in a free-for-all.
- 214,000 matchable 5v5 and 6v6 queues of 16 parties with a team limit, and then with a 17th party out
  of everyone's reach. Each still got a match.
- The order of about 2,000 parties with many equal waits, after departures and new builds, and then
  all of their invites running out in one tick.
- Eight Assemblers in eight threads at once, 5,000 alive together, 20,000 made and destroyed, bad
  rules, and a run under valgrind.
- Modes of up to 2,040 seats on a thread with 1,100 KiB of stack.
