# Playtest Match Assembler

A matchmaking library for a C++ lobby with few players online. It builds teams around the longest
wait, widens the allowed skill gap over time, and finds replacements when somebody declines. The
lobby keeps the connections, the servers and the clock, and carries out the instructions that each
call returns.

## Building it

    stet build --lib c assembler.stet -o dist/c
    make -C hosts/cpp
    dist/lobby

That runs [a small lobby](hosts/cpp/lobby.cpp), which prints [this](hosts/cpp/lobby.expected).
`dist/tests` runs the C++ tests, `dist/load` times large queues, and `dist/awkward` and `dist/hunt` time
hard ones. `slow/hunt.sh` looks for harder. For a build to ship, write `release` in place of `build`.

## Using it

```cpp
#include <iostream>

#include "playtest.hpp"

int main() {
  playtest::Rules rules;
  rules.seats_per_role = {1, 1};  // Each of two teams needs one tank and one healer.
  constexpr std::uint64_t tank = 1 << 0, healer = 1 << 1, build = 4102;
  playtest::Assembler queue(rules);

  // A player is an id, a rating and the roles that they prefer, where 0 means any.
  if (queue.join({1, build, {{10, 1500, tank}, {11, 1450, healer}}}, 0)) return 1;
  if (queue.join({2, build, {{20, 1520, tank | healer}, {21, 1480, 0}}}, 0)) return 1;

  for (const auto& instruction : queue.tick(1000)) {
    const auto& invite = std::get<playtest::Invite>(instruction);
    for (auto player : invite.players) {
      for (const auto& next : queue.accept(invite.id, player, 2000).instructions) {
        for (const auto& seat : std::get<playtest::Launch>(next).seats) {
          std::cout << seat.player << ": team " << seat.team << ", role " << seat.role << '\n';
        }
      }
    }
  }
}
```

    c++ -std=c++17 -Ihosts/cpp -Idist/c example.cpp dist/*.o dist/c/libassembler.a -pthread -o dist/example

[playtest.hpp](hosts/cpp/playtest.hpp) has the whole interface, and the defaults. Times are
milliseconds on the lobby's own clock. Use a steady one: if it steps back an hour, an unanswered invite
holds its match for that much longer.

An Assembler is the queue of one game mode, for one thread at a time. It doesn't know of other
Assemblers, so a lobby with several has to keep each player in one. Leave each call a little over
1 MiB of stack.

| Call | When |
|-|-|
| `join` | A party queues. A solo player is a party of one. |
| `tick` | Regularly, such as once a second. It ends overdue invites and forms matches. |
| `accept`, `decline` | A player answers an invite. If they disconnect during one, call `decline`. |
| `leave` | A whole party cancels, and gives up its waiting time. |
| `report_build` | A queued party has moved to another build. Call it at once, even in a ready check. |

| Instruction | What the lobby does |
|-|-|
| `Invite` | Shows the party a ready check. Teams and roles aren't final yet. |
| `Launch` | Starts a server with these seats. The parties have left the queue. |
| `Requeue` | Closes the party's ready check. It's already waiting again, from its original time. |
| `Dismiss` | Tells a party that declined or timed out that it's out of the queue. |

Carry out instructions in order. A call that's refused says why, and changes nothing. Expect
`invite_closed` for a reply that comes too late.

### Patching during an evening

When a party's players have all moved to another build, call `report_build(party, build, now)` in
place of leaving and joining again. The party keeps its waiting time and its place in line, and the next
tick looks for a match on the new build. Reporting the build that it's already on does nothing.

Carry out this call's instructions too. A party that changes build in a ready check gets a `Requeue`,
and its match goes on without it if the queue has a replacement on the old build.

### Keeping teams even

Both of these are off by default.

```cpp
rules.premade_bonus = 30;                             // Each player of a trio counts for 60 more.
rules.team_limit = playtest::TeamLimit{50, 25, 200};  // The first value, the step and the largest.
```

Teams then start at most 50 points apart. That grows by 25 for each `gap_interval_ms` of the longest
wait in the match, up to 200. Parties that can't get that close are never matched.

## How it decides

- **Who plays.** Of all the matches that the rules allow, it takes the one with the longest wait, then
  the next longest, and so on. Equal waits go by the order of joining. A party that can't be matched
  holds nobody up, unless a search gives up.
- **Searches that give up.** Each halves `search_limit` in its circle, for the rest of that repair or of
  that tick's new matches, so it can cost nearby parties a match too. A circle is the waiting parties of one build whose ratings link up in
  steps of at most `max_gap`. It always gets just the matches that it would get alone. For two teams of
  up to six with a team limit, one call's searches in a circle also share two or three seconds' worth of
  work, or more with a higher `search_limit`. After that, any hard one gives up, and a match is made
  with the parties found so far, who may not have the longest waits. A repair that has found none falls
  through. The work is counted in steps, and not by the clock.
- **The gap.** A party's rating is its players' mean, rounded down. No two parties in a match are
  further apart than the gap, which grows with the longest wait in that match.
- **The team limit.** A player's strength is their rating plus `premade_bonus` for each party mate, and
  a team's is its players' exact mean. With a `team_limit`, parties are invited only if they can be
  seated with the strongest team no further than that above the weakest. It's settled when the match is
  formed or repaired.
- **Roles.** Players get a role that they prefer. If you set `off_role_after_ms`, a party that has
  waited that long may be given others.
- **Teams.** With up to twelve seats in all, a launch has the fewest players off role, and then the
  smallest gap between its strongest team and its weakest, of all the seatings within the team limit.
  Larger modes only trade parties between two teams at a time. They can miss the best seating, even by
  hundreds of points, but keep to the limit.
- **Declines.** Replacements are invited at once, and the others' answers stand. If the queue has
  none, the others are requeued. The decliner's party mates are dismissed with them, and get their
  waiting time back by joining again within `rejoin_window_ms`.

## Limits and times

The assembler is for thin queues and modes of up to 6v6. With no team limit, the search for two teams
of up to six is exhaustive at the default `search_limit`. A larger mode can reach that limit and miss a
match, which `abandoned_searches()` counts. In 11v11 with eleven roles and large parties, that happened
in up to 5 of 100 queues that held just one match. Later ticks will miss it too, until the queue or the
standards change. A higher `search_limit` misses fewer, and makes a tick slower.

The time to answer runs from the time that's passed to the call, so a slow call eats into it. One that
takes longer than `ready_timeout_ms` gets its own invitees dismissed.

For two teams of up to six, with up to 500 parties and the default `search_limit`, every call takes under
5 s, as far as [a hunt for awkward queues](hosts/cpp/hunt.cpp) can tell. These are a release build's
times, and the slowest are ticks that also had dozens of matches to repair.

| Two teams of five or six, with 500 parties | A typical tick | The slowest found |
|-|-|-|
| With no team limit | 15 ms | 0.9 s |
| With a team limit | 30 ms | 3.8 s, or 4.6 s on a busy machine |

With 50 parties, a typical tick takes under 1 ms. If too few parties will play a role for each team to
have its share, a tick sees that without searching, in any mode.

No time is promised for longer queues or larger modes. With 2,000 parties, a 5v5 tick typically takes
0.2 s, but 3.5 s if a missing role arrives in a rush. A tick for 25 squads of four takes about 0.1 s with
500 parties, and one for 255 squads takes 8 s with 800.

With 1,100 KiB of stack, a tick for 255 teams of ten with 1,275 duos throws, and one for teams of eight
doesn't.

The last `accept` of a match settles its seats, which takes longest when players are off role.

| Mode | The last acceptance, with players off role |
|-|-|
| Up to twelve seats | under 20 ms |
| 50v50 | 0.6 s |
| 100v100 | 6 s |

### With a team limit

For two teams of up to six and at most 16 parties, no search gives up at the default `search_limit`,
and a call takes under half a second. Such a search may try 3,000 times `search_limit` partial lineups.
Any other gives up after `search_limit` of them, and is counted. In both, a lineup that only changes the
last team counts as a quarter. A search also gives up if it has to place over 1,024 parties in one match.

An ordinary 5v5 tick with 60 parties takes under 50 ms. These figures are for random queues, except in
the first row.

| Mode | Parties waiting | A typical tick | The slowest measured | Ticks that gave up a search |
|-|-|-|-|-|
| 6v6, ratings chosen to be hard | 16 | 30 ms | 0.15 s | none |
| 5v5 | 60 | 3 ms | 50 ms, with no solos | 1 of 54,000 |
| 5v5 | 500 | | 20 ms | none of 10 |
| 4 squads of four | 16 | under 1 ms | 8 ms | 5 of 200 |
| 12v12 | 200 | | 20 ms | none of 10 |
| 25 squads of four | 500 | 45 ms | 0.4 s | 5 of 10 |
| 255 squads of four | 800 | | 2 minutes | 1 of 1 |

The more teams there are, and the tighter the limit, the more often a search gives up. With 25 squads
and only 70 parties, 2 of 20 queues got a match under the limit above, where all did without one.

## What's proved

The numbers are those of the rules in [NOTES.md](NOTES.md). These are proved, for every call that
returns:
- **One match at a time (2).** No player is in two queued parties, and a party holds at most one
  invitation. A lobby that carries out the instructions in order knows whether each party is out,
  waiting or invited, and to which match, just as `status` reports it. An invite goes only to a
  waiting party, names all of its players, and has an id that was never used before. A requeue or a
  dismissal names the match that the party was in, and a requeue gives its true waiting time.
- **Waiting times (4).** No call changes the members or the waiting time of a party that stays in the
  queue. A party that's waiting, has accepted or still has time to answer is never dropped by a tick,
  or by another party's decline, departure or new build. A party that leaves or launches keeps no
  waiting time.
- **New builds (3 and 9).** A report is taken exactly when the party is queued, and no other call
  changes a queued party's build. The party stays queued on that build, with its players, its waiting
  time and its place in the order of joining. A change ends any invite that it held, and starts no new
  match. Reporting the same build changes nothing.
- **Party mates (4).** When a player declines, their party mates' wait is kept and theirs isn't. When a
  party times out, it's kept for just those who had accepted. It lasts until they join or
  `rejoin_window_ms` is up. A party that joins gets the longest wait that any member has kept, or
  else starts now, and never starts in the future.
- **Consent (5).** Only `accept` can launch, or record an acceptance, and it records just that
  player's. None carries over to a new invite. A reply is taken exactly when its invite is open and
  is the player's own. The last acceptance, and no earlier one, launches just the parties of that
  match, and takes them out of the queue.
- **The gap (6).** When a match is formed or repaired, no two of its parties' mean ratings are further
  apart than its longest wait then allows. The allowed gap stays between its first and its largest
  value, and never narrows as a wait grows.
- **Preferred roles.** Every launched player has a role that they prefer, unless their party has
  waited `off_role_after_ms`.
- **Abandoned searches (7).** `abandoned_searches()` goes up in a tick, decline, departure or report of
  a build exactly when one of its searches says that it gave up, not counting the quick trials that only
  look for a shortcut. That a search always says so is only tested.
- **Refusals.** A refused call changes nothing. A party that passes the checks on its size, players
  and roles may join, unless it or one of its players is queued. Those checks are only tested.

These are checked as the library runs, with a proof that the check can't be skipped:
- **Whole parties, roles and builds (1 and 3).** In every launch, each party is whole and on one
  team, each team has exactly the required roles, and each party last reported the launch's build. The
  check of parties and roles is itself only tested.
- **The team limit (8).** No launch has two teams further apart than its longest wait allows. This
  check is proved to be right.
- **Invites.** Every invite goes to a party that has no other, and every match from the search for
  even teams keeps to the gap. The proofs of rules 2 and 6 rely on these two checks.

If a check failed, the call would throw, and that queue would be lost. Nothing proves that a call won't
throw, or how long it takes.

A library that never formed a match would satisfy those proofs. These are only tested:
- That a possible match or replacement is found and has the longest waits (7), that a match is only
  called off when it has lost a party, the balance of the teams, that a tick ends overdue invites, whom
  a dismissal blames and why, and which refusal a call gets. Random sessions compare these with brute
  force, in modes of up to twelve seats, with late and stray replies and a clock that steps back.
- In the same way, that a launch of up to twelve seats has its best seating (10).
- In the same way, that the parties who are invited can be seated within the team limit, and that a
  launch may use all of that limit.
- In the same way, that the team limit (8) and who may go off role are fixed when a match is formed or
  repaired. The proofs would also let time spent in the ready check count toward them.
- In the same way, that a party is only invited on the build that it last reported, and that equal
  waits are served in the order of joining (9).
- That a circle gets the matches and the replacements that it would get alone (7). Random crowds are
  compared alone and together, at limits so low that searches give up.
- That a call for two teams of up to six takes under 5 s (11), on queues that were made by hand or found
  by the hunt. A harder queue may exist.
- In larger modes, just that full squads are matched and that `search_limit` soon ends a search, along
  with examples and the load test.
- That the default `search_limit` is enough for two teams of six. Their open seats have at most 2,080
  states, and with a team limit 16 parties have at most 3^15 partial lineups. Both counts were made by
  hand. [load.cpp](hosts/cpp/load.cpp) holds the default to them, and samples the two promised times.
- The C++ wrapper, and its defaults.

## Where things are

[assembler.stet](assembler.stet) has the calls. In core/, `queue`, `ready_checks` and `kept_waits` hold
the state, `selection`, `circles`, `packing`, `footprints` and `seating` find a match, `draft`, `squad`
and `roster` find one within a team limit, and `balance`, `regroup` and `lineup` settle its teams.
`fillings`, `windows` and `forecast` spare two small teams most of the searching. guarantees/ defines the
terms that the calls' claims use, and tests/ tries the library as a lobby would.
