# Playtest Match Assembler

This is a matchmaking library for a C++ lobby that has few players online, so that perfect matches
rarely exist. It builds teams around the longest wait, widens the allowed skill gap over time, and finds
replacements when somebody declines. The lobby keeps the connections, the servers and the clock. It
reports what its players do, and carries out the instructions that each call returns.

## Running it

The library is written in Stet. These commands build it, and run [a small lobby](hosts/cpp/lobby.cpp)
that plays out [one evening](hosts/cpp/lobby.expected). For a build to ship, write `release` in place of
`build`.

    stet build --lib c assembler.stet -o dist/c
    make -C hosts/cpp
    dist/lobby

Here is a whole program of your own. It queues two duos, has them accept their invites, and prints the
seats of the match that launches.

```cpp
#include <iostream>

#include "playtest.hpp"

int main() {
  playtest::Rules rules;
  rules.seats_per_role = {1, 1};  // Each of two teams needs one tank and one healer.
  constexpr std::uint64_t tank = 1 << 0, healer = 1 << 1, build = 4102;
  playtest::Assembler queue(rules);

  // A player is an id, a rating and the roles that they prefer, where 0 means any.
  if (queue.join({1, build, {{10, 1500, tank}, {11, 1450, healer}}}, 0)) return 1;
  if (queue.join({2, build, {{20, 1520, tank | healer}, {21, 1480, 0}}}, 0)) return 1;

  for (const auto& instruction : queue.tick(1000)) {
    const auto& invite = std::get<playtest::Invite>(instruction);
    for (auto player : invite.players) {
      for (const auto& next : queue.accept(invite.id, player, 2000).instructions) {
        for (const auto& seat : std::get<playtest::Launch>(next).seats) {
          std::cout << seat.player << ": team " << seat.team << ", role " << seat.role << '\n';
        }
      }
    }
  }
}
```

Save it as example.cpp, and then build and run it.

    c++ -std=c++17 -Ihosts/cpp -Idist/c example.cpp dist/*.o dist/c/libassembler.a -pthread -o dist/example
    dist/example

It prints each player's team and role.

```text
10: team 0, role 0
11: team 0, role 1
20: team 1, role 0
21: team 1, role 1
```

## Calling it from a lobby

[playtest.hpp](hosts/cpp/playtest.hpp) has the whole interface and its defaults. Times are
milliseconds on the lobby's own clock. Use a steady one: if it steps back an hour, an unanswered invite
holds its match for that much longer.

An Assembler is the queue of one game mode, for one thread at a time. It doesn't know of other
Assemblers, so a lobby with several has to keep each player in one. Leave each call a little over
1 MiB of stack.

| Call | When |
|-|-|
| `join` | A party queues. A solo player is a party of one. |
| `tick` | Call it regularly, such as once a second. It ends overdue invites and forms matches. |
| `accept`, `decline` | A player answers an invite. If they disconnect during one, call `decline`. |
| `leave` | A whole party cancels, and gives up its waiting time. |
| `report_build` | A queued party has moved to another build. Call it at once, even in a ready check. |

| Instruction | What the lobby does |
|-|-|
| `Invite` | It shows the party a ready check. Teams and roles aren't final yet. |
| `Launch` | It starts a server with these seats. The parties have left the queue. |
| `Requeue` | It closes the party's ready check. The party is already waiting again, from its original time. |
| `Dismiss` | It tells a party that declined or timed out that it's out of the queue. |

Carry out instructions in order. A call that's refused says why, and changes nothing. Expect
`invite_closed` for a reply that comes too late.

### Patching during an evening

When a party's players have all moved to another build, call `report_build(party, build, now)` in
place of leaving and joining again. The party keeps its waiting time and its place in line, and the next
tick looks for a match on the new build. Reporting the build that it's already on does nothing,
even in a ready check.

Carry out this call's instructions too. A party that changes build in a ready check gets a `Requeue`,
and its match goes on without it if the queue has a replacement on the old build.

### Keeping teams even

You can count players who queue together as stronger, and limit how far apart teams may be. Both are
off by default.

```cpp
rules.premade_bonus = 30;                             // Each player of a trio counts for 60 more.
rules.team_limit = playtest::TeamLimit{50, 25, 200};  // The first value, the step and the largest.
```

Teams then start at most 50 points apart. That grows by 25 for each `gap_interval_ms` of the longest
wait in the match, up to 200. Parties that can't get that close are never matched.

## How it decides

- **Who plays.** Of all the matches that the rules allow, it takes the one with the longest wait, then
  the next longest, and so on. Equal waits go by the order of joining. A party that can't be matched
  holds nobody up, unless [a search gives up](#how-long-it-takes-and-when-it-gives-up).
- **The gap.** A party's rating is its players' mean, rounded down. No two parties in a match are
  further apart than the gap, which grows with the longest wait in that match.
- **The team limit.** A player's strength is their rating plus `premade_bonus` for each party mate, and
  a team's is its players' exact mean. With a `team_limit`, parties are invited only if they can be
  seated with the strongest team no further than that above the weakest. It's settled when the match is
  formed or repaired.
- **Roles.** Players get a role that they prefer. If you set `off_role_after_ms`, a party that has
  waited that long may be given others.
- **Teams.** With up to twelve seats in all, a launch has the fewest players off role, and then the
  smallest gap between its strongest team and its weakest, of all the seatings within the team limit.
  Larger modes only trade parties between two teams at a time. They can miss the best seating, even by
  hundreds of points, but keep to the limit.
- **Declines.** Replacements are invited at once, and the others' answers stand. If the queue has
  none, the others are requeued. The decliner's party mates are dismissed with them, and get their
  waiting time back by joining again within `rejoin_window_ms`. That uses it up, and their whole new
  party gets the longest wait that any member had kept.

## How long it takes, and when it gives up

The assembler is for thin queues and modes of up to 6v6, and an ordinary lobby can leave its limits
alone. With 50 parties, a typical tick takes under 1 ms. With a team limit, an ordinary 5v5 tick for 60
parties takes under 50 ms. While `abandoned_searches()` is 0, no match has been missed.

For two teams of up to six, with up to 500 parties and the default `search_limit`, every call takes under
5 s, as far as [a hunt for awkward queues](hosts/cpp/hunt.cpp) can tell. No time is promised for longer
queues or larger modes. A slow call eats into the time to answer, which runs from the time that you pass
in, so one that takes longer than `ready_timeout_ms` gets its own invitees dismissed.

The rest of this section is for long queues, large modes and tight team limits.

### Searches that give up

A search builds a match a party at a time, and each half-built match that it tries is a *partial lineup*.
It gives up after `search_limit` of those, which is 5,000 by default, and `abandoned_searches()` counts
it. Later ticks will miss the same match, until the queue or the standards change. A higher
`search_limit` misses fewer, and makes a tick slower.

A *circle* is the waiting parties of one build whose ratings link up in steps of at most `max_gap`. No
match has parties from two circles, and a circle always gets just the matches that it would get alone.
But its own searches share their limits, so a hard one can cost others in the circle a match.

- Each search that gives up halves `search_limit` in its circle, for the rest of that repair or of that
  tick's new matches.
- For two teams of up to six with a team limit, one call's searches in a circle also share an allowance
  of work. That's two or three seconds' worth, or more with a higher `search_limit`, and it's counted in
  steps and not by the clock. Once it's spent, any hard search gives up, and the match is made with the
  parties found so far, who may not have the longest waits. A repair that has found none falls through.

How likely a search is to give up depends on the mode.

- **With no team limit,** a search for two teams of up to six never gives up at the default
  `search_limit`. In 11v11 with eleven roles and large parties, up to 5 of 100 queues that held just one
  match missed it.
- **With a team limit,** the same promise holds for two teams of up to six and at most 16 parties, since
  such a search may try 3,000 times `search_limit` partial lineups. A call then takes under half a
  second. The more teams there are, and the tighter the limit, the more often other searches give up.
  With 25 squads and only 70 parties, 2 of 20 queues got a match under the limit shown above, where all
  did without one. Under a team limit, a lineup that only changes the last team counts as a quarter, and
  a search also gives up if it has to place over 1,024 parties in one match.
- **In any mode,** if too few parties will play a role for each team to have its share, a tick sees that
  without searching.

### Measured times

These are a release build's ticks. The queues are random, except where they're called hard. The hard ones
of 500 parties also had dozens of matches to repair. A blank means that there's no figure.

| Mode | Team limit | Parties | A typical tick | The slowest found | Ticks that gave up a search |
|-|-|-|-|-|-|
| 5v5 or 6v6 | no | 500 | 15 ms | 0.9 s, for a hard queue | none |
| 5v5 or 6v6 | yes | 500 | 30 ms | 3.8 s, for a hard queue, or 4.6 s on a busy machine | |
| 5v5 | no | 2,000 | 0.2 s | 3.5 s, when a missing role arrives in a rush | none |
| 5v5 | yes | 60 | 3 ms | 50 ms, with no solos | 1 of 54,000 |
| 6v6, hard ratings | yes | 16 | 30 ms | 0.15 s | none |
| 12v12 | yes | 200 | | 20 ms | none of 10 |
| 4 squads of four | yes | 16 | under 1 ms | 8 ms | 5 of 200 |
| 25 squads of four | no | 500 | 0.1 s | | |
| 25 squads of four | yes | 500 | 45 ms | 0.4 s | 5 of 10 |
| 255 squads of four | no | 800 | | 8 s | |
| 255 squads of four | yes | 800 | | 2 minutes | 1 of 1 |

The last `accept` of a match settles its seats, which is slowest when players are off role. It then takes
under 20 ms with up to twelve seats, 0.6 s for 50v50, and 6 s for 100v100.

A huge match can run out of stack. With 1,100 KiB of stack, a tick for 255 teams of ten with 1,275 duos
throws, and one for teams of eight doesn't.

## What's proved, and what's only tested

The numbers are those of the rules in [NOTES.md](NOTES.md). These are proved, for every call that
returns:
- **One match at a time (2).** No player is in two queued parties, and a party holds at most one
  invitation. A lobby that carries out the instructions in order knows whether each party is out,
  waiting or invited, and to which match, just as `status` reports it. An invite goes only to a
  waiting party, names all of its players, and has an id that was never used before. A requeue or a
  dismissal names the match that the party was in, and a requeue gives its true waiting time.
- **Waiting times (4).** No call changes the members or the waiting time of a party that stays in the
  queue. A party that's waiting, has accepted or still has time to answer is never dropped by a tick,
  or by another party's decline, departure or new build. A party that leaves or launches keeps no
  waiting time.
- **New builds (3 and 9).** A report is taken exactly when the party is queued, and no other call
  changes a queued party's build. The party stays queued on that build, with its players, its waiting
  time and its place in the order of joining. A change ends any invite that it held, and starts no new
  match. Reporting the same build changes nothing.
- **Party mates (4).** When a player declines, their party mates' wait is kept and theirs isn't. When a
  party times out, it's kept for just those who had accepted. It lasts until they join or
  `rejoin_window_ms` is up. A party that joins gets the longest wait that any member has kept, or
  else starts now, and never starts in the future.
- **Consent (5).** Only `accept` can launch, or record an acceptance, and it records just that
  player's. None carries over to a new invite. A reply is taken exactly when its invite is open and
  is the player's own. The last acceptance, and no earlier one, launches just the parties of that
  match, and takes them out of the queue.
- **The gap (6).** When a match is formed or repaired, no two of its parties' mean ratings are further
  apart than its longest wait then allows. The allowed gap stays between its first and its largest
  value, and never narrows as a wait grows.
- **Preferred roles.** Every launched player has a role that they prefer, unless their party has
  waited `off_role_after_ms`.
- **Abandoned searches (7).** `abandoned_searches()` goes up in a tick, decline, departure or report of
  a build exactly when one of its searches says that it gave up, not counting the quick trials that only
  look for a shortcut. That a search always says so is only tested.
- **Refusals.** A refused call changes nothing. A party that passes the checks on its size, players
  and roles may join, unless it or one of its players is queued. Those checks are only tested.

These are checked as the library runs, with a proof that the check can't be skipped:
- **Whole parties, roles and builds (1 and 3).** In every launch, each party is whole and on one
  team, each team has exactly the required roles, and each party last reported the launch's build. The
  check of parties and roles is itself only tested.
- **The team limit (8).** No launch has two teams further apart than its longest wait allows. This
  check is proved to be right.
- **Invites.** Every invite goes to a party that has no other, and every match from the search for
  even teams keeps to the gap. The proofs of rules 2 and 6 rely on these two checks.

If a check failed, the call would throw, and that queue would be lost. Nothing proves that a call won't
throw, or how long it takes.

A library that never formed a match would satisfy those proofs. These are only tested:
- That a possible match or replacement is found and has the longest waits (7), that a match is only
  called off when it has lost a party, the balance of the teams, that a tick ends overdue invites, whom
  a dismissal blames and why, and which refusal a call gets. Random sessions compare these with brute
  force, in modes of up to twelve seats, with late and stray replies and a clock that steps back.
- In the same way, that a launch of up to twelve seats has its best seating (10).
- In the same way, that the parties who are invited can be seated within the team limit, and that a
  launch may use all of that limit.
- In the same way, that the team limit (8) and who may go off role are fixed when a match is formed or
  repaired. The proofs would also let time spent in the ready check count toward them.
- In the same way, that a party is only invited on the build that it last reported, and that equal
  waits are served in the order of joining (9).
- That a circle gets the matches and the replacements that it would get alone (7). Random crowds are
  compared alone and together, at limits so low that searches give up. Examples test how a circle's
  limit is halved, and that it keeps the match in hand once its allowance is spent.
- That a call for two teams of up to six takes under 5 s (11), on queues that were made by hand or found
  by the hunt. A harder queue may exist.
- In larger modes, just that full squads are matched and that `search_limit` soon ends a search, along
  with examples and the load test.
- That the default `search_limit` is enough for two teams of six. Their open seats have at most 2,080
  states, and with a team limit 16 parties have at most 3^15 partial lineups. Both counts were made by
  hand. [load.cpp](hosts/cpp/load.cpp) holds the default to them, and samples the two promised times.
- That the C++ wrapper passes each call and answer on intact, and has the right defaults.

## Working on it

`stet prove` checks the proofs, and `stet test --scripts` runs the tests, including the C++ programs and
the example above. `slow/hunt.sh` times the slowest queues that are known, and hunts for slower ones.

- [assembler.stet](assembler.stet) has the calls, and guarantees/ defines the terms that their claims use.
- In core/, `queue`, `ready_checks` and `kept_waits` hold the state.
- `selection` chooses who plays, and returns a `pick` for each party. The `ledger` keeps the limits that
  each of the `circles` has left.
- Two searches fill a `mode` with parties, each seen as a `candidate`. `packing` goes by roles alone, with
  `footprints` and `seating`. `draft` also keeps to a team limit, with `squad` and `roster`. For two small
  teams, `fillings`, `windows` and `forecast` spare them most of the searching.
- `balance`, `regroup` and `lineup` settle a match's teams and seats when it launches.
- Each module's tests are beside it, and tests/ tries the library as a lobby would.
- hosts/cpp/ has the C++ wrapper and its tests. Its `load` times large queues, and `awkward` and `hunt`
  time hard ones. The wrapper needs C++17, and `hunt` needs C++20.
