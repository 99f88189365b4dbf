# Playtest Match Assembler

A matchmaking library for a C++ lobby with few players online. It builds teams around the longest
wait, widens the allowed skill gap over time, and finds replacements when somebody declines. The
lobby keeps the connections, the servers and the clock, and carries out the instructions that each
call returns.

## Building it

    stet build --lib c assembler.stet -o dist/c
    make -C hosts/cpp
    dist/lobby

That runs [a small lobby](hosts/cpp/lobby.cpp), which prints [this](hosts/cpp/lobby.expected).
`dist/tests` runs the C++ tests, and `dist/load` times large queues. For a build to ship, write
`release` in place of `build`.

## Using it

```cpp
#include <iostream>

#include "playtest.hpp"

int main() {
  playtest::Rules rules;
  rules.seats_per_role = {1, 1};  // Each of two teams needs one tank and one healer.
  constexpr std::uint64_t tank = 1 << 0, healer = 1 << 1, build = 4102;
  playtest::Assembler queue(rules);

  // A player is an id, a rating and the roles that they prefer, where 0 means any.
  if (queue.join({1, build, {{10, 1500, tank}, {11, 1450, healer}}}, 0)) return 1;
  if (queue.join({2, build, {{20, 1520, tank | healer}, {21, 1480, 0}}}, 0)) return 1;

  for (const auto& instruction : queue.tick(1000)) {
    const auto& invite = std::get<playtest::Invite>(instruction);
    for (auto player : invite.players) {
      for (const auto& next : queue.accept(invite.id, player, 2000).instructions) {
        for (const auto& seat : std::get<playtest::Launch>(next).seats) {
          std::cout << seat.player << ": team " << seat.team << ", role " << seat.role << '\n';
        }
      }
    }
  }
}
```

    c++ -std=c++17 -Ihosts/cpp -Idist/c example.cpp dist/*.o dist/c/libassembler.a -pthread -o dist/example

[playtest.hpp](hosts/cpp/playtest.hpp) has the whole interface, and the defaults. Times are
milliseconds on the lobby's own clock. An Assembler is the queue of one game mode, for one thread at
a time. It doesn't know of other Assemblers, so a lobby with several has to keep each player in one.
Leave each call a little over 1 MiB of stack.

| Call | When |
|-|-|
| `join` | A party queues. A solo player is a party of one. |
| `tick` | Regularly, such as once a second. It ends overdue invites and forms matches. |
| `accept`, `decline` | A player answers an invite. If they disconnect during one, call `decline`. |
| `leave` | A whole party cancels, and gives up its waiting time. |

| Instruction | What the lobby does |
|-|-|
| `Invite` | Shows the party a ready check. Teams and roles aren't final yet. |
| `Launch` | Starts a server with these seats. The parties have left the queue. |
| `Requeue` | Closes the party's ready check. It's already waiting again, from its original time. |
| `Dismiss` | Tells a party that declined or timed out that it's out of the queue. |

Carry out instructions in order. A call that's refused says why, and changes nothing. Expect
`invite_closed` for a reply that comes too late.

## How it decides

- **Who plays.** Of all the matches that the rules allow, it takes the one with the longest wait, then
  the next longest, and so on. A party that can't be matched holds nobody up.
- **The gap.** A party's rating is its players' mean, rounded down. No two parties in a match are
  further apart than the gap, which grows with the longest wait in that match.
- **Roles.** Players get a role that they prefer. If you set `off_role_after_ms`, a party that has
  waited that long may be given others.
- **Teams.** At the launch, parties are traded to put the fewest players off role, and then to even
  the ratings. For two teams of up to six, that's the best possible split.
- **Declines.** Replacements are invited at once, and the others' answers stand. If the queue has
  none, the others are requeued. The decliner's party mates are dismissed with them, and get their
  waiting time back by joining again within `rejoin_window_ms`.

For two teams of up to six, the search is exhaustive at the default `search_limit`. A much larger
mode can reach that limit and miss a match, which `abandoned_searches()` counts.

A 5v5 tick takes about 2 ms with 50 parties waiting, and up to 0.3 s with 2,000. A tick for 25 squads
of four takes up to 0.1 s with 500 parties, and one for 255 squads takes 8 s with 800.

## What's proved

Proved, for every call that returns:
- No player is in two queued parties. A party holds at most one invitation, so nobody is in two
  pending matches.
- No call changes the members or the waiting time of a party that stays in the queue.
- A party that's waiting, has accepted or still has time to answer is never dropped by a tick, or by
  another party's decline or departure.
- A launch seats only players whose acceptance is on record, and takes their parties out of the queue.
- The allowed gap stays between its first and its largest value, and never narrows as a wait grows.
- A refused call changes nothing.

Checked on every launch, with a proof that the check can't be skipped: each team has exactly the
required roles, everyone is on one build, and each party is whole and on one team. Every invite is
checked to go to a party that has no other. If a check failed, the call would throw, and that queue
would be lost.

Only tested, mostly against brute force: that a possible match or replacement is found, that it has
the longest waits and keeps to the gap and the preferred roles, the balance of the teams, that replies
are recorded and invites time out, the waiting times kept for dismissed party mates, that invites,
requeues and dismissals say what really happened, and the C++ wrapper.

## Where things are

[assembler.stet](assembler.stet) has the calls. In core/, `queue`, `ready_checks` and `kept_waits` hold
the state, `selection`, `packing` and `seating` find a match, and `balance` and `lineup` settle its
teams. tests/ tries the library as a lobby would.
