// A small lobby with a scripted evening of 3v3. It keeps the clock and stands in for the players'
// connections, and leaves every decision to the library.

#include <iostream>
#include <map>
#include <string>

#include "playtest.hpp"

using namespace playtest;

namespace {

constexpr Millis second = 1000;
constexpr std::uint64_t tank = 1 << 0, healer = 1 << 1, damage = 1 << 2;
const char* const role_names[] = {"tank", "healer", "damage"};

enum class Habit { accepts, declines, is_away };

struct Tester {
  std::string name;
  PartyId party;
  Millis arrives;
  Build build;
  std::int32_t rating;
  std::uint64_t roles;
  Habit habit = Habit::accepts;
};

// A player's id is their position here.
const std::vector<Tester> testers = {
    {"Minjun", 1, 0 * second, 4102, 1500, tank},
    {"Seoyeon", 1, 0 * second, 4102, 1460, healer},
    {"Jiho", 2, 1 * second, 4097, 1500, healer},
    {"Haeun", 3, 2 * second, 4102, 1650, damage},
    {"Doyun", 4, 3 * second, 4102, 1550, tank | healer},
    {"Yuna", 5, 4 * second, 4102, 1490, damage},
    {"Siwoo", 6, 5 * second, 4102, 1520, healer, Habit::declines},
    {"Jiwoo", 7, 9 * second, 4102, 1530, tank, Habit::is_away},
    {"Eunwoo", 8, 45 * second, 4102, 1580, healer},
};

class Lobby {
 public:
  explicit Lobby(const Rules& rules) : queue_(rules) {}

  void run_until(Millis end) {
    for (; now_ <= end; now_ += second) {
      admit_arrivals();
      deliver_replies();
      carry_out(queue_.tick(now_));
    }
  }

 private:
  struct Reply {
    InviteId invite;
    PlayerId player;
  };

  void admit_arrivals() {
    std::map<PartyId, Party> parties;
    for (PlayerId id = 0; id < testers.size(); id++) {
      const Tester& tester = testers[id];
      if (tester.arrives != now_) continue;
      parties.try_emplace(tester.party, Party{tester.party, tester.build, {}});
      parties.at(tester.party).players.push_back({id, tester.rating, tester.roles});
    }

    for (const auto& [id, party] : parties) {
      const char* verdict = queue_.join(party, now_) ? "refuse " : "queue ";
      log() << verdict << name_of(id) << " on build " << party.build << '\n';
    }
  }

  void deliver_replies() {
    while (!replies_.empty() && replies_.begin()->first <= now_) {
      auto [invite, player] = replies_.begin()->second;
      replies_.erase(replies_.begin());

      // A reply to an invite that has closed is refused, and then there's nothing to carry out.
      Outcome outcome = testers[player].habit == Habit::accepts
                            ? queue_.accept(invite, player, now_)
                            : queue_.decline(invite, player, now_);
      carry_out(outcome.instructions);
    }
  }

  void carry_out(const std::vector<Instruction>& instructions) {
    for (const auto& instruction : instructions) {
      std::visit([this](const auto& each) { handle(each); }, instruction);
    }
  }

  void handle(const Invite& invite) {
    log() << "invite " << name_of(invite.party) << " to match " << invite.match << '\n';
    for (PlayerId player : invite.players) {
      if (testers[player].habit == Habit::is_away) continue;
      replies_.insert({now_ + 2 * second, {invite.id, player}});
    }
  }

  void handle(const Launch& launch) {
    log() << "launch match " << launch.match << " on build " << launch.build << '\n';
    for (const Seat& seat : launch.seats) {
      const Tester& tester = testers[seat.player];
      std::cout << "  team " << seat.team << ' ' << role_names[seat.role] << ": " << tester.name
                << " (" << tester.rating << ")\n";
    }
  }

  void handle(const Requeue& requeue) {
    log() << "requeue " << name_of(requeue.party) << ", waiting since "
          << requeue.waiting_since / second << "s\n";
  }

  void handle(const Dismiss& dismiss) {
    const char* reason = dismiss.reason == DismissReason::declined ? "declined" : "didn't answer";
    log() << "dismiss " << name_of(dismiss.party) << ", who " << reason << '\n';
  }

  static std::string name_of(PartyId party) {
    std::string names;
    for (const Tester& tester : testers) {
      if (tester.party == party) names += (names.empty() ? "" : "+") + tester.name;
    }
    return names;
  }

  std::ostream& log() const { return std::cout << now_ / second << "s: "; }

  Assembler queue_;
  Millis now_ = 0;
  std::multimap<Millis, Reply> replies_;
};

}  // namespace

int main() {
  Rules rules;
  rules.seats_per_role = {1, 1, 1};
  Lobby(rules).run_until(60 * second);
}
