// What the timing programs share.
#pragma once

#undef NDEBUG
#include <algorithm>
#include <cassert>
#include <ctime>

#include "playtest.hpp"

namespace playtest {

// A queue that remembers its slowest tick and its slowest reply. It goes by processor time, which
// a busy machine doesn't add to.
class TimedQueue {
 public:
  explicit TimedQueue(const Rules& rules) : queue_(rules) {}

  [[nodiscard]] std::optional<Refusal> join(const Party& party, Millis now) {
    return queue_.join(party, now);
  }

  std::vector<Instruction> tick(Millis now) {
    return timed(worst_tick_ms_, [&] { return queue_.tick(now); });
  }

  // Has all of the party's players accept, and returns the launch if theirs was the last answer.
  std::optional<Launch> accept(const Invite& invite, Millis now) {
    std::optional<Launch> launch;
    for (PlayerId player : invite.players) {
      auto outcome = timed(worst_reply_ms_, [&] { return queue_.accept(invite.id, player, now); });
      assert(!outcome.refusal && !launch && outcome.instructions.size() <= 1);
      if (!outcome.instructions.empty()) launch = std::get<Launch>(outcome.instructions[0]);
    }
    return launch;
  }

  std::uint64_t abandoned_searches() const { return queue_.abandoned_searches(); }
  double worst_tick_ms() const { return worst_tick_ms_; }
  double worst_reply_ms() const { return worst_reply_ms_; }

 private:
  template <typename Call>
  static auto timed(double& worst_ms, Call call) -> decltype(call()) {
    auto start = std::clock();
    auto result = call();
    worst_ms = std::max(worst_ms, 1000.0 * (std::clock() - start) / CLOCKS_PER_SEC);
    return result;
  }

  Assembler queue_;
  double worst_tick_ms_ = 0, worst_reply_ms_ = 0;
};

// Throws unless each instruction is an invite.
inline std::vector<Invite> as_invites(const std::vector<Instruction>& instructions) {
  std::vector<Invite> invites;
  for (const auto& instruction : instructions) invites.push_back(std::get<Invite>(instruction));
  return invites;
}

}  // namespace playtest
