#pragma once

#include <algorithm>
#include <ctime>

// Remembers the slowest call that it has timed. It goes by processor time, which a busy machine
// doesn't add to.
struct Stopwatch {
  double worst_ms = 0;

  template <typename Call>
  auto time(Call call) {
    auto start = std::clock();
    auto result = call();
    worst_ms = std::max(worst_ms, 1000.0 * (std::clock() - start) / CLOCKS_PER_SEC);
    return result;
  }
};
