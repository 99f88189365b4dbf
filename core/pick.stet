// The parties that were chosen for a match, from its invites to its launch.

import ./party { Party }
import ./rules { Millis, Rules }

// A party that was chosen, with a team that has room for it.
pub data Pick {
  party: Party,
  team: Int,
  // Whether it has waited long enough for its players to be given any role.
  is_flexible: Bool,
  // How long it had waited when it was chosen.
  waited: Millis,
}

// Returns how far one team's total strength may exceed another's in this match, if there's a limit.
pub fn settled_lead(rules: Rules, picks: [Pick]) -> Int? {
  claim if rules.team_limit is some(limit) {
    result is some(lead) and any pick in picks { lead == rules.earned_lead(limit, pick.waited) }
  }

  longest = picks.max_by(pick => pick.waited) else panic("a match isn't empty")
  rules.allowed_lead(longest.waited)
}
