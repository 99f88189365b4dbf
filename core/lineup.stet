// Turns the parties of a match into its final seats.

import ./balance { balance }
import ./party { Build, Party, PartyId, PlayerId }
import ./pick { Pick, settled_lead }
import ./ready_checks { MatchId }
import ./rules { Role, Rules }
import ./seating { assign_roles, role_choices }

// Teams are numbered from 0.
pub data Seat { player: PlayerId, party: PartyId, team: Int, role: Role }

// Everyone has accepted, so start a server. The seats are in order of team, and then of role.
pub data Launch { match_id: MatchId, build: Build, seats: List<Seat> }

pub fn Launch.has_required_roles(self, rules: Rules) -> Bool {
  @seats.all(seat => 0 <= seat.team < rules.team_count and seat.role < rules.seats_per_role.size)
    and every team in 0..Int(rules.team_count) {
      every role, needed in rules.seats_per_role {
        @seats.count(seat => seat.team == team and seat.role == role) == needed
      }
    }
}

// Returns whether each of the party's players has exactly one seat, and those are all on one team.
pub fn Launch.keeps_whole(self, party: Party) -> Bool {
  party.players.all(player => @seats.count(seat => seat.player == player.id) == 1)
    and @seats.all(a => {
      not party.has(a.player) or @seats.all(b => not party.has(b.player) or a.team == b.team)
    })
}

// The seat's player is in this party, and prefers its role unless the party is flexible.
pub spec fn Seat.suits(self, party: Party, is_flexible: Bool) -> Bool {
  @party == party.id and any player in party.players {
    player.id == @player and (is_flexible or player.prefers(@role))
  }
}

// No team's total strength is more than `lead` above another's.
pub spec fn Launch.keeps_lead(self, lead: Int, rules: Rules, parties: [Party]) -> Bool {
  opaque
  every a in 0..Int(rules.team_count) {
    every b in 0..Int(rules.team_count) {
      @sum_of_strengths(a, rules, parties) - @sum_of_strengths(b, rules, parties) <= lead
    }
  }
}

spec fn Launch.sum_of_strengths(self, team: Int, rules: Rules, parties: [Party]) -> Int {
  parties.sum(party => {
    is_in_team = @seats.any(seat => seat.party == party.id and seat.team == team)
    if is_in_team { party.sum_of_strengths(rules.premade_bonus) } else { 0 }
  })
}

fn Launch.is_within(self, lead: Int, rules: Rules, parties: [Party]) -> Bool {
  claim if result { @keeps_lead(lead, rules, parties) }

  totals = List.filled_by(rules.team_count, team => @total_strength(team, rules, parties))
  totals.all(a => totals.all(b => a - b <= lead))
}

fn Launch.total_strength(self, team: Int, rules: Rules, parties: [Party]) -> Int {
  claim result == @sum_of_strengths(team, rules, parties)

  parties.sum(party => {
    is_in_team = @seats.any(seat => seat.party == party.id and seat.team == team)
    if is_in_team { party.total_strength(rules.premade_bonus) } else { 0 }
  })
}

pub fn line_up(rules: Rules, match_id: MatchId, picks: [Pick]) -> Launch {
  claim result.match_id == match_id and is_sound(result, rules, picks)
  claim every seat in result.seats {
    any pick in picks { seat.suits(pick.party, pick.is_flexible) }
  }

  claim if rules.team_limit is some(limit) {
    any pick in picks {
      result.keeps_lead(rules.earned_lead(limit, pick.waited), rules, picks.map(each => each.party))
    }
  }

  var balanced = copy picks
  balance(rules, edit balanced)

  var launch = Launch { match_id, build: picks[0].party.build, seats: [] }
  for team in 0..Int(rules.team_count) {
    launch.seats.append(seat_team(rules, balanced.filter(pick => pick.team == team)))
  }

  // The search and the balancing aren't proved, so nothing leaves without this check.
  if not is_sound(launch, rules, picks) { panic("a lineup breaks the rules of a match") }
  if settled_lead(rules, picks) is some(lead) {
    parties = picks.map(pick => pick.party)
    if not launch.is_within(lead, rules, parties) { panic("a lineup breaks the team limit") }
  }

  launch
}

fn is_sound(launch: Launch, rules: Rules, picks: [Pick]) -> Bool {
  launch.has_required_roles(rules)
    and picks.all(pick => pick.party.build == launch.build and launch.keeps_whole(pick.party))
    and launch.seats.all(seat => {
      picks.any(pick => pick.party.id == seat.party and pick.party.has(seat.player))
    })
}

fn seat_team(rules: Rules, team: [Pick]) -> List<Seat> {
  claim every seat in result {
    any pick in team { seat.suits(pick.party, pick.is_flexible) }
  }

  choices = team.flat_map(pick => role_choices(pick.party.players, pick.is_flexible))
  roles = assign_roles(rules.seats_per_role, choices) else panic("a team fits its roles")

  var seats = List<Seat>()
  for at, pick in team {
    invariant seats.size
      == team[..at].flat_map(done => role_choices(done.party.players, done.is_flexible)).size

    spec start = seats.size
    for nth, player in pick.party.players {
      invariant seats.size == start + nth
      invariant every seat in seats {
        any member in team { seat.suits(member.party, member.is_flexible) }
      }

      role = roles[seats.size]
      seats.push(Seat { player: player.id, party: pick.party.id, team: pick.team, role })
    }
  }

  seats.sorted_by(seat => seat.role)
}
