import ./samples { healer, party_of, rules_for, tank }

fn sample_picks() -> List<Pick> {
  [
    Pick { party: party_of(1, 1000, [healer, 0]), team: 0, is_flexible: false, waited: 0 },
    Pick { party: party_of(2, 1000, [tank]), team: 1, is_flexible: true, waited: 0 },
    Pick { party: party_of(3, 1000, [tank]), team: 1, is_flexible: false, waited: 0 },
  ]
}

test "the seats are listed by team and role" {
  launch = line_up(rules_for(2, [1, 1]), MatchId(1), sample_picks())
  expect launch.seats.map(seat => (seat.team, Int(seat.role), Int(u64(seat.player))))
    == [(0, 0, 101), (0, 1, 100), (1, 0, 300), (1, 1, 200)]
}

type Flaw = wrong_role | split_party | other_build | stranger | empty_seat | extra_team | twice

test "the last check catches each kind of bad lineup" {
  rules = rules_for(2, [1, 1])
  var picks = sample_picks(), launch = line_up(rules, MatchId(1), picks)
  match each(Flaw.all) {
    :wrong_role => launch.seats[0].role = 1
    :split_party => (launch.seats[0].team, launch.seats[2].team) = (1, 0)
    :other_build => picks[2].party.build = Build(2)
    :stranger => picks.truncate(2)
    :empty_seat => launch.seats.truncate(3)
    :extra_team => launch.seats[3].team = 2
    :twice => launch.seats[1].player = launch.seats[0].player
  }

  expect not is_sound(launch, rules, picks)
}

test "the check of the team limit counts the bonus, and is exact" {
  rules = Rules { ..rules_for(2, [1, 1]), premade_bonus: 30 }
  launch = line_up(rules, MatchId(1), sample_picks())
  parties = sample_picks().map(pick => pick.party)
  expect launch.is_within(60, rules, parties)
  expect not launch.is_within(59, rules, parties)
}
