// Plays random sessions. The model knows only what a lobby would, and judges each instruction.

import random
import /assembler { Assembler, Dismiss, Instruction, Refusal, Requeue }
import /core/lineup { Launch }
import /core/party { Build, Party, PartyId, Player, PlayerId }
import /core/ready_checks { Invite, MatchId }
import /core/rules { Rules, TeamLimit }
import /core/samples { rules_for }
import ./helpers { invites_in }
import ./oracle {
  Waiter, are_within_limit, best_balance, best_completion, best_seating, team_gap, have_roles,
  may_go_off_role, prefers, total_strength,
}

data Entry {
  party: Party,
  since: Int,
  invite: Invite? = none,
  invited_at: Int = 0,
  accepted: List<PlayerId> = [],
  // How long it had waited when its match was formed, or last repaired.
  waited_when_picked: Int = 0,
}

fn Entry.silent(self) -> List<PlayerId> {
  @party.players.map(player => player.id).filter(id => not @accepted.has(id))
}

type Session {
  rules: Rules,
  lobby: Assembler,
  rng: random.Rng,
  // Where ratings are close, replacements are common. Where they're far apart, the gap matters.
  rating_step: Int,
  reports_builds: Bool,
  now: Int = 60_000,
  entries: Map<PartyId, Entry> = Map(),
  // When each blameless player's wait began, and when their party was dismissed.
  kept: Map<PlayerId, (Int, Int)> = Map(),
  // Every invite so far, open or not.
  sent: List<Invite> = [],
  launches: Int = 0,
  replacements: Int = 0,
  requeues: Int = 0,
  changes_in_ready_checks: Int = 0,
}

fn Session.members(self, match_id: MatchId?) -> List<Entry> {
  @entries.values().filter(entry => entry.invite?.match_id == match_id)
}

fn Session.waiters(self, match_id: MatchId?) -> List<Waiter> {
  @members(match_id).map(entry => Waiter { party: entry.party, waited: max(@now - entry.since, 0) })
}

fn Session.is_late(self, entry: Entry) -> Bool {
  entry.invite is not none
    and not entry.silent().is_empty()
    and @now >= entry.invited_at + Int(@rules.ready_timeout_ms)
}

fn Session.join(edit self) {
  first = @rng.below(@population())
  size = if @rng.below(2) == 0 { 1 } else { 1 + @rng.below(@rules.seats_per_role.sum()) }
  var players = List<Player>()
  for nth in 0..size {
    players.push(Player {
      id: PlayerId(u64((first + nth) % @population())),
      rating: i32((@rng.below(25) - 12) * @rating_step),
      preferred_roles: u64(@rng.below(1 << @rules.seats_per_role.size)),
    })
  }

  id = PartyId(u64(if @rng.below(16) == 0 { @rng.below(@population()) } else { first }))
  party = Party { id, build: Build(u64(@rng.below(8) / 7)), players }
  reason = @reason_to_refuse(party)
  @lobby.join(party, u64(@now)) catch refusal {
    expect reason == refusal
    return
  }

  expect reason is none
  var since = @now
  for player in players {
    (began, dismissed_at) = @kept.swap_remove(player.id) else continue
    if @now < dismissed_at + Int(@rules.rejoin_window_ms) { since = min(since, began) }
  }

  @entries[party.id] = Entry { party, since }
}

fn Session.reason_to_refuse(self, party: Party) -> Refusal? {
  if not have_roles(@rules, [Waiter { party, waited: Int.max_value() }]) { return :roles_clash }

  if @entries.has(party.id) { return :party_already_queued }
  is_queued = @entries.any((_, entry) => {
    entry.party.players.any(queued => party.players.any(player => player.id == queued.id))
  })

  if is_queued { :player_already_queued } else { none }
}

fn Session.leave(edit self) {
  id = PartyId(u64(@rng.below(@population())))
  if @entries.has(id) {
    @entries.retain((other, _) => other != id)
    @follow(@lobby.leave(id, u64(@now)))
  } else {
    expect @lobby.leave(id, u64(@now)) fails :unknown_party
  }
}

// Few parties are in a ready check at any time, so this often picks one that was just invited.
fn Session.report_build(edit self) {
  var id = PartyId(u64(@rng.below(@population())))
  if @rng.below(2) == 0 and @rng.choice(copy @sent.last_items(4)) is some(recent) {
    id = recent.party
  }

  build = Build(u64(@rng.below(4) / 3))
  entry = @entries.get(id) else {
    expect @lobby.report_build(id, build, u64(@now)) fails :unknown_party
    return
  }

  instructions = @lobby.report_build(id, build, u64(@now))
  if build != entry.party.build {
    @entries[id] = Entry { party: Party { ..entry.party, build }, since: entry.since }
    if entry.invite is some(invite) {
      match_id = invite.match_id
      expect instructions.first()
        == :requeue(Requeue { match_id, party: id, waiting_since: u64(entry.since) })

      expect invites_in(instructions).all(sent => sent.match_id == match_id)
      @follow(instructions[1..])
      @changes_in_ready_checks += 1
      return
    }
  }

  expect instructions == []
}

fn Session.reply(edit self, is_accept: Bool) {
  invited = @entries.values().filter(entry => {
    entry.invite is not none and not (is_accept and entry.silent().is_empty())
  })

  entry = @rng.choice(invited) else return
  invite = entry.invite else panic("it was invited")
  player = invite.players[@rng.below(invite.players.size)]
  if @is_late(entry) {
    expect @lobby.accept(invite.id, player, u64(@now)) fails :invite_closed
    expect @lobby.decline(invite.id, player, u64(@now)) fails :invite_closed
  } else if is_accept {
    @entries[invite.party].accepted.push(player)
    @follow(@lobby.accept(invite.id, player, u64(@now)))
  } else {
    @follow(@lobby.decline(invite.id, player, u64(@now)), decliner: player)
    expect not @entries.has(invite.party)
  }
}

// Replies to a recent invite if it has been withdrawn, and otherwise has a stranger reply to it.
fn Session.reply_wrongly(edit self) {
  invite = @rng.choice(copy @sent.last_items(24)) else return
  var player = invite.players[@rng.below(invite.players.size)], reason = Refusal.invite_closed
  if @entries.get(invite.party) is some(entry) and entry.invite == invite {
    player = PlayerId(u64(@rng.below(@population())))
    if invite.players.has(player) { return }
    if not @is_late(entry) { reason = :not_invited }
  }

  expect @lobby.accept(invite.id, player, u64(@now)) fails refusal and refusal == reason
  expect @lobby.decline(invite.id, player, u64(@now)) fails refusal and refusal == reason
}

fn Session.move_clock(edit self, may_step_back: Bool) {
  if may_step_back and @rng.below(8) == 0 {
    @now = max(@now - @rng.below(12) * 2500, 0)
  } else {
    @now += @rng.below(4) * 2500
  }
}

fn Session.tick(edit self) {
  opened_after = @now - Int(@rules.rejoin_window_ms)
  @kept.retain((_, (_, dismissed_at)) => dismissed_at > opened_after)
  @follow(@lobby.tick(u64(@now)), is_tick: true)
  expect not @entries.any((_, entry) => @is_late(entry))
  expect best_completion(@rules, [], @waiters(none)) is none
}

fn Session.follow(
  edit self,
  instructions: [Instruction],
  decliner: PlayerId? = none,
  is_tick: Bool = false,
) {
  var due = Set<PartyId>()  // Those still to be invited to the match that's being filled.
  var broken = Set<MatchId>()
  for instruction in instructions {
    match instruction {
      :invite(invite) => {
        if due.is_empty() {
          held = @waiters(invite.match_id)
          due = best_completion(@rules, held, @waiters(none)) else panic("no match is allowed")
          if not held.is_empty() { @replacements += 1 }
          if is_tick { @expect_turn_of(invite.match_id) }
          expect held.is_empty() == @sent.all(earlier => earlier.match_id != invite.match_id)
        }

        expect due.swap_remove(invite.party)
        expect invite.players == @entries[invite.party].silent()
        expect @sent.all(earlier => earlier.id != invite.id)
        @sent.push(invite)
        @entries[invite.party] = Entry { ..@entries[invite.party], invite, invited_at: @now }
        @note_waits(invite.match_id)
      }
      :requeue(requeue) => {
        if broken.add(requeue.match_id) {
          expect best_completion(@rules, @waiters(requeue.match_id), @waiters(none)) is none
        }

        entry = @entries[requeue.party]
        expect entry.invite?.match_id == requeue.match_id and requeue.waiting_since == entry.since
        @entries[requeue.party] = Entry { party: entry.party, since: entry.since }
        @requeues += 1
      }
      :dismiss(dismissal) => @dismiss(dismissal, decliner)
      :launch(launch) => @launch(launch)
    }
  }

  expect due.is_empty()
}

// A match that a tick has yet to repair isn't passed over for a new one, or for one in which nobody
// has waited as long.
fn Session.expect_turn_of(self, match_id: MatchId) {
  for _, late in @entries {
    if not @is_late(late) { continue }
    broken = late.invite?.match_id
    left = @waiters(broken).filter(waiter => not @is_late(@entries[waiter.party.id]))
    is_ahead = left.any(waiter => @waiters(match_id).all(held => held.waited < waiter.waited))
    if is_ahead { expect best_completion(@rules, left, @waiters(none)) is none }
  }
}

fn Session.note_waits(edit self, match_id: MatchId) {
  for waiter in @waiters(match_id) { @entries[waiter.party.id].waited_when_picked = waiter.waited }
}

fn Session.dismiss(edit self, dismissal: Dismiss, decliner: PlayerId?) {
  entry = @entries[dismissal.party]
  expect entry.invite?.match_id == dismissal.match_id
  match dismissal.reason {
    :declined => expect decliner is some(player) and dismissal.at_fault == [player]
    :timed_out => expect @is_late(entry) and dismissal.at_fault == entry.silent()
  }

  for player in entry.party.players {
    if not dismissal.at_fault.has(player.id) { @kept[player.id] = (entry.since, @now) }
  }

  @entries.retain((id, _) => id != dismissal.party)
}

fn Session.launch(edit self, launch: Launch) {
  var filled = List.filled(@rules.team_count, List.filled(@rules.seats_per_role.size, u8(0)))
  var lineups = List.filled(@rules.team_count, Team {})
  for entry in @members(launch.match_id) {
    expect entry.silent().is_empty() and entry.party.build == launch.build
    var teams = Set<Int>()
    for player in entry.party.players {
      seat = launch.seats.first_where(held => held.player == player.id) else panic("left out")
      expect seat.party == entry.party.id
      if not prefers(player, seat.role) {
        expect may_go_off_role(@rules, entry.waited_when_picked)
        lineups[seat.team].off_role += 1
      }

      filled[seat.team][seat.role] += 1
      teams.add(seat.team)
    }

    expect teams.size == 1
    waiter = Waiter { party: entry.party, waited: entry.waited_when_picked }
    for team in teams { lineups[team].parties.push(waiter) }
  }

  expect_balanced(@rules, lineups)
  expect filled.all(team => team == @rules.seats_per_role) and launch.seats.size == @match_size()
  @entries.retain((_, entry) => entry.invite?.match_id != launch.match_id)
  @launches += 1
}

data Team { parties: List<Waiter> = [], off_role: Int = 0 }

// The teams are within the limit, no seating is better, and no two teams could have shared their
// parties out better.
fn expect_balanced(rules: Rules, teams: [Team]) {
  expect are_within_limit(rules, teams.map(team => team.parties))
  expect best_seating(rules, [], teams.flat_map(team => team.parties))
    == (teams.sum(team => team.off_role), team_gap(rules, teams.map(team => team.parties)))

  for at, first in teams {
    for earlier, second in teams[..at] {
      others =
        (teams[..earlier] + teams[earlier + 1..at] + teams[at + 1..]).map(team => team.parties)
      lead = total_strength(rules, first.parties) - total_strength(rules, second.parties)
      expect best_balance(rules, first.parties + second.parties, others)
        == (first.off_role + second.off_role, lead.abs())
    }
  }
}

fn Session.match_size(self) -> Int { Int(@rules.team_count) * @rules.seats_per_role.sum() }

// There are few enough players that joins collide, and that every match can be tried.
fn Session.population(self) -> Int { max(@match_size() + 8, 14) }

fn Session.compare_state(self) {
  for n in 0..@population() {
    id = PartyId(u64(n))
    entry = @entries.get(id) else {
      expect @lobby.status(id) is none
      continue
    }

    status = @lobby.status(id) else panic("a party was lost")
    expect status.waiting_since == entry.since and status.pending_match == entry.invite?.match_id
    if status.pending_match is none { continue }

    members = @members(status.pending_match)
    expect members.sum(member => member.party.players.size) == @match_size()
    expect members.any(member => not member.silent().is_empty())
  }
}

// A number of teams, and the seats that each has of each role.
type Mode = (u8, List<u8>)

const small_modes: List<Mode> = [(2, [1]), (2, [3]), (2, [1, 1, 1]), (3, [1, 1]), (1, [1, 1, 2])]

const large_modes: List<Mode> = [
  (4, [1, 1]),
  (3, [1, 0, 2]),  // One role has no seats.
  (2, [1, 1, 1, 1, 1]),
  (2, [1, 2, 3]),
  (2, [1, 1, 1, 1, 1, 1]),
]

// With `new_builds`, parties report them, and half of the sessions have a team limit too.
type Extra = nothing | team_limit | new_builds

fn Session.new(modes: [Mode], extra: Extra, seed: u64) -> Session {
  var rng = random.new(seed)
  (teams, seats) = modes[rng.below(modes.size)]
  off_role_after_ms: u64? = if rng.below(2) == 0 { none } else { 30_000 }
  var rules = Rules { ..rules_for(teams, seats), off_role_after_ms, rejoin_window_ms: 10_000 }

  rating_step = [5, 10, 25][rng.below(3)]
  reports_builds = extra is :new_builds
  if extra is :team_limit or (reports_builds and seed % 2 == 1) {
    add_team_limit(edit rules, rating_step, edit rng)
  }

  Session { rules, lobby: Assembler.new(rules), rng, rating_step, reports_builds }
}

// The limit is tight enough to rule out many matches, and is sometimes 0. It usually comes with a
// premade bonus, and now and then there's just the bonus.
fn add_team_limit(edit rules: Rules, unit: Int, edit rng: random.Rng) {
  initial = u32(rng.below(3) * unit)
  limit = TeamLimit { initial, step: u32(unit / 2), max: initial + u32(rng.below(4) * unit) }
  rules.premade_bonus = u32(rng.below(3) * unit)
  if rng.below(8) > 0 { rules.team_limit = limit }
  rules.search_limit = 1_000_000  // The model has no excuse for a missed match.
}

fn play(modes: [Mode], extra: Extra, seed: u64, turns: Int) -> Session {
  var session = Session.new(modes, extra, seed)
  may_step_back = session.rng.below(2) == 0

  // A large match needs more joins and more answers, or it would nearly always fall through.
  pace = session.match_size().ceil_div(6)
  for _ in 0..turns {
    if session.reports_builds and session.rng.below(4) == 0 {
      session.report_build()
      session.compare_state()
    }

    match session.rng.below(34) {
      0 => session.leave()
      1 => session.reply(is_accept: false)
      2..=3 => session.move_clock(may_step_back)
      4..=7 => session.tick()
      8..=17 => for _ in 0..pace { session.join() }
      18..=19 => session.reply_wrongly()
      else => for _ in 0..pace { session.reply(is_accept: true) }
    }

    session.compare_state()
  }

  session
}

test "sessions in small modes follow the rules" (seed: u64) {
  _ = play(small_modes, :nothing, seed, turns: 1000)
}

test "sessions of up to twelve seats follow the rules" (seed: u64) {
  _ = play(large_modes, :nothing, seed, turns: 1000)
}

test "sessions in small modes follow the rules with a team limit and a bonus" (seed: u64) {
  _ = play(small_modes, :team_limit, seed, turns: 1000)
}

test "sessions of up to twelve seats follow the rules with a team limit and a bonus" (seed: u64) {
  _ = play(large_modes, :team_limit, seed, turns: 300)
}

test "sessions follow the rules when parties report new builds" (seed: u64) {
  _ = play(each(small_modes, large_modes), :new_builds, seed, turns: 500)
}

test "sessions follow the rules when several ready checks run out at once" (seed: u64) {
  var session = Session.new(small_modes, each(Extra.nothing, Extra.team_limit), seed)
  for _ in 0..40 {
    for _ in 0..session.rng.below(20) {
      session.join()
      session.now += 1
    }

    session.tick()
    session.compare_state()
    for _ in 0..session.rng.below(8) { session.reply(is_accept: true) }
    session.now += Int(session.rules.ready_timeout_ms)
  }
}

// Sessions in which little happens would follow the rules too.
fn expect_more_than(sessions: [Session], launches: Int, replacements: Int, requeues: Int) {
  expect sessions.sum(session => session.launches) > launches
  expect sessions.sum(session => session.replacements) > replacements
  expect sessions.sum(session => session.requeues) > requeues
}

test "sessions in small modes reach launches, replacements and requeues" {
  sessions = List.filled_by(30, seed => play(small_modes, :nothing, u64(seed), turns: 1000))
  expect_more_than(sessions, launches: 100, replacements: 100, requeues: 100)
}

test "sessions in each large mode reach launches, replacements and requeues" {
  mode = each(large_modes)
  sessions = List.filled_by(8, seed => play([mode], :nothing, u64(seed), turns: 1000))
  expect_more_than(sessions, launches: 20, replacements: 10, requeues: 20)
}

test "sessions with a team limit reach launches, replacements and requeues" {
  modes = each(small_modes, large_modes)
  sessions = List.filled_by(20, seed => play(modes, :team_limit, u64(seed), turns: 300))
  expect_more_than(sessions, launches: 20, replacements: 10, requeues: 20)
}

test "sessions with new builds reach launches, repairs and changes during a ready check" {
  modes = each(small_modes, large_modes)
  sessions = List.filled_by(20, seed => play(modes, :new_builds, u64(seed), turns: 500))
  expect_more_than(sessions, launches: 20, replacements: 10, requeues: 20)
  expect sessions.sum(session => session.changes_in_ready_checks) > 20
}
