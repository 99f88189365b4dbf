import /assembler { Assembler, Instruction, Status }
import /core/party { Build, PartyId, PlayerId }
import /core/ready_checks { MatchId }
import /core/rules { Millis, Rules }
import /core/samples { party_of, rules_for, tank }
import ./helpers { accept_all, invites_in, launch_in, teams_in, told }

// Two teams of one, with a solo on each of these builds. They're numbered from 1, and all join
// at 0.
fn solos_on(builds: [u64]) -> Assembler {
  var lobby = Assembler.new(rules_for(2, [1]))
  for at, build in builds { lobby.join(party_of(at + 1, 1500, [0], build), 0) }
  lobby
}

fn report(edit lobby: Assembler, party: u64, build: u64, now: Millis) -> List<Instruction> {
  lobby.report_build(PartyId(party), Build(build), now)
}

test "a party that reports a new build keeps its wait, and plays on that build" {
  var lobby = solos_on([7])
  lobby.join(party_of(2, 1500, [0], build: 8), 1_000)
  expect lobby.tick(2_000) == []
  expect report(edit lobby, 1, 8, 3_000) == []
  expect lobby.status(PartyId(1)) == Status { waiting_since: 0, pending_match: none }

  invites = lobby.tick(4_000)
  expect told(invites) == "invite 1 to 1, invite 2 to 1"
  expect launch_in(accept_all(edit lobby, invites_in(invites), 4_000)).build == Build(8)
}

test "a party that changes build keeps its place among equal waits" {
  var lobby = solos_on([7, 8, 8])
  expect report(edit lobby, 1, 8, 500) == []
  expect told(lobby.tick(1_000)) == "invite 1 to 1, invite 2 to 1"
  expect lobby.status(PartyId(3)) == Status { waiting_since: 0, pending_match: none }
}

test "a party that changes build keeps the gap that its wait has earned" {
  var lobby = solos_on([7])
  lobby.join(party_of(2, 1700, [0], build: 8), 15_000)
  expect report(edit lobby, 1, 8, 16_000) == []
  expect lobby.tick(19_999) == []
  expect told(lobby.tick(20_000)) == "invite 1 to 1, invite 2 to 1"
}

test "a party that changes build goes off role as soon as it would have" {
  var lobby = Assembler.new(Rules { ..rules_for(1, [1, 1]), off_role_after_ms: 5_000 })
  lobby.join(party_of(1, 1500, [tank], build: 7), 0)
  lobby.join(party_of(2, 1500, [tank], build: 8), 3_000)
  expect report(edit lobby, 1, 8, 4_000) == []
  expect lobby.tick(4_999) == []
  expect told(lobby.tick(5_000)) == "invite 1 to 1, invite 2 to 1"
}

test "a party may repeat its build, and go back to an earlier one" {
  var lobby = solos_on([7, 7])
  expect report(edit lobby, 1, 8, 100) == []
  expect report(edit lobby, 1, 8, 200) == []
  expect lobby.tick(1_000) == []
  expect report(edit lobby, 1, 7, 2_000) == []

  invites = lobby.tick(3_000)
  expect told(invites) == "invite 1 to 1, invite 2 to 1"
  expect launch_in(accept_all(edit lobby, invites_in(invites), 3_000)).build == Build(7)
}

test "a whole party changes build together" {
  var lobby = Assembler.new(rules_for(2, [2]))
  lobby.join(party_of(1, 1500, [0, 0], build: 7), 0)
  for id in [2, 3] { lobby.join(party_of(id, 1500, [0], build: 8), 0) }
  expect report(edit lobby, 1, 8, 1_000) == []

  invites = lobby.tick(2_000)
  expect told(invites) == "invite 1 to 1, invite 2 to 1, invite 3 to 1"
  launch = accept_all(edit lobby, invites_in(invites), 2_000)
  expect launch_in(launch).build == Build(8) and teams_in(launch) == [[1], [2, 3]]
}

test "a party can be a replacement on its new build before any tick" {
  var lobby = solos_on([8, 8])
  invites = invites_in(lobby.tick(0))
  lobby.join(party_of(3, 1500, [0], build: 7), 1_000)
  expect report(edit lobby, 3, 8, 2_000) == []
  expect told(lobby.decline(invites[1].id, PlayerId(200), 3_000))
    == "dismiss 2 for [200], invite 3 to 1"
}

test "a report for a party that isn't queued is refused" {
  var lobby = solos_on([7])
  _ = lobby.leave(PartyId(1), 1_000)
  party = each(u64(1), u64(2))
  expect report(edit lobby, party, 8, 2_000) fails :unknown_party
  expect lobby.status(PartyId(party)) is none
}

test "a party that changes build in a ready check is requeued, and replaced on the old build" {
  var lobby = solos_on([7, 7, 8, 7])
  invites = invites_in(lobby.tick(10))
  _ = accept_all(edit lobby, invites[1..])

  repair = report(edit lobby, 1, 8, 20)
  expect told(repair) == "requeue 1 since 0, invite 4 to 1"
  expect accept_all(edit lobby, invites[..1]) fails :invite_closed

  launch = accept_all(edit lobby, invites_in(repair))
  expect told(launch) == "launch [200, 400]" and launch_in(launch).build == Build(7)
  expect told(lobby.tick(30)) == "invite 1 to 2, invite 3 to 2"
}

test "if a party that changes build has no replacement, all are requeued in their places" {
  var lobby = solos_on([7, 7, 8])
  _ = lobby.tick(10)
  expect told(report(edit lobby, 2, 8, 20)) == "requeue 2 since 0, requeue 1 since 0"
  expect report(edit lobby, 1, 8, 20) == []
  expect told(lobby.tick(30)) == "invite 1 to 2, invite 2 to 2"
}

test "an acceptance doesn't outlast a change of build, even one that's undone" {
  var lobby = solos_on([7, 7])
  _ = accept_all(edit lobby, invites_in(lobby.tick(10))[..1])
  expect told(report(edit lobby, 1, 8, 20)) == "requeue 1 since 0, requeue 2 since 0"
  expect report(edit lobby, 1, 7, 20) == []

  invites = invites_in(lobby.tick(20))
  expect accept_all(edit lobby, invites[1..]) == []
  expect told(accept_all(edit lobby, invites[..1])) == "launch [100, 200]"
}

test "reporting the same build leaves a ready check alone" {
  var lobby = solos_on([7, 7, 7])
  invites = invites_in(lobby.tick(10))
  _ = accept_all(edit lobby, invites[..1])
  expect report(edit lobby, each(u64(1), u64(2)), 7, 20) == []
  expect lobby.status(PartyId(1))?.pending_match == MatchId(1)
  expect told(accept_all(edit lobby, invites[1..])) == "launch [100, 200]"
}

test "a party that fills its match alone is requeued, and waits for the next tick" {
  var lobby = Assembler.new(rules_for(1, [2]))
  lobby.join(party_of(1, 1500, [0, 0], build: 7), 5)
  _ = lobby.tick(10)
  expect told(report(edit lobby, 1, 8, 20)) == "requeue 1 since 5"
  expect launch_in(accept_all(edit lobby, invites_in(lobby.tick(20)))).build == Build(8)
}

test "a party whose time is up keeps its wait by changing build, and the others don't" {
  var lobby = solos_on([7, 7, 7])
  _ = lobby.tick(10)
  expect report(edit lobby, 1, 7, 15_010) == []
  expect told(report(edit lobby, 1, 8, 15_010)) == "requeue 1 since 0, dismiss 2 for [200]"
  expect lobby.tick(15_010) == []
  expect lobby.status(PartyId(1)) == Status { waiting_since: 0, pending_match: none }
}
