import /assembler { Assembler, Instruction }
import /core/lineup { Launch }
import /core/party { RoleSet }
import /core/ready_checks { Invite }
import /core/rules { Millis, Rules }
import /core/samples { party_of, party_with }

// Party n joins at n milliseconds, counting from 1.
pub fn lobby_of(rules: Rules, parties: [List<RoleSet>]) -> Assembler {
  var lobby = Assembler.new(rules)
  for at, roles in parties { lobby.join(party_of(at + 1, 1000, roles), u64(at + 1)) }
  lobby
}

// Each party is a list of its players' ratings. They're numbered from 1, and all join at 0.
pub fn rated_lobby(rules: Rules, parties: [List<Int>]) -> Assembler {
  var lobby = Assembler.new(rules)
  for at, ratings in parties {
    lobby.join(party_with(at + 1, ratings.map(rating => (rating, RoleSet(0)))), 0)
  }

  lobby
}

// Lists the parties that are invited to each match.
pub fn matches_in(instructions: [Instruction]) -> List<List<Int>> {
  matches = invites_in(instructions).group_by(invite => invite.match_id).values()
  matches.map(invites => invites.map(invite => Int(u64(invite.party))))
}

pub fn told(instructions: [Instruction]) -> Text {
  lines = instructions.map(instruction => match instruction {
    :invite(invite) => "invite {u64(invite.party)} to {u64(invite.match_id)}"
    :launch(launch) => "launch {launch.seats.map(seat => u64(seat.player)).sorted()}"
    :dismiss(dismiss) => "dismiss {u64(dismiss.party)} for {dismiss.at_fault.map(id => u64(id))}"
    :requeue(requeue) => "requeue {u64(requeue.party)} since {requeue.waiting_since}"
  })

  lines.join(", ")
}

pub fn invites_in(instructions: [Instruction]) -> List<Invite> {
  instructions.filter_map(instruction => if instruction is :invite(invite) { invite } else { none })
}

// Has all of these invites' players accept.
pub fn accept_all(edit lobby: Assembler, invites: [Invite], now: Millis = 20) -> List<Instruction> {
  var instructions = List<Instruction>()
  for invite in invites {
    for player in invite.players { instructions.append(lobby.accept(invite.id, player, now)) }
  }

  instructions
}

// Returns the launch, which has to be the only instruction.
pub fn launch_in(instructions: [Instruction]) -> Launch {
  [:launch(launch)] = instructions else panic("no launch")
  launch
}

// Lists the parties of each team that's launched, all in ascending order.
pub fn teams_in(instructions: [Instruction]) -> List<List<Int>> {
  teams = launch_in(instructions).seats.group_by(seat => seat.team).values()
  teams.map(seats => Set.of(seats.map(seat => Int(u64(seat.party)))).keys().sorted()).sorted()
}
