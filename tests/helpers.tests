import /assembler { Assembler, Instruction }
import /core/party { RoleSet }
import /core/rules { Rules }
import /core/samples { party_of }

// Party n joins at n milliseconds, counting from 1.
pub fn lobby_of(rules: Rules, parties: [List<RoleSet>]) -> Assembler {
  var lobby = Assembler.new(rules)
  for at, roles in parties { lobby.join(party_of(at + 1, 1000, roles), u64(at + 1)) }
  lobby
}

pub fn told(instructions: [Instruction]) -> Text {
  lines = instructions.map(instruction => match instruction {
    :invite(invite) => "invite {u64(invite.party)} to {u64(invite.match_id)}"
    :requeue(requeue) => "requeue {u64(requeue.party)} since {requeue.waiting_since}"
  })

  lines.join(", ")
}
