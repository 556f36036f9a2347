// What a clerk supplies: the chambers' records, and the instruction to screen.
import json { Json }
import time
import ./names { Name }

// A party's place in a matter, as its barristers see it.
pub table Role | phrase: Str {
  client       | "client"
  opponent     | "opponent"
  witness      | "witness"
  interested   | "interested party"
}

pub data Party { name: Name, role: Role }

// One side of a case. If members of chambers are on both sides, those are two matters.
pub data Matter {
  reference: Text,
  name: Text,
  barristers: List<Name>,
  parties: List<Party>,
  closed: time.Date? = none,
}

pub fn Matter.has_role(self, role: Role) -> Bool { @parties.any(party => party.role == role) }

pub table Tie | phrase: Str {
  financial   | "financial interest"
  office      | "office"
  relative    | "relative"
  social      | "social tie"
}

pub data Connection { name: Name, tie: Tie }
pub data Barrister { name: Name, connections: List<Connection> = [] }

pub data Instruction { name: Text, date: time.Date, parties: List<Party> }
  where parties.any(party => party.role == :client), "needs a party whose role is client"

pub Instruction is Json

pub fn Instruction.from_json(text: [u8]) -> Instruction { json.decode_strict<Instruction>(text) }
