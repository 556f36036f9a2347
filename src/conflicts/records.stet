// What a clerk supplies: the chambers' records, and the instruction to screen.
import json { Json }
import time
import ./names { Name }

// A party's place in a matter, as its barristers see it.
pub table Role | phrase: Str {
  client       | "client"
  opponent     | "opponent"
  witness      | "witness"
  interested   | "interested party"
}

pub data Party { name: Name, role: Role }

// One side of a case. If members of chambers are on both sides, those are two matters.
pub data Matter {
  reference: Text,
  name: Text,
  barristers: List<Name>,
  parties: List<Party>,
  closed: time.Date? = none,
  // The barristers who are behind an information barrier from it.
  walled_off: List<Name> = [],
}

pub fn Matter.has_role(self, role: Role) -> Bool { @parties.any(party => party.role == role) }

pub table Tie | phrase: Str {
  financial   | "financial interest"
  office      | "office"
  relative    | "relative"
  social      | "social tie"
}

pub data Connection { name: Name, tie: Tie }
pub data Barrister { name: Name, connections: List<Connection> = [] }

// An instruction as the clerk wrote it.
pub data Offer { name: Text, date: time.Date, parties: List<Party> }
  where parties.any(party => party.role == :client), "needs a party whose role is client"

pub Offer is Json

pub data OpposesOwnClient { client: Text, opponent: Text }

pub OpposesOwnClient is Shown {
  fn text(self) -> Text {
    "the client {@client} is also entered as the opponent {@opponent}"
  }
}

pub type Instruction {
  pub readonly name: Text,
  pub readonly date: time.Date,
  pub readonly parties: List<Party>,
}
  claim @parties.any(party => party.role == :client)
  // Nobody is on both sides. That would be a slip, which left the real opponent unchecked.
  claim every client in @parties {
    every opponent in @parties {
      if client.role == :client and opponent.role == :opponent {
        client.name.key != opponent.name.key
      }
    }
  }

pub fn Instruction.new(offer: Offer) -> Instruction {
  claim succeeds == every (key, _) in names_on_side(offer.parties, :client) {
    every (other, _) in names_on_side(offer.parties, :opponent) { key != other }
  }

  claim if succeeds {
    result.name == offer.name and result.date == offer.date and result.parties == offer.parties
  }

  opponents = Map.of_pairs(names_on_side(offer.parties, :opponent))
  for (key, client) in names_on_side(offer.parties, :client) {
    if opponents.get(key) is some(opponent) { fail OpposesOwnClient { client, opponent } }
  }

  Instruction { name: offer.name, date: offer.date, parties: offer.parties }
}

pub fn Instruction.clients(self) -> List<Name> {
  @parties.filter(party => party.role == :client).map(party => party.name)
}

// Returns each key of each party that has the role, beside its name as it's written.
fn names_on_side(parties: [Party], role: Role) -> List<(Text, Text)> {
  claim every party in parties {
    party.role != role or result.has((party.name.key, party.name.written))
  }

  claim every party in parties {
    party.role != role or every key in party.name.keys_without_punctuation() {
      result.has((key, party.name.written))
    }
  }

  claim every (key, _) in result {
    any party in parties {
      party.role == role and party.name.keys_without_punctuation().has(key)
    }
  }

  parties
    .filter(party => party.role == role)
    .flat_map(party => party.name.keys_without_punctuation().map(key => (key, party.name.written)))
}

pub fn Instruction.from_json(text: [u8]) -> Instruction {
  Instruction.new(json.decode_strict<Offer>(text))
}
