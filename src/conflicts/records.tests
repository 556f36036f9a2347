import random
import ./helpers { pick }

// The names in a row are the same. Those in different rows are at most similar.
const same_names: List<List<Text>> = [
  ["Quill Foods Ltd", "QUILL FOODS LIMITED", "The Quill Foods, Ltd.", "Quill-Foods L.T.D."],
  ["Quill Foods plc", "Quill Foods P.L.C.", "Quill Foods Public Limited Company"],
  ["Quill Foods Ltd (in liquidation)", "Quill Foods Limited, in liquidation"],
  ["Quill Foods Ltd aka Vale"],
  ["Acme Shipping B.V.", "Acme Shipping BV"],
  ["Marsh & Vale", "Marsh and Vale"],
  ["Siobhán O’Neill", "Siobhan ONeill"],
  ["Siobhan O'Neill KC", "Siobhan O'Neill, K.C."],
  ["Co-op Bank", "Coop Bank"],
  ["North Gate Homes"],
  ["Northgate Homes"],
]

// Each party is given with its row in `same_names`.
fn draw_parties(edit rng: random.Rng) -> List<(Int, Party)> {
  var roles = [Role.client] + List.filled_by(1 + rng.below(6), _ => pick(edit rng, Role.all))
  rng.shuffle(edit roles)
  roles.map(role => {
    row = rng.below(same_names.size)
    (row, Party { name: helpers.name(pick(edit rng, same_names[row])), role })
  })
}

test "an instruction is refused just when one name is on both sides" (seed: u64) {
  var rng = random.new(seed)
  for _ in 0..50 {
    drawn = draw_parties(edit rng)
    sides = drawn.map(((row, party)) => (row, party.role))
    is_slip = sides.any(((row, role)) => role == :client and sides.has((row, :opponent)))

    parties = drawn.map(((_, party)) => {
      json.object().put("name", party.name.written).put("role", party.role.name).finish()
    })

    text = `{"name": "New", "date": "2027-01-07", "parties": [` + parties.join(", ") + "]}"
    read: Instruction? = Instruction.from_json(text) catch _ { none }
    expect (text, read is none) == (text, is_slip)
  }
}
