import ./helpers { family, name, renaming }
import ./paths { path_to, route_along }

// Lists the other names of the party, and then its family.
fn relatives_of(register: Register, written: Str) -> (Text, Text) {
  relatives = register.relatives(register.find(name(written)) else panic("it's registered"))
  var same = List<Text>(), others = List<Text>()
  for relative in relatives[1..] {
    edit list = if relative.is_same_party { same } else { others }
    list.push(register.entries[relative.id].name.written)
  }

  (same.sorted().join(" "), others.sorted().join(" "))
}

test "changes of name are followed both ways, however many there were" {
  register = Register.new([renaming("C", ["B"]), renaming("b", ["A"]), renaming("Y", ["X"])], [])
  expect relatives_of(register, "A") == ("B C", "")
  expect relatives_of(register, "C") == ("A B", "")
  expect register.find(name("D")) is none
}

test "a family reaches cousins, through their former names" {
  register = Register.new(
    [renaming("Left", ["Old"])],
    [family("Top", ["Left", "Right"]), family("Old", ["Under"])],
  )

  expect relatives_of(register, "Under") == ("", "Left Old Right Top")
  expect relatives_of(register, "Right") == ("", "Left Old Top Under")

  relatives = register.relatives(register.find(name("Right")) else panic("it's registered"))
  route = route_along(path_to(register, name("Right"), relatives, relatives[relatives.size - 1]))
  expect route.map(step => "{step.relation.phrase} {step.to}")
    == ["is a subsidiary of Top", "is a parent of Left", "was formerly Old", "is a parent of Under"]
}

test "a joint venture is in both families, but doesn't unite them" {
  register = Register.new([], [family("A", ["Venture", "A2"]), family("B", ["Venture", "B2"])])
  expect relatives_of(register, "Venture") == ("", "A A2 B B2")
  expect relatives_of(register, "A2") == ("", "A Venture")
}

test "circles of names and of owners do no harm" {
  register = Register.new(
    [renaming("A", ["A", "B"]), renaming("B", ["A"])],
    [family("A", ["C"]), family("C", ["A", "C"])],
  )

  expect relatives_of(register, "A") == ("B", "C")
}
