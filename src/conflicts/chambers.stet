// A chambers' records, once they're known to hang together.
import json { Json }
import ./kinship
import ./listings { untitled, untitled_first_keys, untitled_second_keys }
import ./names { Name }
import ./policy { Policy }
import ./records { Barrister, Matter }
import ./register { Family, Register, Renaming }

// `matters` has no default, so that a file which has lost them doesn't clear everyone.
pub data Records {
  barristers: List<Barrister>,
  matters: List<Matter>,
  former_names: List<Renaming> = [],
  families: List<Family> = [],
  policy: Policy = Policy {},
}

pub Records is Json

// These can name a matter, so they aren't for an inquirer's eyes.
pub type Mistake =
  | no_barristers
  | repeated_barrister(name: Text)
  | renamed_barrister(name: Text, other_name: Text)
  | retitled_barrister(name: Text, other_name: Text)
  | barrister_is_second_name(name: Text, other_name: Text)
  | repeated_reference(reference: Text)
  | no_parties(reference: Text)
  | no_client(reference: Text)
  | unassigned(reference: Text)
  | unknown_barrister(reference: Text, name: Text)

pub Mistake is Shown {
  fn text(self) -> Text {
    match self {
      :no_barristers => "no barristers are listed"
      :repeated_barrister(name) => "the barrister {name} is listed twice"
      :renamed_barrister(name, other_name) =>
        "the barrister {name} is listed twice, since the former names make them {other_name}"
      :retitled_barrister(name, other_name) => "the barrister {name} is listed twice, since {other_name} is the same but for titles or honours"
      :barrister_is_second_name(name, other_name) =>
        "the barrister {name} is listed twice, since that's the second name of {other_name}"
      :repeated_reference(reference) => "two matters have the reference {reference}"
      :no_parties(reference) => "matter {reference} has no parties"
      :no_client(reference) => "matter {reference} has an opponent but no client"
      :unassigned(reference) => "matter {reference} has no barristers"
      :unknown_barrister(reference, name) =>
        "matter {reference} names {name}, who isn't in the list of barristers"
    }
  }
}

pub type Chambers { pub readonly records: Records, pub readonly register: Register }
  // Every matter is somebody's own.
  claim every matter in @records.matters { is_assigned(matter, @records.barristers) }
  // A reference picks out one matter.
  claim @records.matters.all_distinct(matter => matter.reference)
  // Whoever acts against someone acts for someone.
  claim every matter in @records.matters { has_client_if_opposed(matter) }
  // No two barristers have the same name, so nobody's connection counts as another's own.
  claim @records.barristers.all_distinct(barrister => barrister.name.key)
  // Nor are they one person under two names, whose own matter would count as a colleague's.
  claim are_different_people(@records)
  // That's still so without the titles and honours, in the list and in the former names.
  claim differ_without_titles(@records)
  // Nor is one's second name, after "formerly" or the like, another's name.
  claim second_names_are_unlisted(@records.barristers)
  // The register holds the former names and families of these records, and no others.
  claim @register.recorded == kinship.edges_of(@records.former_names, @records.families)

spec fn is_assigned(matter: Matter, barristers: [Barrister]) -> Bool {
  matter.barristers.size > 0 and are_listed(matter.barristers, barristers)
}

spec fn are_listed(named: [Name], barristers: [Barrister]) -> Bool {
  every name in named {
    any barrister in barristers { barrister.name.key == name.key }
  }
}

spec fn has_client_if_opposed(matter: Matter) -> Bool {
  (every party in matter.parties { party.role != :opponent })
    or any party in matter.parties { party.role == :client }
}

spec fn are_different_people(supplied: Records) -> Bool {
  edges = kinship.edges_of(supplied.former_names, supplied.families)
  every one in supplied.barristers { has_no_other_listing(one.name, supplied.barristers, edges) }
}

spec fn has_no_other_listing(name: Name, barristers: [Barrister], edges: [kinship.Edge]) -> Bool {
  every other in barristers {
    other.name.key == name.key or not kinship.are_same_party(edges, name.key, other.name.key)
  }
}

spec fn differ_without_titles(supplied: Records) -> Bool {
  edges = kinship.edges_of(untitled_renamings(supplied.former_names), [])
  people = untitled_barristers(supplied.barristers)
  every at, one in people { is_none_of(one, people[at + 1..], edges) }
}

spec fn is_none_of(name: Name, others: [Name], edges: [kinship.Edge]) -> Bool {
  every other in others { not kinship.are_same_party(edges, name.key, other.key) }
}

spec fn second_names_are_unlisted(barristers: [Barrister]) -> Bool {
  every one in barristers {
    every key in untitled_second_keys(one.name) { is_nobody_else(key, one.name, barristers) }
  }
}

spec fn is_nobody_else(key: Text, name: Name, barristers: [Barrister]) -> Bool {
  every other in barristers {
    other.name.key == name.key or not untitled_first_keys(other.name).has(key)
  }
}

spec fn hangs_together(supplied: Records) -> Bool {
  supplied.barristers.size > 0
    and supplied.barristers.all_distinct(barrister => barrister.name.key)
    and are_different_people(supplied)
    and differ_without_titles(supplied)
    and second_names_are_unlisted(supplied.barristers)
    and supplied.matters.all_distinct(matter => matter.reference)
    and every matter in supplied.matters { is_complete(matter, supplied.barristers) }
}

spec fn is_complete(matter: Matter, barristers: [Barrister]) -> Bool {
  matter.parties.size > 0
    and is_assigned(matter, barristers)
    and are_listed(matter.walled_off, barristers)
    and has_client_if_opposed(matter)
}

pub fn Chambers.new(take supplied: Records) -> Chambers {
  // Records are accepted just when they hang together, and nothing in them is dropped.
  claim succeeds == hangs_together(old supplied)
  claim if succeeds { result.records == old supplied }
  claim if succeeds {
    identical(result.register, Register.new(result.records.former_names, result.records.families))
  }

  if supplied.barristers.is_empty() { fail Mistake.no_barristers }

  check_repeats(supplied.barristers)
  book = Register.new(supplied.former_names, supplied.families)
  for barrister in supplied.barristers {
    check_other_names(barrister.name, supplied.barristers, book)
  }

  check_titles(supplied)
  check_second_names(supplied.barristers)
  check_matters(supplied.matters, supplied.barristers)
  Chambers { register: book, records: supplied }
}

fn check_repeats(barristers: [Barrister]) {
  claim succeeds == barristers.all_distinct(barrister => barrister.name.key)

  var members = Set<Text>()
  for barrister in barristers {
    if not members.add(barrister.name.key) {
      fail Mistake.repeated_barrister(barrister.name.written)
    }
  }
}

fn check_other_names(name: Name, barristers: [Barrister], book: Register) {
  claim succeeds == has_no_other_listing(name, barristers, book.recorded)

  keys = book.keys_of_party(name)
  for other in barristers {
    if other.name.key != name.key and keys.has(other.name.key) {
      fail Mistake.renamed_barrister(name.written, other.name.written)
    }
  }
}

fn check_titles(supplied: Records) {
  claim succeeds == differ_without_titles(supplied)

  book = Register.new(untitled_renamings(supplied.former_names), [])
  people = untitled_barristers(supplied.barristers)
  for at, one in people {
    keys = book.keys_of_party(one)
    for other in people[at + 1..] {
      if not keys.has(other.key) { continue }
      if other.key == one.key { fail Mistake.retitled_barrister(one.written, other.written) }
      fail Mistake.renamed_barrister(one.written, other.written)
    }
  }
}

fn check_second_names(barristers: [Barrister]) {
  claim succeeds == second_names_are_unlisted(barristers)

  for one in barristers {
    for key in untitled_second_keys(one.name) { check_second_name(key, one.name, barristers) }
  }
}

fn check_second_name(key: Text, name: Name, barristers: [Barrister]) {
  claim succeeds == is_nobody_else(key, name, barristers)

  for other in barristers {
    if untitled_first_keys(other.name).has(key) and other.name.key != name.key {
      fail Mistake.barrister_is_second_name(other.name.written, name.written)
    }
  }
}

fn untitled_barristers(barristers: [Barrister]) -> List<Name> {
  barristers.map(barrister => untitled(barrister.name))
}

fn untitled_renamings(renamings: [Renaming]) -> List<Renaming> {
  renamings.map(renaming => Renaming {
    name: untitled(renaming.name),
    formerly: renaming.formerly.map(former => untitled(former)),
  })
}

fn check_matters(matters: [Matter], barristers: [Barrister]) {
  claim succeeds
    == (matters.all_distinct(matter => matter.reference)
      and every matter in matters { is_complete(matter, barristers) })

  var references = Set<Text>()
  for matter in matters {
    if not references.add(matter.reference) { fail Mistake.repeated_reference(matter.reference) }
    check_matter(matter, barristers)
  }
}

// With its barrister missing or misspelled, a matter would count as a colleague's for everyone, and
// a personal bar would become a barrier.
fn check_matter(matter: Matter, barristers: [Barrister]) {
  claim succeeds == is_complete(matter, barristers)

  if matter.parties.is_empty() { fail Mistake.no_parties(matter.reference) }
  if matter.barristers.is_empty() { fail Mistake.unassigned(matter.reference) }
  check_listed(matter.reference, matter.barristers, barristers)
  check_listed(matter.reference, matter.walled_off, barristers)

  // The client was left out or entered as an opponent, and its own barristers could oppose it.
  if matter.has_role(:opponent) and not matter.has_role(:client) {
    fail Mistake.no_client(matter.reference)
  }
}

fn check_listed(reference: Text, named: [Name], barristers: [Barrister]) {
  claim succeeds == are_listed(named, barristers)

  for name in named {
    if not barristers.any(barrister => barrister.name.key == name.key) {
      fail Mistake.unknown_barrister(reference, name.written)
    }
  }
}

// An unknown field is refused, since a misspelled "connections" would otherwise drop them all.
pub fn Chambers.from_json(text: [u8]) -> Chambers {
  Chambers.new(json.decode_strict<Records>(text))
}
