// The words that say little about who a party is, and how they're stripped from a name's ends.

pub const titles = word_set(
  "mr mrs ms miss mx dr doctor prof professor sir dame lord lady baron baroness rev hon messrs"
)

// Unlike `titles`, these are only set aside from a name that has no legal form.
pub const ranks = word_set("captain major colonel sergeant inspector pc dc councillor cllr judge")
pub const honours = word_set("mbe obe cbe dbe kbe mp jp phd frcs kc qc")
pub const longest_honour: Size = honours.map(honour => honour.size).max() else 0

pub const connectives = word_set("the and of for in")

pub const legal_forms =
  word_set("ltd plc llp llc lp cic inc corp co gmbh ag sa sarl spa bv nv pty pte")

pub const longest_legal_form: Size = legal_forms.map(form => form.size).max() else 0

pub const common_words = word_set(
  "holding holdings group international uk council borough kc qc esq jr sr deceased estate"
    + " executors trustees liquidation administration others ors another anor"
)

// These are in the lists above, but may be all that two ways to write a name have in common.
const surnames = word_set("baron borough council dame doctor holding hon lady lord sa")

pub const filler =
  titles.union(connectives).union(legal_forms).union(common_words).difference(surnames)

fn word_set(words: Str) -> Set<Text> { Set.of(words_of(words)) }

pub fn words_of(key: Str) -> List<Text> { key.split(' ').map(word => Text(word)) }

pub fn is_legal_form(word: Str) -> Bool { legal_forms.has(word) }
pub fn is_honour(word: Str) -> Bool { honours.has(word) }

// The words to strip from the start of a name, and from its end.
pub data Affixes { before: Set<Text>, after: Set<Text> }

// These are stripped from any name, even a company's.
pub const plain_titles = Affixes { before: titles, after: Set() }

// These never tell one barrister from another, as "Jr" does. "The" may come between two titles, as
// in "Professor the Lord Okafor".
pub const titles_and_honours = Affixes {
  before: titles.union(ranks).union(word_set("the")),
  after: honours,
}

// All that may stand around a person's name, as in "Captain and Mrs Okafor OBE and others".
pub const around_a_person = Affixes {
  before: titles.union(ranks).union(connectives),
  after: honours.union(common_words).union(connectives),
}

pub fn Affixes.strip(self, words: [Text]) -> [Text] {
  from words

  (start, end) = @bounds_of_name(words)
  words[start..end]
}

// The end is found first, and a word is always left, so that "Mr Judge OBE" keeps his surname.
fn Affixes.bounds_of_name(self, words: [Text]) -> (Size, Size) {
  var start: Size = 0, end = words.size
  while end > 1 and @after.has(words[end - 1]) { end -= 1 }
  while start + 1 < end and @before.has(words[start]) { start += 1 }
  (start, end)
}

// Returns `key` without the ranks at its start and the honours at its end, or none if it has none
// or is a company's. `undotted_key` is the same, but with any "b v" that was written "B.V." as
// "bv".
pub fn without_honours(key: Str, undotted_key: Str) -> Text? {
  words = words_of(key)
  (start, end) = around_a_person.bounds_of_name(words)
  has_any =
    words[..start].any(word => ranks.has(word)) or words[end..].any(word => honours.has(word))
  if not has_any or words.any(word => is_legal_form(word)) or has_dotted_form(undotted_key) {
    return none
  }

  words[start..end].join(" ")
}

// Dotted letters that begin a name may be initials, as in "Captain S.A. Okafor", and don't count.
fn has_dotted_form(undotted_key: Str) -> Bool {
  all = words_of(undotted_key)
  words = around_a_person.strip(all)
  words[min(1, words.size - 1)..].any(word => is_legal_form(word))
}
