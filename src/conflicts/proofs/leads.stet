// The terms in which a search's claims describe its leads.
part of search

spec fn is_whole_family(leads: Map<Text, Lead>, edges: [Edge], party: Name) -> Bool {
  (every key: Text { leads.has(key) == are_family(edges, party.key, key) })
    and every key, lead in leads { is_as_recorded(lead.link, edges, party, key) }
}

spec fn are_doubtful(leads: Map<Text, Lead>, edges: [Edge]) -> Bool {
  have_spellings(leads, edges) and every _, lead in leads { lead.link.certainty == :uncertain }
}

// Each lead has every spelling that the clerk gave its name.
spec fn have_spellings(leads: Map<Text, Lead>, edges: [Edge]) -> Bool {
  every edge in edges {
    if leads.get(edge.to.key) is some(lead) { lead.spellings.has(edge.to) }
  }
}

// Each relative of `start` has a lead.
spec fn has_relatives(
  leads: Map<Text, Lead>,
  certain: Map<Text, Lead>,
  edges: [Edge],
  start: Str,
) -> Bool {
  every key: Text {
    if key != start and are_family(edges, start, key) { leads.has(key) or certain.has(key) }
  }
}

spec fn has_like(leads: Map<Text, Lead>, name: Name) -> Bool {
  any key, lead in leads {
    key != name.key and any spelling in lead.spellings { is_like(spelling, name) }
  }
}

spec fn keeps_keys(leads: Map<Text, Lead>, before: Map<Text, Lead>) -> Bool {
  every key, _ in before { leads.has(key) }
}

spec fn have_been_walked(
  walked: Map<register.Id, Route>,
  leads: Map<Text, Lead>,
  certain: Map<Text, Lead>,
  book: Register,
) -> Bool {
  every id, _ in walked {
    book.entries.get(Int(id)) is some(entry)
      and has_relatives(leads, certain, book.recorded, entry.name.key)
  }
}

spec fn is_as_recorded(link: Link, edges: [Edge], party: Name, key: Str) -> Bool {
  link.certainty
    == if are_same_party(edges, party.key, key) {
      Certainty.same_party
    } else {
      Certainty.same_family
    }
}
