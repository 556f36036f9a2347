// The terms in which a search's claims describe its leads.
part of search

// The certain leads are the party's whole family, each as certain as the records make it.
spec fn has_whole_family(leads: Leads, edges: [Edge], party: Name) -> Bool {
  (every key: Text { is_family(leads, key) == are_family(edges, party.key, key) })
    and every key, lead in leads {
      lead.certainty == :uncertain or is_as_recorded(lead.certainty, edges, party, key)
    }
}

// Each lead has every spelling that the clerk gave its name.
spec fn have_spellings(leads: Leads, edges: [Edge]) -> Bool {
  every edge in edges {
    if leads.get(edge.to.key) is some(lead) { lead.spellings.has(edge.to) }
  }
}

// Each relative of `start` has a lead.
spec fn has_relatives(leads: Leads, edges: [Edge], start: Str) -> Bool {
  every key: Text {
    if key != start and are_family(edges, start, key) { leads.has(key) }
  }
}

spec fn is_followed(leads: Leads, book: Register, name: Name) -> Bool {
  book.find(name) is none or has_relatives(leads, book.recorded, name.key)
}

spec fn has_like(leads: Leads, name: Name) -> Bool {
  any key, lead in leads {
    key != name.key and any spelling in lead.spellings { is_like(spelling, name) }
  }
}

// Each earlier lead is as it was, and each new one is uncertain.
spec fn adds_only_doubts(leads: Leads, before: Leads) -> Bool {
  (every key, lead in before { leads.get(key) == lead })
    and every key, lead in leads { before.has(key) or lead.certainty == :uncertain }
}

spec fn have_been_walked(walked: Map<Id, Route>, leads: Leads, book: Register) -> Bool {
  every id, _ in walked {
    book.entries.get(Int(id)) is some(entry) and has_relatives(leads, book.recorded, entry.name.key)
  }
}

spec fn is_as_recorded(certainty: Certainty, edges: [Edge], party: Name, key: Str) -> Bool {
  certainty
    == if are_same_party(edges, party.key, key) {
      Certainty.same_party
    } else {
      Certainty.same_family
    }
}
