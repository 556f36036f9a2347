// Finds the matches for which each answer on a sheet no longer counts.
import ./answers { Answer }
import ./screening { Screening }
import ./sheets { Reply }
import ./snapshots { Snapshot }

// `lapsed` holds positions in the reply's matches.
pub data Standing { reply: read Reply, lapsed: List<Size> }

// Returns one for each answer, in the sheet's order.
pub fn standings(screened: Screening) -> List<Standing> {
  var counting = Map<Snapshot, List<Frozen<Answer>>>()
  for one in screened.matches {
    if one.identity is some(answer) { counting[Snapshot.of(one, :identity)] = [answer] }
    if one.rulings.is_empty() { continue }
    for listed in take snapshots.for_rulings(one) {
      rulings = one.rulings.filter(ruling => listed.suits(ruling.topic, one))
      counting[listed] = rulings
    }
  }

  var found = List<Standing>()
  for reply in screened.replies {
    var lapsed = List<Size>()
    for at, listed in reply.matches {
      counts = counting.get(listed) is some(given)
        and given.any(answer => answer.topic.is_same_as(reply.answer.topic))
      if not counts { lapsed.push(at) }
    }

    found.push(Standing { reply, lapsed })
  }

  found
}
