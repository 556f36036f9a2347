// Two of `screen`'s claims, which are easier to prove apart from the rest.
part of screening

spec fn is_judged(chambers: Chambers, screened: Screening) -> Bool {
  matches.find(chambers, screened.instruction) returns _
    and screened.matches == matches.find(chambers, screened.instruction)
    and every verdict in screened.verdicts {
      is_fair(chambers.records.policy, verdict, screened.matches)
    }
}

proof fn nobody_escapes(chambers: Chambers, screened: Screening) {
  spec held = chambers.records

  require is_judged(chambers, screened)

  claim every party in screened.instruction.parties {
    every matter in held.matters {
      every earlier in matter.parties { sees_through_names(held, screened, party, earlier, matter) }
    }
  }
}

proof fn no_likeness_is_cleared(chambers: Chambers, screened: Screening) {
  spec held = chambers.records

  require is_judged(chambers, screened)

  claim every verdict in screened.verdicts {
    every party in screened.instruction.parties {
      every matter in held.matters {
        every earlier in matter.parties { reviews_likeness(held, verdict, party, earlier, matter) }
      }
    }
  }
}
