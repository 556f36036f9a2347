# Notes

## Rules that must always hold
1. An uncertain name match goes to review, and is never silently cleared. Only the officer's answer
   to "Who is this?" settles it, and the officer's report still shows it. That answer never clears a
   link of one likeness that the officer wasn't shown.
2. A personal bar can't be cured by an information barrier. Nor does being walled off spare a
   barrister the review for a matter to which they may be a party.
3. The inquirer's explanation never contains another matter's name, parties or reference number, and
   gives no sign that there was a review. The report still lists every barrister, even one who is a
   party to another matter.
4. Nobody may act against their own current client, whatever the policy says.
5. Nobody is barred by a colleague's case or connection, unless they may be a party to that case and
   the officer bars them.
6. A party can't escape the check behind a former name or another company in its family.
7. A file that has one of the mistakes under "What's refused" in README.md is refused whole, and is
   never read as "no conflict". The slips under "When "clear" may be wrong" are accepted.
8. If two names match without their notes, they still match with a note on either or both. There are
   two exceptions: a name that's nothing or only "R" without its notes, and a name that itself has
   two of the words that can begin a second name, as "Aka Major Aka" does.
9. Another reading of a name only adds matches. One that's found without that reading is still
   found, and is just as certain.
10. Adding a known title or honour never splits one barrister into two colleagues.
11. An answer never affects a match that it doesn't list, or one that has changed since the question
    was asked. So a sheet with no answers gives the same marks as no sheet.
12. No sheet lifts a bar, or removes the need for a barrier, that comes from a match that's certain
    without it.
13. Walling a barrister off from a matter changes nobody else's mark, and none of their own reasons
    that come from elsewhere.
14. A sheet that an earlier version printed is still accepted, and each of its answers counts while
    its match is just as it's listed.

## Other rules
- The default policy is the table in README.md. It isn't a statement of the Bar's code of conduct.
- Until it's answered, an uncertain match sends the barristers whose record it is to review, and a
  colleague only if the match would affect that colleague once it's confirmed.
- An identical name is the same party. So two people called John Smith count as one, and so do two
  companies that held one name at different times.
- A matter is still current on the day that it closes, and still recent on the anniversary that ends
  the lookback period.
- Companies are family if one owns the other or they share an owner, at any depth. A joint venture
  is in both owners' families, but doesn't link them, even if it looks like one of them.
- A link can pass through two similar names, but only with a former name or a family tie between.
  Names that differ only in their notes don't count toward the two, but make the link uncertain.
  So the trading name of a party or a relative counts, wherever in the former names and families
  it's written.
- A second name in the former names or families counts as a former name between two similar names.
  Recorded names that share one are linked through it. One that's only in a matter, a connection or
  the instruction is a reading of that name, and links no others.
- If the former names and families spell one name in several ways, each spelling's notes count.
- A "t/a" inside brackets is read both ways: as ending with the brackets, and as running to the end
  of the name. A trading name can have notes of its own, and one that's only "R" isn't used.
  The same goes for "aka", "formerly" and the rest, and "a.k.a" doesn't need its last dot.
- A second name that has only legal forms or honours isn't a reading, however they're spelled, and
  even if a note follows, as in "Studio AKA Ltd (in liquidation)". "JP (Plumbing) Ltd" and "& Co"
  have other words, and are readings. "Sá" alone is taken for SA, and isn't.
- "Aka" and the rest may be part of a name, so a name is also read as if they began no note, and as
  if its first didn't. So "Peter Aka formerly Peter Marsh" is still like "J. P. Aka".
- What R's first bracket holds can have notes of its own, as in "R (Miller (a child))". The bracket
  may be square, and the R may have a dot.
- Whether a name has a legal form is asked of each reading, so "Captain John Okafor (of Acme Ltd)"
  loses its title. A title that's the only word left is a surname, as in "Mr Judge OBE".
- Mr, Dr and the like are also set aside in the middle of a name, as in "The Estate of Mr Smith".
- Baron, Borough, Council, Dame, Doctor, Holding, Hon, Lady, Lord and Sá are also read as surnames.
  So "Mr Lord" is similar to every Lord, whether that's a surname or a title.
- A name that has only such words as Group, International and legal forms is similar to any name
  that has them all, apart from the form at its end. So "The Trustees" is like any trustees.
- Dotted letters that spell a legal form are read both as one and as initials. So "A.G. Smith", like
  "AG Smith", is similar to every Smith, and "Captain S.A. Okafor" still loses its title.
- Dotted letters that spell an honour are read both as one and as initials at the end of a name, and
  only as initials elsewhere. So "Okafor, J.P." is similar to every Okafor, but "J.P. Okafor" isn't.
- If a name's pieces spell several words of another, it's compared with all of those closed up, and
  with each alone. Both names may have broken words, and a leading "The" may be a piece.
- A link that the clerk recorded wins over a likeness, so sister companies with similar names are
  family, and not an uncertain match.
- A barrister's former names and recorded second names count for their own lawsuit. A company in
  their family doesn't.
- A barred barrister stays barred if they also have an uncertain match. The officer sees both.
- A matter has to name its barristers as the list of barristers does, and references are unique. So
  someone who has left chambers stays on the list for as long as their matters do.
- Two listed barristers whom the former names join are one person listed twice, and are refused,
  whatever titles and honours the list or the former names give them. A barrister who changes their
  name is listed once, with all of their matters under that name.
- In the list of barristers, an honour just before a bracket or at the end of one is set aside too.
  So "Asha Rao KC (2019 call)" is "Asha Rao (2019 call)", and "Asha Rao (KC)" is "Asha Rao". A word
  is always left, and honours go first, so "Mr Judge OBE" is "Judge".
- The records are refused if one barrister's second name is another's name, titles and honours
  aside. The second name counts with and without its own notes. The other's name counts with and
  without its own second names, but keeps its notes, so "Asha Rao (2019 call)" isn't "Asha Rao".
  Barristers whose second names are only indirectly linked are accepted.
- A name with no letter or digit is refused.
- A client and an opponent have one name even if punctuation splits a word of only one, as in "B.V."
  and "BV", or "Co-op" and "Coop". In a screening those are only similar.
- The inquirer's explanations are fixed sentences, which aren't censored if a party happens to be
  called, say, "Information": the gap would give the party away.
- The inquirer's command doesn't say what's wrong with a file. The officer's does.

### Barriers
- A colleague's matter doesn't count against a barrister who's in its `walled_off`, even if it would
  send them to review. That goes for an uncertain match too, since it wouldn't affect them once it
  was confirmed. It still sends the matter's own barristers to review, and the sheet asks who it is.
  Being a party (rule 2) is the one exception.
- Records that wall a barrister off from their own matter are accepted. It counts against them as
  before, even for a review, and the officer is told that the barrier has no effect.
- Under a barrister's reasons, the officer is told once of each matter that they're walled off from
  and that has a match, even a harmless one or one that was found to be different.
- `walled_off` has to name barristers as the list of barristers does. A repeated name counts once.
- Changing `walled_off` makes no answer lapse. An answer to "May this barrister act?" has no effect
  on a colleague's matter while they're walled off from it, and has again if they're taken off.

### Reviews
- A sheet's instruction has to have exactly the same name. Its clients may be in any order, and in
  any spelling that counts as the same name.
- Spellings that count as the same name share a "Who is this?", as do a party's several roles.
- A link of one likeness may also pass through notes and recorded second names. Each of those steps
  reads "looks like" too. A likeness is shown with one way to it and one way on from it.
- A link of one likeness takes the place of a roundabout one, and an answer that lists that lapses.
- A likeness between two names that the records tie to each other and to the party isn't a route.
  Nor is one that only passes through the same name with another note.
- Matches that are alike in all but their number are listed once, and share their answers.
- A question with a blank answer and a blank reason is unanswered, even if it has an author or a
  date. A reason with no answer is refused, as is an answer that lists no match.
- A lapsed answer counts again if its match goes back to just what it was.
- An answer's date has to be a real day, but may be any day.
- Two answers to one question for one match are refused even if they agree, or have lapsed.
- An answer to "May this barrister act?" lapses if the match is confirmed as something else or is no
  longer confirmed, or if the barrister is no longer listed by that name, as after taking silk.
- The question on a barrister's own lawsuits is apart from their others, even for the same match. It
  lists the names and roles under which they appear, and that answer alone lapses if those change.
- If a change of policy means that a match no longer sends a barrister to review, their answer has
  no effect on it, but hasn't lapsed. The officer's report says so.
- `worksheet` prints the answered questions first, in their order, even those that have lapsed. It
  writes the open ones afresh, so a split that has no answers is undone.
