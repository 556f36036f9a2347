# Notes

## Rules that must always hold
1. An uncertain name match goes to review, and is never silently cleared. Only the officer's answer
   to "Who is this?" settles it, and the officer's report still shows it. That answer never clears a
   link of one likeness that the officer wasn't shown.
2. A personal bar can't be cured by an information barrier. Nor does being walled off spare a
   barrister the review for a matter to which they may be a party.
3. The inquirer's explanation never contains another matter's name, parties or reference number, and
   gives no sign that there was a review. The report still lists every barrister, even one who is a
   party to another matter.
4. Nobody may act against their own current client, whatever the policy says.
5. Nobody is barred by a colleague's case or connection, unless they may be a party to that case and
   the officer bars them.
6. A party can't escape the check behind a former name or another company in its family.
7. A file that has one of the mistakes under "What's refused" in README.md is refused whole, and is
   never read as "no conflict". Other slips, such as those under "Slips that are accepted", go
   unnoticed, and can leave a barrister clear.
8. If two names match without their notes, they still match with a note on either or both. There are
   two exceptions: a name that's nothing or only "R" without its notes, and a name that itself has
   two of the words that can begin a second name, as "Aka Major Aka" does.
9. Another reading of a name only adds matches. One that's found without that reading is still
   found, and is just as certain.
10. Adding a known title before a name, or a known honour after it, never splits one barrister into
    two colleagues.
11. An answer never affects a match that it doesn't list, or one that has changed since the question
    was asked. So a sheet with no answers gives the same marks as no sheet.
12. No sheet lifts a bar, or removes the need for a barrier, that comes from a match that's certain
    without it.
13. Walling a barrister off from a matter changes nobody else's mark, and none of their own reasons
    that come from elsewhere.
14. A sheet that an earlier version printed is still accepted, and each of its answers counts while
    its match is just as it's listed.

## Other rules
README.md gives the main rules, and says what a likeness, a tie, a note and a reading are.

### The policy and the records
- The default policy isn't a statement of the Bar's code of conduct.
- A matter is still current on the day that it closes, and still recent on the anniversary that ends
  the lookback period.
- Two companies that held one name at different times are the same party.
- Someone who has left chambers stays on the list of barristers for as long as their matters do.
- In the list of barristers, an honour just before a bracket or at the end of one is set aside too.
  So "Asha Rao KC (2019 call)" is "Asha Rao (2019 call)", and "Asha Rao (KC)" is "Asha Rao".
- When one barrister's second name is held against another's name, titles and honours are set aside.
  The second name counts with and without its own notes. The other's name counts with and without
  its own second names, but keeps its notes, so "Asha Rao (2019 call)" isn't "Asha Rao".
- An instruction's client and opponent have one name even if punctuation splits a word of only one,
  as in "B.V." and "BV", or "Co-op" and "Coop". In a screening those are only similar.
- The inquirer's fixed sentences aren't censored if a party happens to be called, say,
  "Information": the gap would give the party away.

### Reading a name
- A "t/a", "aka" or the like inside brackets is read both ways: as ending with the brackets, and as
  running to the end of the name. "a.k.a" doesn't need its last dot.
- A second name can have notes of its own, and so can what R's first bracket holds, as in "R (Miller
  (a child))". R's bracket may be square, and the R may have a dot.
- A second name has only legal forms or honours however they're spelled, and even if a note follows,
  as in "Studio AKA Ltd (in liquidation)". "JP (Plumbing) Ltd" and "& Co" have other words, and are
  readings. "Sá" alone is taken for SA, and isn't.
- "Aka" and the rest may be part of a name, so a name is also read as if they began no note, and as
  if its first didn't. So "Peter Aka formerly Peter Marsh" is still like "J. P. Aka".
- Honours are set aside before titles, and a word is always left, so "Mr Judge OBE" is "Judge".
- Whether a name has a legal form is asked of each reading, so "Captain John Okafor (of Acme Ltd)"
  loses its title.
- Mr, Dr and the like are also set aside in the middle of a name, as in "The Estate of Mr Smith".
- Baron, Borough, Council, Dame, Doctor, Holding, Hon, Lady, Lord and Sá are also read as surnames.
  So "Mr Lord" is similar to every Lord, whether that's a surname or a title.
- A name that has only such words as Group, International and legal forms is similar to any name
  that has them all, apart from the form at its end. So "The Trustees" is like any trustees.
- Dotted letters that spell a legal form are read both as one and as initials. So "A.G. Smith", like
  "AG Smith", is similar to every Smith, and "Captain S.A. Okafor" still loses its title.
- Dotted letters that spell an honour are read both as one and as initials at the end of a name, and
  only as initials elsewhere. So "Okafor, J.P." is similar to every Okafor, but "J.P. Okafor" isn't.
- If a name's pieces spell several words of another, it's compared with all of those closed up, and
  with each alone. Both names may have broken words, and a leading "The" may be a piece.

### Links and routes
- A link that the clerk recorded wins over a likeness, so sister companies with similar names are
  family. Nor is a likeness shown as a route if the records tie its two names to each other and to
  the party, or if it only passes through the same name with another note.
- The second name of a party or a relative counts wherever in the former names and families it's
  written, and recorded names that share one are linked through it. It can be the tie between two
  likenesses. One that's only in the instruction is a reading of that name, and links no others.
- If the former names and families spell one name in several ways, each spelling's notes count.
- A likeness is shown with one way to it and one way on from it.

### Barriers
- A colleague's matter doesn't count against a barrister who's walled off from it, even if it would
  send them to review or the match is uncertain. Being a party (rule 2) is the one exception.
- Under a barrister's reasons, the officer is told once of each matter that they're walled off from
  and that has a match, even a harmless one or one that was found to be different.

### Reviews
- A sheet's instruction has to have exactly the same name. Its clients may be in any order, and in
  any spelling that counts as the same name.
- Spellings that count as the same name share a "Who is this?", as do a party's several roles.
- Matches that are alike in all but their number are listed once, and share their answers.
- A question with a blank answer and a blank reason is unanswered, even if it has an author or a date.
- An answer's date has to be a real day, but may be any day.
- Two answers to one question for one match are refused even if they agree, or have lapsed.
- An answer to "May this barrister act?" lapses if the match is confirmed as something else or is no
  longer confirmed, or if the barrister is no longer listed by that name, as after taking silk.
- The question on a barrister's own lawsuits is apart from their others, even for the same match. It
  lists the names and roles under which they appear, and that answer alone lapses if those change.
- While a barrier or a change of policy means that a match no longer sends a barrister to review,
  their answer has no effect on it, but hasn't lapsed. The officer's report says so.
- `worksheet` prints the answered questions first, in their order, even those that have lapsed. It
  writes the open ones afresh, so a split that has no answers is undone.
