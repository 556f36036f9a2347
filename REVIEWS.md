# Reviews

## 2027-01-07, of 63a364e
I read the code, and ran the built command on:
- about 100 pairs of names, the edges of the lookback period, odd policies and odd `walled_off`;
- files that are cut short, doubled, swapped, linked, piped, not UTF-8, or that repeat a field;
- 75,000 drawn pairs of names with and without notes, and 30,000 names of stray marks and brackets;
- 1,200 drawn sets of records, each reordered, reviewed in two rounds, and given one more barrier;
- test/large.py's records, with large instructions.

Nothing panicked, nothing leaked to the inquirer, and I found no fault in barriers or sheets.

Unless a case says otherwise, chambers is Asha Rao, Ben Cole and Clara Okafor, with the default
policy. Asha has one open matter. The instruction is dated 2027-01-07, and is for Quill Foods Ltd.

### Bugs, worst first
**1. A dot, hyphen or space inside a word hides a current client, if the other name has more words.**

| Asha's client | Opponent: all three are **clear** | Opponent: all three need review |
|-|-|-|
| E.ON Energy Ltd | EON UK plc | E.ON UK plc |
| HSBC Bank plc | H.S.B.C. | HSBC |
| Walmart Stores Inc | Wal-Mart | Walmart |
| JPMorgan Chase Bank | JP Morgan Chase | JPMorgan Chase |
| Maria DeSouza | Ms De Souza | Ms DeSouza |

The middle column should need review too. It has the same letters as the last, in spellings that a
solicitor could well send. README.md says that added words make a similar name, and SPEC.md that an
uncertain match is never silently cleared. README.md's warnings are about different words, and not
punctuation. The program finds no match, and clears Asha to oppose her own client. The family is
lost too: if her client is Npower Ltd, a subsidiary of E.ON Energy Ltd, she's clear against "EON".

**2. An instruction with many parties takes a minute or more.** With test/large.py's first records
and the first 25 companies of its group as opponents, `officer` took 89 seconds on an idle machine.
The group's parent alone takes 5, and has the same family, so seconds should do. A group action with
2,000 clients, none with a family, took 59 seconds. Each step of a review screens them all again.
README.md's account of the time doesn't mention the number of parties.

**3. A trading name is dropped if its entry has an empty list.** Asha's client is Bright Sparks, the
opponent is Acme Ltd, and the records have:

    "former_names": [{"name": "Acme Ltd t/a Bright Sparks", "formerly": []}]

All three should need review, as they do with `"formerly": ["Old Ltd"]`, since NOTES.md says that a
trading name counts "wherever in the former names and families it's written". Or else the entry is a
slip, which rule 7 refuses. The records are accepted, and all three are clear. The same goes for a
`parent` of that name with `"subsidiaries": []`.

**4. A note can hide a match if a name has "Aka" twice.** This is contrived. Against "Aka Zenith",
a client "Aka Major Aka" sends all three to review. By rule 8, so should "Aka Major Aka formerly
Vulcan Pumps Ltd", but all three are clear.

### Gaps for the owner to decide
These look deliberate, or no rule forbids them. I saw each, and each could hurt.
- **One person listed twice can now go from barred to clear.** "Asha Cole (formerly Rao)" is accepted
  beside "Asha Rao", and needs a barrier to oppose her own client. Once the clerk records that
  barrier, she's clear. If the bar is a financial interest, she's clear at once. README.md says only
  that a bar becomes a barrier. "A. Rao", "Rao, Asha" and "Asha Rao KC (Hon)" are accepted too.
- **An arbitrator's colleagues are clear to appear before them.** Asha's open matter has both sides
  as `interested`, as README.md advises. Asked to act for one against the other, Ben and Clara are
  clear, with no barrier.
- **A matter may have one name as both client and opponent,** though an instruction may not. If the
  opponent's name was pasted over the client's, everyone is clear to oppose the real client.
- **An instruction may oppose its own client under a former name.** If Zenith Marine Ltd, the
  opponent, was formerly Quill Foods Ltd, the officer isn't told.
- **A second name in a matter links no other matter.** Ben's old client is "Zenith Marine Ltd
  (formerly Harcourt Ltd)", and Asha's is Harcourt Ltd. Against Zenith Marine Ltd, Asha is clear.
- **A joint venture doesn't link its owners,** as in README.md's Acme and Orbit, where all are clear.
- **These pairs don't match, and everyone is clear.** README.md gives the first four.

  | | |
  |-|-|
  | Brigadier John Okafor | General John Okafor |
  | Jane Okafor FRS | Jane Mary Okafor |
  | AJP Taylor | Alan Taylor, or even Alan John Percivale Taylor |
  | BP plc | British Petroleum |
  | HMRC | Commissioners for HM Revenue and Customs |
  | John Smith and 2 others | John Paul Smith |
  | R (Miller and Cherry) | Gina Miller |
  | Bob Smith | R. Smith |
  | Mohammed Ali | Muhammad Aly |
  | Zenith Limted | Zenith Marine Ltd |
- **An answer outlives a change of opponent.** Asha's client is a witness, and the officer answers
  `may_act`. With another opponent under the same instruction name, that sheet still clears her.

## 2027-01-07, second review, of 607327a
The code hasn't changed since the review above, so its findings stand, and the same defaults apply.
I read the code, and tried:
- a party that reaches one record in two ways, answers that contradict each other, and records or
  dates that change after an answer;
- second names in the former names and families, circular families, and a barrister who's a party;
- about 125 more pairs of names, in both directions: acronyms, abbreviations, accents and nicknames;
- 6,000 drawn sets of former names and families, each given one more entry and searched from both
  ends. No match was lost, and only joint ventures made the two ends differ;
- odd dates and numbers, nulls, a byte order mark, deep nesting, and control characters in a name;
- a client with 5,000 matters through a whole review, 4,000 companies named "Acme (No. n) Ltd", a
  chain of 1,000 former names, and a name of 100,000 words. No run took over 3 seconds;
- README.md's library example, and answering a sheet from code.

Nothing panicked. I found one bug.

### Bug
**1. "Who is this?" can hide the link that matters, so a true answer clears a real conflict.**
Asha's client is Orbit plc, the opponent is "Zenith Marine", and the records have:

    "families": [{"parent": "Orbit plc", "subsidiaries": ["Zenith Marina Ltd", "Zenith Marine Ltd"]}]

The sheet has one question, with one match, whose route is "looks like Zenith **Marina** Ltd", "is a
subsidiary of Orbit plc". Zenith Marine Ltd is nowhere in the sheet or the officer's report. The
officer finds that the opponent isn't the marina, and answers `different`. All three are then clear,
and Asha may oppose her current client's subsidiary. With the two subsidiaries listed the other way
round, the sheet names Zenith Marine Ltd.

The officer should be shown the likeness to Zenith Marine Ltd before anyone is cleared, in either
order. By SPEC.md and rule 1, an uncertain match is never silently cleared, and nobody saw this one.

A former name is hidden in the same way, with no order to change. Asha's client is Zenith Tankers
Ltd, the opponent is "Zenith Ltd (in liquidation)", and the records have:

    "former_names": [{"name": "Zenith Ltd", "formerly": ["Zenith Tankers Ltd"]}]

The sheet and the report say only "looks like Zenith Tankers Ltd", and are byte for byte what they
are without that entry. They should say that Zenith Ltd was formerly her client: against plain
"Zenith Ltd" she's barred. If the officer answered `different` before the clerk recorded the former
name, nothing lapses and nothing more is asked, and Asha stays clear to oppose her own current client.
The same goes if Zenith Ltd is recorded as her client's parent.

### Gaps for the owner to decide
These look deliberate, or no rule forbids them. I saw each, and each could hurt.
- **A barrister's own lawsuit counts as a colleague's matter.** Asha's client is Ben Cole himself,
  against Zenith Marine Ltd. Asked to act for Zenith Marine Ltd, his own opponent, Ben needs only a
  barrier, and is clear once he's walled off. The officer's report doesn't say that he's a party.
- **A recorded second name is lost if "Ltd" is left off.** A subsidiary is listed as "Acme Ltd t/a
  Bright Sparks", and Asha's client is Bright Sparks. She needs review against "Acme Ltd", but is
  clear against "Acme" or "Acme Ltd in liquidation". The same goes for "formerly". Nor do two second
  names in one name match, as in "Acme Ltd (formerly Harcourt Ltd) t/a Bright Sparks". This follows
  NOTES.md's rule on two similar names, but README.md doesn't warn the clerk.
- **Answers may contradict the former names.** Ben's client, Zenith Marine Ltd, was formerly Asha's
  client, Harcourt Ltd. For the opponent "Zenith Marine", `same_party` for his and `different` for
  hers are accepted with no warning. He's barred, and she needs only a barrier.
- **The officer's `barred` can lapse into clear overnight.** The opponent was a witness in Asha's
  matter, which closed on 2021-01-07, and the officer bars her. With the instruction dated a day
  later, she's clear. The officer's report does list the answer as lapsed.
- **An instruction needs no opponent.** Asha's client is Zenith Marine Ltd. If "Quill Foods Ltd v
  Zenith Marine Ltd" leaves that party out, or enters it as a second client, all three are clear.
- **Acronyms have limits that README.md doesn't give.** An earlier ticket left acronyms as built.

  | Opponent | Asha's client: all need review | Asha's client: all are **clear** |
  |-|-|-|
  | BOC | Bank of China | Bank of China Ltd |
  | BoS | Bank of Scotland | Bank of Scotland plc |
  | IBM UK Ltd | International Business Machines Ltd | International Business Machines UK Ltd |
  | MoD | Ministry of Defence | UK Ministry of Defence |
- **These pairs don't match either.**

  | | |
  |-|-|
  | Jenny, Cathy, Debbie or Danny Smith | Jennifer, Catherine, Deborah or Daniel Smith |
  | Smith Bros Ltd | Smith Brothers Ltd |
  | Dept for Transport | Department for Transport |
  | 3 Rivers Ltd | Three Rivers Ltd |
  | Allianz SE | Allianz Insurance plc |
  | Mr Justice Smith | Sir John Smith |
  | Jane Smith (née Jones) | Jane Mary Jones |
  | Acme Ltd (formerly called Harcourt Ltd), or "previously" | Harcourt Marine Ltd |
- **One party with a common name can be slow.** With test/large.py's matters, and 200 groups of 25
  that each have a "… Capital Ltd", the opponent "Capital Group Ltd" took 35 seconds. README.md does
  say that the time grows with the families of look-alikes.
