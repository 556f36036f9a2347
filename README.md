# Chambers Conflict Check

Barristers in a chambers share clerks but practise independently. When a new instruction comes in,
this program compares its parties with every barrister's earlier cases and personal connections, and
gives each barrister one of four marks.

| Mark | What it means |
|-|-|
| **clear** | The check found nothing to prevent them from acting. |
| **needs a barrier** | They can act once they're locked out of a colleague's information. |
| **needs review** | The conflicts officer has to look further before anyone can answer. |
| **barred** | They can't act. |

The conflicts officer gets a full, confidential report, and settles each review by answering a sheet
of questions. The inquirer, who offered the instruction, gets only the marks. Before you rely on a
mark, read [When "clear" may be wrong](#when-clear-may-be-wrong).

## What the clerk supplies
You supply two JSON files: the chambers' records, and the new instruction. Start by copying the two
in demo/. A field that's marked `?` below can be left out.

| In the records | What it holds |
|-|-|
| `barristers` | Each has a `name` and `connections`?. A connection has a `name` and a `tie`, which is `financial`, `office`, `relative` or `social`. |
| `matters` | Each has a `reference`, a `name`, its `barristers`, its `parties`, the date that it `closed`? and the barristers who are `walled_off`? from it by a barrier. |
| `former_names`? | Each has a `name`, and the list of what it was `formerly`. |
| `families`? | Each has a `parent` company and its `subsidiaries`. List a subsidiary as a parent to go deeper. |
| `policy`? | This changes the marks that are given by default. See [The policy](#the-policy). |

The instruction has a `name`, the `date` to screen it as of, and `parties`, of whom at least one is
a client. A party has a `name` and a `role`, which is `client`, `opponent`, `witness` or `interested`.

- **List each barrister once,** and write their name the same way in every matter. Otherwise their
  own matters count as a colleague's.
- **When someone takes silk,** gains any title or changes their name, change their one entry in
  `barristers`. Then change each of their matters, open or closed, and each `walled_off`, to match.
- **If two barristers share a name,** tell them apart by a middle name or a remark in brackets, as in
  "Asha Meena Rao KC" or "Asha Rao (2019 call)".
- **If members of chambers were on both sides of a case,** enter a matter for each side.
- **An arbitrator or a mediator** enters both sides as `interested`.

## Running a screening
Build the command, and then ask it for either report.

    stet build
    tmp/main officer demo/records.json demo/instruction.json
    tmp/main inquirer demo/records.json demo/instruction.json

The officer's report lists each *match*, which is a place in the records where one of the parties
appears or may appear. Under each is its *route*, which leads from the party's name to the recorded
one. Then come each barrister's mark and the reasons for it.

    [1] Zenith Shipping Ltd (opponent): same party
      Zenith Shipping Ltd was formerly Harcourt Marine Ltd
      Harcourt Marine Limited: client in 2026/114, The Northern Star (Asha Rao KC; open)
    …
    Asha Rao KC: barred
      [1] barred: own matter 2026/114: acting against a current client

The inquirer's report has one fixed sentence for each mark.

    Asha Rao KC: barred
      This barrister is unable to act. We can't give the reason.

It lists every barrister, even one who is a party to another matter, since a gap would give them
away. So such a barrister's name is there, though nothing says that they're a party.

The command exits with 0 after any report, 1 for a mistake in a file, 2 for a wrong command line or
a file that can't be read, and 3 if output was lost.

## Running a review
In the demo, Ben Cole and Clara Okafor need review.

**1. Print the sheet.** It's as confidential as the officer's report.

    tmp/main worksheet demo/records.json demo/instruction.json > sheet.json

It has two questions. This is the first, on fewer lines than it's printed on:

    {
      "question": "Who is this? The instruction has Catherine McDonald, and the records have …",
      "about": "identity",
      "matches": [{
        "party": "Catherine McDonald", "role": "witness", "certainty": "uncertain",
        "route": ["looks like Kathryn MacDonald"],
        "recorded_name": "Kathryn MacDonald",
        "source": {"matter": {"reference": "2023/052", "matter_name": "Re Whitlock Dredging",
                              "closed": "2024-03-28", "role": "opponent"}},
        "barristers": ["Ben Cole"],
        "concern": "a party to a current or recent matter is involved"
      }],
      "choices": ["different: …", "same_party: …", "same_family: …"],
      "answer": "", "author": "", "date": "", "reason": ""
    }

**2. Fill in the four blanks** of each question that you can answer, and save the file. A question
that's left blank changes nothing.

    "answer": "same_party", "author": "Jo Hart", "date": "2027-01-08",
    "reason": "The solicitors confirm that she is one person."

The second asks whether Clara Okafor may act, since she has an interest in the opponent's parent.
Say that it's a tiny holding, and answer `may_act`.

**3. Print the sheet again,** since an answer can raise another question. Write it to a new file, or
the shell will empty the old one before it's read.

    tmp/main worksheet demo/records.json demo/instruction.json sheet.json > sheet2.json

Both answers are kept, and a third question asks whether Ben Cole may act, now that the witness is
known to be his former opponent. Answer `may_act` in sheet2.json. The review is finished when no
question is blank.

**4. Give the sheet to either report.**

    tmp/main officer demo/records.json demo/instruction.json sheet2.json
    tmp/main inquirer demo/records.json demo/instruction.json sheet2.json

Asha Rao KC is still barred, and the other three need a barrier because of her matter. The inquirer
gets those marks in the usual words, with no sign of a review. The officer sees each answer beside
its match:

    [3] Catherine McDonald (witness): same party
      Catherine McDonald looks like Kathryn MacDonald
      Kathryn MacDonald: opponent in 2023/052, Re Whitlock Dredging (Ben Cole; closed 2024-03-28)
      Who is this? same_party (Jo Hart, 2027-01-08): The solicitors confirm that she is one person.
      May Ben Cole act? may_act (Jo Hart, 2027-01-08): …

## Recording a barrier
In the demo, Dafydd Pryce needs a barrier because of Asha Rao's matter. Once he's locked out of its
papers, add him to that matter's `walled_off` in the records, and run the check again.

    "reference": "2026/114",
    "barristers": ["Asha Rao KC"],
    "walled_off": ["Dafydd Pryce"],

That matter's matches no longer count against him, so his mark comes from his other reasons, and he
has none. The inquirer is told that he's clear, in the usual words. The officer's report still lists
the match, and says:

    Dafydd Pryce: clear
      no match affects this barrister
      walled off from 2026/114

- Write names as in the list of `barristers`. One that's repeated counts once.
- Each matter has its own list. A connection has none, so a colleague's still counts.
- **No barrier cures a barrister's own conflict.** If a matter walls off one of its own barristers,
  it counts against them as before, and the officer's report says that the barrier has no effect.
- A sheet doesn't ask whether a barrister may act because of a match that no longer counts against
  them. Changing `walled_off` makes no answer lapse.

## How names are matched
A match is of one of three kinds. The first two are *certain*.
- **The same party** has the same name, apart from case, accents, most punctuation and spellings
  such as Ltd for Limited, or is joined to it by former names.
- **A company in the same family** owns the party, is owned by it or shares an owner with it, at any
  depth. It counts as the party, except that a bar becomes a review unless the policy has
  `"family_can_bar": true`.
- **An uncertain match** rests on two names that are only similar. It sends the record's own
  barristers to review, and any colleague whom it would affect if it were confirmed.

### Similar names
Names are similar if they differ by typos, some spellings that sound alike, initials, common
nicknames, acronyms, another word order, or added words, titles or legal forms.
- A dot, hyphen or space inside a word hides no match, so long as the pieces spell a word of the
  other name exactly. So "Wal-Mart" is like "Walmart Stores Inc".
- Bros, Dept, Mgmt and Svcs are like Brothers, Department, Management and Services.
- Initials that are run together count if there are two, or three with no vowel. So "JR Hartley" is
  like "John Hartley".
- An acronym of two letters only stands for a name with a legal form. So "BP plc" is like "British
  Petroleum plc".

### Notes and second names
Court papers often put a *note* beside a name, as in "Acme Ltd (in liquidation)". A note may give a
*second name*, as in "Acme Ltd t/a Bright Sparks". So a name has several *readings*: as it's written,
without its notes or titles, and as each of its second names.

If any reading of one name is the same as or similar to any reading of the other, the two are at
least an uncertain match. That goes for connections, former names and families too. The other
readings never make two names the same party, so they bar nobody, and reports show names as they
were written.
- Anything in round or square brackets is a note. A bracket that's never closed runs to the end.
- "t/a" or "trading as", in any case, begins a note that runs to the end. The trading name after it
  is also a reading of its own.
- When more words follow, so do "t/as", "aka", "a.k.a.", "also known as", "formerly", "formerly
  known as", "on the application of" and "oao", in brackets or out. Only whole words count.
- In the former names and families, a name's second names are all linked as former names would be,
  but only as uncertain matches. If a subsidiary is "Acme Ltd t/a Bright Sparks", "Acme" may be
  Bright Sparks. To record no more than that, give the name an entry with an empty list.
- In a name that begins with "R" and then a bracket, what that first bracket holds is a reading too,
  so "R (Miller)" is like "Gina Miller". No other bracket is a reading.
- A reading that would be empty, or only "R", isn't used. So "R (Miller)" isn't like "R (Okafor)".
- Nor is a second name that has only legal forms or honours. So "Studio AKA Ltd" isn't like
  every Ltd.
- MBE, OBE, CBE, DBE, KBE, MP, JP, PhD and FRCS at the end of a name are set aside, as KC is. They
  may have dots, as in "K.C." and "Ph.D.".
- Captain, Major, Colonel, Sergeant, Inspector, PC, DC, Councillor, Cllr and Judge at the start are
  set aside, as Dr is. Neither these nor the honours are set aside from a name with a legal form,
  such as "Major Foods Ltd".
- A legal form is also known when it's written with dots, as in "B.V." and "S.p.A.". The forms are
  Ltd, plc, LLP, LLC, LP, CIC, Inc, Corp, Co, GmbH, AG, SA, SARL, SpA, BV, NV, Pty and Pte.

### Links through the records
A route is made of steps. A *tie* is a step that the clerk recorded, from a name to a former name, a
parent or a subsidiary, or back. A *likeness* is a step between two similar names. This route has two
likenesses, and a tie after each:

    Zenith looks like Zenith Ltd, which was formerly Harcourt Ltd, which looks like Harcourt plc,
    which is a subsidiary of Orbit plc

A link may have any number of ties, and up to two likenesses if a tie comes between them. A step
between names that differ only in their notes, or to a recorded second name, also reads "looks like".
It makes the match uncertain, but doesn't count toward the two.

**An uncertain match shows a route for every link of one likeness.** If Orbit plc owns Zenith Marina
Ltd and Zenith Marine Ltd, "Zenith Marine" has two routes to Orbit. The report has a line for each,
and the sheet has the rest under `other_routes`. It's one question, so answer `different` only if
none of them holds.

## The policy
A matter is *current* until it has closed, *recent* for `lookback_years` more (6 by default), and
then *past*. These are the default marks for a certain match. A barrister gets their most serious
one, and review outranks a barrier.

| Concern | The party | Own | Colleague's |
|-|-|-|-|
| (fixed) | is now the opponent, and is a current client | barred | barrier |
| `against_recent_client` | is now the opponent, and is a recent client | barred | barrier |
| `against_past_client` | is now the opponent, and is a past client | review | clear |
| `for_current_opponent` | is now the client, and is a current opponent | review | barrier |
| `current_client_involved` | is now a witness or interested, and is a current client | review | barrier |
| `former_client_involved` | the same, of a recent or past client | review | clear |
| (fixed) | is the client again, or the opponent again | clear | clear |
| `other_involvement` | is in a current or recent matter in any other way | review | clear |
| (fixed) | is in a past matter in any other way | clear | clear |
| (fixed) | is the barrister | barred | barrier |
| `office_held` | is a connection by `office` | barred | barrier |
| `financial_interest`, `relative` | is a `financial` connection, or a `relative` | barred | clear |
| `social_tie` | is a `social` connection | review | clear |

To change a row, name it in the policy. `own` is `needs_review` or `barred`, and `colleague` is
`clear`, `needs_barrier` or `needs_review`.

    "policy": {"lookback_years": 10, "relative": {"own": "barred", "colleague": "needs_barrier"}}

### A barrister's own lawsuit
If a party to a current or recent matter, in any role, has a barrister's name or a similar one, every
match in that matter sends that barrister to review, unless it's answered `different`. That's besides
their other reasons, whether or not the roles clash, and even if they're walled off. Their former
names and recorded second names count as theirs, but a company in their family doesn't. Nobody else's
mark changes, and the inquirer gets the usual words. The officer sees:

    Ben Cole: needs review
      [1] needs review: colleague's matter 2026/1: Ben Cole may be a party, as Mr Benjamin Cole (client)

## The officer's questions
| Question | Asked of | Answers |
|-|-|-|
| Who is this? | one party's uncertain matches to one recorded name | `different`, `same_party`, `same_family` |
| May this barrister act? | their own certain or confirmed matches that send them to review | `may_act`, `barred` |
| May this barrister act? | the same, of their colleagues' matches | `may_act`, `needs_barrier` |
| May this barrister act? | certain or confirmed matches in a matter to which they may be a party | `may_act`, `barred` |

- A match that's `different` affects nobody. A confirmed one goes by the policy, so it may bar, or
  still call for review. No answer adds a former name or a family tie, so matches to a look-alike's
  relatives have their own questions.
- "May this barrister act?" isn't asked of someone who is barred. Its answer replaces those reviews
  for that barrister alone, whose mark is still their most serious reason.
- **To answer a question's matches differently,** copy it, and keep each match in just one copy.
- **To tell apart two people with one name,** give the party a note, and then answer. An identical
  name is the same party, and no sheet can say otherwise. So enter "John Smith (born 1961)", which
  makes the match uncertain, and answer `different`. For a client, do that before you print a sheet.

### When the facts change
An answer covers only the matches that it lists, as they stood. It lapses for a match that's gone,
whose concern has changed, or whose entry under Matches has changed in more than its number, as when
it gains a route. A changed or new match is unanswered, and the answer still counts for its other
matches. The officer's report lists what has lapsed. `worksheet` keeps such an answer, and marks it
`lapsed`. It counts again if its match goes back to just what it was.

## What's refused
A file with one of these mistakes gives no marks at all. The officer is told what's wrong, and the
inquirer gets fixed words. Any file is refused if it's malformed, lacks a field or has an unknown
one, or has a party's or a barrister's name with no letter or digit.

**The records** are refused if:
- they list no barrister, or two matters have the same reference;
- a matter has no party or no barrister, or names or walls off a barrister who isn't in the list;
- a matter has an opponent but no client, however long ago it closed;
- two barristers have the same name, or are joined by former names, once the known titles at the
  start and the known honours at the end are set aside;
- one barrister's second name is another's name, as with "Asha Cole (formerly Asha Rao)" beside
  "Asha Rao KC".

The known titles are Mr, Mrs, Ms, Miss, Mx, Dr, Doctor, Prof, Professor, Sir, Dame, Lord, Lady,
Baron, Baroness, Rev, Hon and Messrs, and the ranks Captain, Major, Colonel, Sergeant, Inspector,
PC, DC, Councillor, Cllr and Judge. The known honours are KC, QC, MBE, OBE, CBE, DBE, KBE, MP, JP,
PhD and FRCS, with or without dots. Any other word, such as "Brigadier" or "SC", makes another
person. So does a known one in the middle of a name, as in "Ben Major Cole" or "Ben Cole KC Jr".

**An instruction** is refused if it has no client, or if a client and an opponent have the same name,
apart from case, accents, punctuation and spellings such as Ltd for Limited.

**A sheet** is refused if:
- it was made for an instruction with another name or other clients;
- an answer isn't one that its question offers, or has no author, date, reason or match;
- one question is answered twice for the same match;
- it gives a reason without an answer.

## When "clear" may be wrong
These are the program's known limits. It gives no warning of them unless one is mentioned here.

### Slips that are accepted
- **One person who is listed twice can come out clear.** "A. Rao", "Rao, Asha", "Asha Rao KC (Hon)"
  and "Asha Cole (formerly Rao)" are all accepted beside "Asha Rao". So are two barristers who share
  a second name, or where only the former names join one's second name to the other. The second
  entry counts as a colleague. It needs only a barrier to oppose her own client, is clear once that's
  recorded, and by default is clear of her financial interests and relatives at once.
- **A matter may have one name as both its client and its opponent.** If the opponent's name was
  pasted over the client's, everyone is clear to oppose the real client.
- **An instruction may have no opponent.** If the opponent is left out, or is entered as a second
  client, its own barristers are clear.
- **An instruction may oppose its own client** under a former name or a similar one, or as a company
  in its family.
- **A matter's reference may be empty,** which makes it hard for the officer to trace.
- **A closing year may be a slip, such as 0226.** The matter then counts as past, so a bar becomes a
  review, and colleagues are clear.

### Names that are missed
A name that's different enough is missed, and everyone is then clear. Translations and other
alphabets aren't recognized, and none of these pairs match. If you know of such a pair, list one as
a former name of the other. Put unusual titles and honours in brackets, or leave them out.

| What hides it | One name | The other |
|-|-|-|
| An acronym | BOC | Bank of China Ltd |
| | BoS | Bank of Scotland plc |
| | MoD | UK Ministry of Defence |
| | HMRC | Commissioners for HM Revenue and Customs |
| | IBM UK Ltd | International Business Machines UK Ltd |
| | BP plc | British Petroleum |
| Initials | AJP Taylor | Alan Taylor, or Alan John Percivale Taylor |
| | R. Smith | Bob Smith |
| A nickname | Jenny, Cathy, Debbie or Danny Smith | Jennifer, Catherine, Deborah or Daniel Smith |
| A spelling | Mohammed Ali | Muhammad Aly |
| | 3 Rivers Ltd | Three Rivers Ltd |
| | Zenith Limted | Zenith Marine Ltd |
| | Wal-Mart | Walmark Stores Inc |
| Other words added to each name | Brigadier John Okafor | General John Okafor |
| | Mr Justice Smith | Sir John Smith |
| | Jane Okafor FRS | Jane Mary Okafor |
| | Allianz SE | Allianz Insurance plc |
| | John Smith and 2 others | John Paul Smith |
| | R (Miller and Cherry) | Gina Miller |
| A second name that isn't found | Jane Smith (née Jones) | Jane Mary Jones |
| | Acme Ltd (formerly called Harcourt Ltd), or "previously" | Harcourt Marine Ltd |
| "Aka" twice, and then a note | Aka Major Aka formerly Vulcan Pumps Ltd | Aka Zenith |

### Links that aren't followed
- **A second name that's only in a matter links no other matter.** Say that Ben's old client is
  "Zenith Marine Ltd (formerly Harcourt Ltd)", and Asha's is Harcourt Ltd. She's clear against Zenith
  Marine Ltd until that's recorded in `former_names`. The same goes for one that's only in a
  connection.
- **A joint venture doesn't link its owners,** even if it looks like one of them. If Acme Ltd and
  Orbit plc own Acme Shipping Ltd, Orbit's barristers are clear to oppose Acme Ltd. Acme's need
  review to oppose Orbit, but only because their client looks like Orbit's subsidiary.
- **A link with three likenesses, or two in a row,** isn't found.
- **By default, an arbitrator's colleagues are clear to act in that same dispute,** with no barrier.
  The policy's `other_involvement` can change that.
- **A lawsuit of a barrister's company** doesn't count as their own.

### Answers that can mislead
- **An answer can outlive a change of opponent.** If Asha's client is a witness and the officer
  answers `may_act`, that sheet still clears her when the same instruction has another opponent.
- **Answers can contradict the former names.** If Zenith Marine Ltd was formerly Harcourt Ltd, a sheet
  may say that "Zenith Marine" is the `same_party` as one and is `different` from the other.
- **Even `barred` can lapse into clear** when a matter passes the lookback period. The officer's
  report does list the answer as lapsed.
- **`different` also clears links of two likenesses that weren't shown.** At most one of those is
  shown, and none if the match has a link of one likeness. Where notes and ties already join two
  names, another way past several notes may not be shown either.

### Time and size
The time grows with the number of matters, with the number of parties, and with the size of each
party's family and of the families of similar names. Each step of a review screens them all again.
These times are for test/large.py's records, which have 120 barristers and 50,000 matters.
- One opponent with a family of 500 companies takes about 6 seconds and 400 MB, or 14 seconds and
  770 MB with a note beside every recorded party.
- **An instruction with 25 companies of that group took about two minutes, and so did one with 2,000
  clients.**
- A common name can be slow by itself. With 200 groups of 25 that each had a "… Capital Ltd", the
  opponent "Capital Group Ltd" took 35 seconds in one trial, and 90 in another.
- A sheet that asks all 120 barristers about each of 600 matches adds under a second and about 75 MB.
- Each 100,000 names in `walled_off` add about a third of a second and 120 MB.
- A party that looks like 500 companies in one family has 500 routes to each match there. For 1,000
  such matches, that adds half a second, and makes a report of 37 MB.

## The library
The command only reads files and prints. The rules are in a library, in src/conflicts/, which
AGENTS.md maps out. A module in src/ can call it like this:

```stet
import ./conflicts/chambers { Chambers }
import ./conflicts/inquirer
import ./conflicts/records { Instruction }
import ./conflicts/screening

pub fn reply(records_json: [u8], instruction_json: [u8]) -> Text {
  checked = Chambers.from_json(records_json)  // Or Chambers.new, from values. It can be reused.
  screened = screening.screen(checked, Instruction.from_json(instruction_json))
  inquirer.report(screened)
}
```
To make an instruction from values, pass an `Offer` to `Instruction.new`. It and `Chambers.new`
refuse the same slips as the command, and a `Matter` has `walled_off` too. `screened.verdicts` has
each barrister's `status` and `reasons`. For one barrister's words, call
`officer.explanation(screened, verdict)` or `inquirer.explanation(verdict.status)`. A screening, a
sheet, and any failure to read a file are confidential.

For a review, with the modules `worksheet` and `sheets`:

```stet
sheet_json = worksheet.form(screened).to_json()
// … the officer fills it in …
reviewed = screening.review(checked, instruction, Sheet.from_json(filled_json))
```
`reviewed` is a screening too, so it goes to either report, or to `worksheet.form` again. To answer
from code, fill in the form's `questions` and pass it to `Sheet.new`. A match's `certainty()` takes
the officer's answer into account, and `lapses.standings(reviewed)` says what has lapsed.

## What's proved
These rules are proved for any records and any policy. They rest on two things that are only tested:
- **Which names are the same or similar.** If the check doesn't see that two names are alike, it
  finds no match, and no rule below stops a barrister from being marked clear.
- **The policy's table and the lookback period.** The bar on opposing a current client is proved.
  That the other rows give the marks shown, such as a bar for a recent client, isn't.

These are the rules on finding matches:
- Every party is looked for in every matter and connection, and among the barristers.
- Former names and families are followed to any depth, so a party is matched under each of its names
  and as each company in its family. Until the officer answers, a match is certain just when the
  names are the same, or the former names and families join them.
- A name is matched if it's similar to the party's, or to any recorded name in the party's family.
  If that look-alike is outside the family, its own former names and family are matched too, and so
  are names similar to those.
- Every match is of a real matter, connection or barrister, and has that record's own barristers and
  whoever is walled off from it.

These are the rules on marks, when there is no sheet:
- Every barrister gets one mark. Their reasons are the matches that affect them: each once by the
  policy, and once if they may be a party to its matter. Their mark is that of the most serious
  reason, and is clear just when there's none.
- If the opponent is a current client, under any recorded name, that client's barristers are barred.
  If it's in that client's family, they at least need review. That's so even if they're walled off.
  Either way, no colleague is clear unless they're walled off from that matter.
- A barrister needs review or is barred if a party matches them or one of their connections, or if a
  match in their own matter is uncertain or raises a concern. A barrier is never enough.
- The same goes if a current or recent matter has a match, and has a party with their name, a former
  one or one that's similar to their listed name. That's so even if they're walled off.
- A colleague needs review or is barred if an uncertain match would affect them once confirmed.
- A barrister is only barred if a party is that barrister, is their own connection or is in their
  own matter, or with `family_can_bar`, is in the family of one of those. A similar name never bars.
- A colleague's matter is never a reason for a barrister who's walled off from it, except that they
  may be a party to it.
- Walling a barrister off from a matter changes nobody else's mark. That barrister keeps every reason
  that comes from elsewhere, from a matter of their own or from being a party, and gains none.

These hold with any sheet that's accepted:
- It was made for an instruction with this name and these clients. The other parties and the date
  may have changed.
- The matches are the ones found without it. An answer only counts for a match that it lists with
  the same party, role, certainty, routes, recorded name, source, barristers and concern. Any other
  match means just what it did. Putting the routes and the concern into words is only tested.
- Every bar and need for a barrier that's found without the sheet is still a reason, and a
  barrister's mark is still that of their most serious reason.
- If it has no answers, the marks are the same as without it. Which questions count as blank is only
  tested.
- Nobody is barred by a colleague's match, or given a barrier for their own. A colleague's matter is
  still no reason for someone who's walled off from it. For both, being a party to the matter, or
  perhaps being one, counts as a reason of their own.

Within those limits, what an answer does to the matches that it lists is only tested. That includes
that a confirmed match goes by the policy, and that one barrister's `may_act` clears nobody else.

With a sheet or without, the inquirer's report depends on the barristers' names and marks alone, so
nothing in it is taken from a matter or an answer's words. The inquirer's command prints that report
unchanged. Its message for a mistake in a file is one of three fixed sentences, but that no details
are printed beside that message is only tested.

These are the rules on names, and on files once they've been read:
- Two names that are similar as they're written stay so, however else they can be read.
- Two similar names that have no notes stay similar when notes are added, unless one is only "R".
  That's proved where the notes are found and set aside correctly. Finding them is only tested.
- An instruction is accepted, with nothing dropped, just when no client has an opponent's name.
- Records are accepted, with nothing dropped, just when all of these hold:
  - They list a barrister, and no reference is repeated.
  - No barrister is listed twice by one name, by a former name or by a second name, with or without
    titles and honours. Finding the titles, honours and second names is only tested.
  - Every matter has a party, a barrister, and a client if it has an opponent. It names only listed
    barristers, in `walled_off` too.

The claims on a screening are in guarantees.stet and on `screen`. Those on a sheet are in
safeguards.stet and on `review`. The one that compares screenings with and without a barrier is in
barriers.stet.

## What's only tested
Many tests draw names and records at random. Some compare whole screenings and reviews with a slow,
plain model, which draws every role, shared matters, barristers who are parties, trading names,
barriers and changed policies.

- **Which names are the same or similar** is a judgment, and is tested on examples.
- **Finding notes, second names, R's applicant, titles, honours and dotted legal forms** is tested by
  adding them at random to names that match. Words are broken up and shortened in the same way.
  Another test checks that a second name of only legal forms or honours isn't a reading.
- **Titles and honours on barristers** are drawn too, to check that none splits one barrister in two
  or makes one of two.
- **Other readings only add matches** to a whole screening. Drawn records are screened both with them
  and without.
- **Recorded second names** link all that former names would. Drawn records are searched both ways.
- **Links past two likenesses,** from either end, and to a trading name that only the former names or
  families give, are tested on drawn chains.
- **The policy's table and the lookback period** are compared with the model, match by match and
  reason by reason. That also shows that there are no needless uncertain matches. It's done again
  with notes all through the records, to check that none hides a match.
- **The routes that are shown** are compared with the model, with notes and without, to check that
  every link of one likeness has a true one.
- **A barrister's own lawsuit** is found by a likeness to a former name or by a recorded second name,
  and is found for nobody else. The answer lapses if they come to be named another way.
- **Reviews** are compared with the model while the records, the policy and the date change, with
  answers to questions that weren't asked too. That covers which questions are asked, what each
  answer does, what has lapsed, and that a sheet is accepted as it was printed. Two rounds of answers
  leave nobody in review.
- **With a sheet, a barrier** changes no other mark or reason, and makes no answer lapse. Drawn
  reviews are run with and without one more barrier.
- **Examples** cover reading the files, a sheet's mistakes, a sheet in an earlier layout, an empty
  `walled_off`, the words of each report, and this page's review and barrier.
- **Size** is tested by test/large.py, which runs the built command on 50,000 matters.
