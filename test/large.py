#!/usr/bin/env python3
# Screens an instruction against decades of a large chambers' work: 120 barristers, 50,000 matters
# and a family of 500 companies with similar names. A few conflicts are planted among them.
import json, os, random, subprocess, time
from concurrent.futures import ThreadPoolExecutor

rng = random.Random(1)


def word():
    # The planted names are made of other letters, so no filler can be mistaken for one.
    return "".join(rng.choice("bdglmnprt") + rng.choice("aeiou") for _ in range(4)).title()


def filler():
    return f"{word()} {word()}" + rng.choice(["", " Ltd", " Holdings plc"])


def matter(reference, barrister, client, opponent, closed=None):
    parties = [{"name": client, "role": "client"}, {"name": opponent, "role": "opponent"}]
    parties.append({"name": filler(), "role": "witness"})
    return {"reference": reference, "name": f"{client} v {opponent}", "barristers": [barrister],
            "parties": parties, "closed": closed}


barristers = [f"{word()} {word()}" for _ in range(120)]
group = [f"Wyvex {word()} Ltd" for _ in range(500)]
matters = [matter(f"F-{n}", rng.choice(barristers), filler(), filler(), f"{1997 + n % 30}-06-01")
           for n in range(50_000)]
matters += [
    matter("SECRET-1", barristers[0], "Foxwysk Ltd", filler()),
    matter("SECRET-2", barristers[1], group[499], filler(), "2025-01-01"),
    matter("SECRET-3", barristers[2], "Jocsyn Hawkes", filler(), "1998-01-01"),
]
rng.shuffle(matters)
records = {
    "barristers": [{"name": name} for name in barristers],
    "matters": matters,
    "former_names": [{"name": filler(), "formerly": [filler()]} for _ in range(2_000)]
    + [{"name": "Wyvex Ltd", "formerly": ["Foxwysk Limited"]}],
    "families": [{"parent": filler(), "subsidiaries": [filler() for _ in range(5)]}
                 for _ in range(1_000)]
    + [{"parent": "Wyvex Ltd", "subsidiaries": group}],
}
with open("records.json", "w") as file:
    json.dump(records, file)


def check(opponent, first_three, the_rest, look_alikes=()):
    parties = [{"name": "Jocsyn Hawks", "role": "client"}, {"name": opponent, "role": "opponent"}]
    with open("new.json", "w") as file:
        json.dump({"name": "New", "date": "2027-01-07", "parties": parties}, file)

    def check_report(reader):
        start = time.time()
        command = [os.environ["PROGRAM"], reader, "records.json", "new.json"]
        report = subprocess.run(command, check=True, capture_output=True, text=True).stdout
        print(f"{reader}, against {opponent}: {time.time() - start:.1f} s")

        lines = report.split("\nBarristers\n")[-1].splitlines()
        marks = [line.split(": ")[1] for line in lines if not line.startswith(" ")]
        assert marks == first_three + [the_rest] * 117, marks
        for secret in ["SECRET-1", "SECRET-2", "SECRET-3", "Foxwysk", "Wyvex", "Hawkes"]:
            assert (secret in report) == (reader == "officer"), secret
        for name in look_alikes:
            assert (f"{opponent} looks like {name}," in report) == (reader == "officer"), name

    with ThreadPoolExecutor() as pool:
        list(pool.map(check_report, ["officer", "inquirer"]))


check("Wyvex Limited", ["barred", "needs review", "needs review"], "needs a barrier")
check("Wyvax", ["needs review"] * 3, "needs review", group)


def review():
    """Takes 600 uncertain matches through a review that has to ask all 120 barristers of each."""
    def run(*words):
        start = time.time()
        command = [os.environ["PROGRAM"], words[0], "busy.json", "new.json", *words[1:]]
        printed = subprocess.run(command, check=True, capture_output=True, text=True).stdout
        print(f"{' '.join(words)}: {time.time() - start:.1f} s, {len(printed):,} characters")
        return printed

    def fill_in(printed, answer):
        sheet = json.loads(printed)
        unanswered = [question for question in sheet["questions"] if not question["answer"]]
        for question in unanswered:
            question.update(answer=answer, author="Jo Hart", date="2027-01-08", reason="I checked.")
        with open("sheet.json", "w") as file:
            json.dump(sheet, file)
        return len(unanswered), sum(len(question["matches"]) for question in unanswered)

    regulars = [matter(f"R-{n}", barristers[n % 120], "Zyxwick Ltd", "Vysh") for n in range(600)]
    policy = {"current_client_involved": {"own": "needs_review", "colleague": "needs_review"}}

    def write_records():
        with open("busy.json", "w") as file:
            json.dump({**records, "matters": matters + regulars, "policy": policy}, file)

    write_records()
    parties = [{"name": "Quyx", "role": "client"}, {"name": "Zyxwick plc", "role": "witness"}]
    with open("new.json", "w") as file:
        json.dump({"name": "New", "date": "2027-01-07", "parties": parties}, file)

    assert fill_in(run("worksheet"), "same_family") == (1, 600)
    assert fill_in(run("worksheet", "sheet.json"), "may_act") == (2 * 120, 600 * 120)
    assert run("inquirer", "sheet.json").count(": clear\n") == 120
    assert run("officer", "sheet.json").count("(Jo Hart, 2027-01-08)") == 600 * 121

    # With all 120 walled off from each, only a matter's own barrister's answer still has an effect.
    for one in regulars:
        one["walled_off"] = barristers
    write_records()
    report = run("officer", "sheet.json")
    assert report.count("  walled off from R-") == 600 * 120
    assert report.count("no effect on their own matter") == 600
    assert report.count("This has no effect") == 600 * 119
    assert report.count(": clear\n") == 120 and "Lapsed" not in report
    assert fill_in(run("worksheet", "sheet.json"), "may_act") == (0, 0)

    # A barrister who turns out to be a witness in all of them is asked once more.
    for one in regulars:
        one["parties"].append({"name": f"Dr {barristers[7]}", "role": "witness"})
    write_records()
    assert fill_in(run("worksheet", "sheet.json"), "barred") == (1, 600)
    told = run("inquirer", "sheet.json")
    assert told.count(": clear\n") == 119 and f"{barristers[7]}: barred\n" in told


review()

# Again, with a note beside every party in every matter, and beside the group's parent.
for one in matters:
    for party in one["parties"]:
        second_name = rng.choice([" t/a ", " aka ", " (formerly "]) + filler()
        party["name"] += rng.choice([" (First Defendant)", " [in receivership", second_name])
records["families"][-1]["parent"] += " (listed in London)"
with open("records.json", "w") as file:
    json.dump(records, file)

check("Wyvex Limited (in receivership)", ["needs review"] * 3, "needs review", group)
