#!/usr/bin/env python3
"""Runs a league far larger than any real one, and checks that the report's two halves agree."""
import collections
import itertools
import json
import os
import random
import re
import subprocess

TEAMS = [f"T{number}" for number in range(32)]
YEARS = range(2027, 2127)
ROUNDS = 7
AGREEMENTS = 100_000

rng = random.Random(1)


def agreement(number):
    giver, receiver = rng.sample(TEAMS, 2)
    year = rng.choice(YEARS)
    shared = {"round": rng.randint(1, ROUNDS)}
    if number % 3 == 0:
        shared["swap_for"] = receiver
    elif number % 3 == 1:
        shared["pick_of"] = rng.choice(TEAMS)
    return {
        "id": f"a{number}",
        "date": f"{rng.randint(2000, 2026)}-07-01",
        "from": giver,
        "to": receiver,
        "terms": [{"year": year + i, "protected_top": rng.randint(0, 14), **shared} for i in range(3)],
        "converts_to": [{"year": year + 3, "round": ROUNDS}] * (number % 2),
    }


league = {
    "teams": TEAMS,
    "drafts": [
        {"year": year, "rounds": [rng.sample(TEAMS, len(TEAMS)) for _ in range(ROUNDS)]}
        for year in YEARS
    ],
    "agreements": [agreement(number) for number in range(AGREEMENTS)],
}

def check_report():
    with open("league.json", "w") as file:
        json.dump(league, file)

    report = subprocess.check_output([os.environ["PROGRAM"], "league.json"], text=True, timeout=60)
    picks, agreements = report.split("Agreements, most senior first\n")

    assert len(re.findall(r"^ +#\d+ ", picks, re.M)) == len(YEARS) * ROUNDS * len(TEAMS)
    listed = re.findall(r"^  (a\d+) ", agreements, re.M)
    assert len(listed) == len(set(listed)) == AGREEMENTS

    # An agreement is in the chains once for each pick that it conveyed, and twice for each swap.
    moves = collections.Counter()
    for line in agreements.splitlines():
        if line.startswith("  a"):
            current = line.split()[0]
        elif ": conveyed #" in line:
            moves[current] += 1
        elif ": took #" in line:
            moves[current] += 2
    assert moves and moves == collections.Counter(re.findall(r"\((a\d+)", picks))
    return agreements


def some_rank(team):
    group = list(dict.fromkeys([team] + rng.sample(TEAMS, rng.choice([2, 4, len(TEAMS)]))))
    return {"teams": group, rng.choice(["best", "worst"]): rng.randint(1, 2)}


check_report()

# Then the same league with every agreement's first term ranked, in groups of up to all the teams.
for each in league["agreements"]:
    term = each["terms"][0]
    term["pick_among"] = some_rank(term.pop("pick_of", each["from"]))
    if "swap_for" in term:
        term["swap_among"] = some_rank(term.pop("swap_for"))
agreements = check_report()
assert re.search(r"^    the 2nd best of .*: conveyed #", agreements, re.M)
assert re.search(r"^    the worst of .* in a swap for the best of .*: took #", agreements, re.M)

# Then with waits too, for any senior agreement. The most senior tenth have none, so that some pay.
by_seniority = sorted(league["agreements"], key=lambda each: each["date"])
for rank, each in list(enumerate(by_seniority))[AGREEMENTS // 10:]:
    for term in each["terms"] + each["converts_to"]:
        awaited = by_seniority[rng.randrange(rank)]
        term["after"] = {"agreement": awaited["id"], "years": rng.randint(1, 10)}
agreements = check_report()

# Each line with a wait has to agree with what the report says of the agreement that it names.
delivered_in = {}
waits = collections.Counter()
for line in agreements.splitlines():
    if line.startswith("  a"):
        current, is_delivered = line.split()[0], line.endswith(": delivered")
    elif term := re.search(r" (\d+) round .*: (?!due )(.*)", line):
        year, reason = int(term[1]), term[2]
        is_paid = reason.startswith(("conveyed", "took"))
        if is_paid and is_delivered:
            delivered_in[current] = year
        if wait := re.search(r", (\d+) years? after (a\d+):", line):
            by_year, awaited = year - int(wait[1]), wait[2]
            is_met = awaited in delivered_in and delivered_in[awaited] <= by_year
            assert is_met or reason == f"{awaited} wasn't delivered by {by_year}", line
            assert not (is_met and "wasn't" in reason), line
            waits[is_met, is_paid] += 1
assert len(waits) == 3, waits


def hand_over(number, term):
    giver, receiver = TEAMS[number % 2], TEAMS[1 - number % 2]
    terms = [{"year": YEARS[0], "round": 1, **term}]
    return {"id": f"a{number}", "date": "2026-07-01", "from": giver, "to": receiver, "terms": terms}


# Last, two teams hand #1 to and fro in one round. They first sell it under many groups, so that all
# of those mean it. Then they also swap it, and all of those groups have to follow each swap.
league["drafts"][0]["rounds"][0] = TEAMS
league["agreements"] = []
for number, others in zip(range(AGREEMENTS), itertools.combinations(TEAMS[2:], 5)):
    term = {"pick_among": {"teams": [TEAMS[0], *others], "best": 1}}
    if number >= AGREEMENTS // 2 and number % 4 >= 2:
        term = {"swap_for": TEAMS[1 - number % 2]}
    league["agreements"].append(hand_over(number, term))
agreements = check_report()
assert agreements.count(": conveyed #1\n") + agreements.count(": took #1 for #2\n") == AGREEMENTS
