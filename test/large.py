#!/usr/bin/env python3
"""Runs four leagues that are far larger than any real one, and checks the report on each."""
import collections
import itertools
import json
import os
import random
import re
import subprocess

TEAMS = [f"T{number}" for number in range(32)]
YEARS = range(2027, 2127)
ROUNDS = 7
AGREEMENTS = 100_000


def plain_league(rng):
    """Protected picks, picks that are passed on and swap rights, half of which convert."""
    drafts = [
        {"year": year, "rounds": [rng.sample(TEAMS, len(TEAMS)) for _ in range(ROUNDS)]}
        for year in YEARS
    ]
    agreements = [plain_agreement(rng, number) for number in range(AGREEMENTS)]
    return {"teams": TEAMS, "drafts": drafts, "agreements": agreements}


def plain_agreement(rng, number):
    giver, receiver = rng.sample(TEAMS, 2)
    year = rng.choice(YEARS)
    shared = {"round": rng.randint(1, ROUNDS)}
    if number % 3 == 0:
        shared["swap_for"] = receiver
    elif number % 3 == 1:
        shared["pick_of"] = rng.choice(TEAMS)
    return {
        "id": f"a{number}",
        "date": f"{rng.randint(2000, 2026)}-07-01",
        "from": giver,
        "to": receiver,
        "terms": [{"year": year + i, "protected_top": rng.randint(0, 14), **shared} for i in range(3)],
        "converts_to": [{"year": year + 3, "round": ROUNDS}] * (number % 2),
    }


def with_ranks(rng, league):
    """The league with every agreement's first term ranked, in groups of up to all the teams."""
    agreements = []
    for agreement in league["agreements"]:
        first = dict(agreement["terms"][0])
        first["pick_among"] = some_rank(rng, first.pop("pick_of", agreement["from"]))
        if "swap_for" in first:
            first["swap_among"] = some_rank(rng, first.pop("swap_for"))
        agreements.append({**agreement, "terms": [first, *agreement["terms"][1:]]})
    return {**league, "agreements": agreements}


def some_rank(rng, team):
    group = list(dict.fromkeys([team] + rng.sample(TEAMS, rng.choice([2, 4, len(TEAMS)]))))
    return {"teams": group, rng.choice(["best", "worst"]): rng.randint(1, 2)}


def with_waits(rng, league):
    """The league with waits for senior agreements. The most senior tenth have none, so some pay."""
    agreements = [dict(agreement) for agreement in league["agreements"]]
    by_seniority = sorted(agreements, key=lambda agreement: agreement["date"])
    for turn in range(AGREEMENTS // 10, AGREEMENTS):
        agreement = by_seniority[turn]
        for field in ["terms", "converts_to"]:
            agreement[field] = [
                {**term, "after": some_wait(rng, by_seniority[rng.randrange(turn)])}
                for term in agreement[field]
            ]
    return {**league, "agreements": agreements}


def some_wait(rng, awaited):
    return {"agreement": awaited["id"], "years": rng.randint(1, 10)}


def to_and_fro_league(drafts):
    """Two teams hand #1 to and fro in one round.

    They first sell it under many groups, so that all of those mean it. Then they also swap it, and
    all of those groups have to follow each swap.
    """
    agreements = []
    for number, others in zip(range(AGREEMENTS), itertools.combinations(TEAMS[2:], 5)):
        giver, receiver = TEAMS[number % 2], TEAMS[1 - number % 2]
        term = {"year": YEARS[0], "round": 1}
        if number >= AGREEMENTS // 2 and number % 4 >= 2:
            term["swap_for"] = receiver
        else:
            term["pick_among"] = {"teams": [TEAMS[0], *others], "best": 1}
        agreements.append(
            {"id": f"a{number}", "date": "2026-07-01", "from": giver, "to": receiver, "terms": [term]}
        )

    first = {**drafts[0], "rounds": [TEAMS, *drafts[0]["rounds"][1:]]}
    return {"teams": TEAMS, "drafts": [first, *drafts[1:]], "agreements": agreements}


def check_halves_agree(picks, agreements):
    assert len(re.findall(r"^ +#\d+ ", picks, re.M)) == len(YEARS) * ROUNDS * len(TEAMS)
    listed = re.findall(r"^  (a\d+) ", agreements, re.M)
    assert len(listed) == len(set(listed)) == AGREEMENTS

    # An agreement is in the chains once for each pick that it conveyed, and twice for each swap.
    moves = collections.Counter()
    for line in agreements.splitlines():
        if line.startswith("  a"):
            current = line.split()[0]
        elif ": conveyed #" in line:
            moves[current] += 1
        elif ": took #" in line:
            moves[current] += 2
    assert moves and moves == collections.Counter(re.findall(r"\((a\d+)", picks))


def check_ranks_pay(agreements):
    assert re.search(r"^    the 2nd best of .*: conveyed #", agreements, re.M)
    assert re.search(r"^    the worst of .* in a swap for the best of .*: took #", agreements, re.M)


def check_waits(agreements):
    """Each line with a wait has to agree with what's reported of the agreement that it names."""
    delivered_in = {}
    waits = collections.Counter()
    for line in agreements.splitlines():
        if line.startswith("  a"):
            current, is_delivered = line.split()[0], line.endswith(": delivered")
        elif term := re.search(r" (\d+) round .*: (?!due )(.*)", line):
            year, reason = int(term[1]), term[2]
            is_paid = reason.startswith(("conveyed", "took"))
            if is_paid and is_delivered:
                delivered_in[current] = year
            if wait := re.search(r", (\d+) years? after (a\d+):", line):
                by_year, awaited = year - int(wait[1]), wait[2]
                is_met = awaited in delivered_in and delivered_in[awaited] <= by_year
                assert is_met or reason == f"{awaited} wasn't delivered by {by_year}", line
                assert not (is_met and "wasn't" in reason), line
                waits[is_met, is_paid] += 1
    assert len(waits) == 3, waits


def check_all_take_the_top_pick(agreements):
    assert agreements.count(": conveyed #1\n") + agreements.count(": took #1 for #2\n") == AGREEMENTS


def run(name, league, *checks):
    """Checks that the report's two halves agree, and gives the agreements' half to each check."""
    path = f"{name}.json"
    with open(path, "w") as file:
        file.write(json.dumps(league))

    try:
        report = subprocess.check_output([os.environ["PROGRAM"], path], text=True, timeout=60)
        picks, agreements = report.split("Agreements, most senior first\n")
        check_halves_agree(picks, agreements)
        for check in checks:
            check(agreements)
    except Exception as error:
        raise AssertionError(f"the {name} league failed") from error


def main():
    rng = random.Random(1)
    plain = plain_league(rng)
    run("plain", plain)

    ranked = with_ranks(rng, plain)
    run("ranked", ranked, check_ranks_pay)
    run("waiting", with_waits(rng, ranked), check_waits)
    run("to-and-fro", to_and_fro_league(plain["drafts"]), check_all_take_the_top_pick)


main()
