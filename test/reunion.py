#!/usr/bin/env python3
"""Invents a family, has two cousins each record part of it badly, and runs $PROGRAM on their files.

No two different people may be joined. Once the questions have been answered truthfully, each
generation's count has to be the true one. Pass a number to choose the size of the large family.
"""
import collections
import os
import random
import re
import subprocess
import sys
import time

NAMES = {
    "F": [("Margaret", "Peggy"), ("Elizabeth", "Beth"), ("Rose", "Rosie"), ("Ann", "Nancy"),
          ("Susan", "Sue"), ("Dorothy", "Dot"), ("Lucille", "Lucy"), ("Clara", "Birdie")],
    "M": [("Thomas", "Tom"), ("William", "Bill"), ("John", "Jack"), ("Walter", "Walt"),
          ("Robert", "Bob"), ("James", "Jim"), ("Edward", "Ned"), ("Harold", "Bud")],
}
SURNAMES = [a + b for a in "Ash Brook Cold Dun East Fair Green Hart Iron King".split()
            for b in "field wood stone worth bridge ham".split()]
MONTHS = "JAN FEB MAR APR MAY JUN JUL AUG SEP OCT NOV DEC".split()


def invent(rng, size):
    """Returns the people, and the families as (descendant, partner, children)."""
    people, families = [], []

    def add(sex, name, surname, year, generation):
        people.append(dict(sex=sex, name=name, surname=surname, year=year, generation=generation,
                           day=f"{rng.randint(1, 28)} {rng.choice(MONTHS)}"))
        return len(people) - 1

    waiting = collections.deque([add("F", NAMES["F"][2], "Hale", 1700, 0)])
    while waiting and len(people) < size:
        at = waiting.popleft()
        parent, year = people[at], people[at]["year"] + 20
        unused = [(sex, name) for sex in NAMES for name in NAMES[sex]]
        rng.shuffle(unused)
        sex = "M" if parent["sex"] == "F" else "F"
        for name in rng.sample(NAMES[sex], rng.choice([1, 1, 1, 2])):
            partner = add(sex, name, rng.choice(SURNAMES), parent["year"] + rng.randint(-3, 3), None)
            surname = people[partner if sex == "M" else at]["surname"]
            if sex == "M":
                parent["married_name"] = surname
            children = []
            for _ in range(rng.randint(1, 4)):
                year += rng.randint(1, 3)
                children.append(add(*unused.pop(), surname, year, parent["generation"] + 1))
                people[-1]["is_adopted"] = rng.random() < 0.05
            families.append((at, partner, children))
            waiting.extend(children)
    return people, families


def record(rng, people, families, prefix):
    """Returns one cousin's file, and the people who are in it. Ids are the true numbers."""
    known, links, lines = {0}, collections.defaultdict(list), []
    for number, (at, partner, children) in enumerate(families):
        if at not in known:
            continue
        couple = [at, partner] if rng.random() < 0.85 else [at]
        children = [child for child in children if rng.random() < 0.95]
        known.update(couple + children)
        lines.append(f"0 @F{number}@ FAM")
        lines += [f"1 {'HUSB' if people[each]['sex'] == 'M' else 'WIFE'} @{prefix}{each}@" for each in couple]
        for child in children:
            links[child].append(f"1 FAMC @F{number}@")
            if people[child]["is_adopted"] and rng.random() < 0.7:
                links[child].append("2 PEDI adopted")
    for at in rng.sample(sorted(known), len(known)):
        person, year = people[at], people[at]["year"]
        surname = rng.choice([person["surname"], person.get("married_name", person["surname"])])
        lines += [f"0 @{prefix}{at}@ INDI", f"1 NAME {rng.choice(person['name'])} /{surname}/",
                  f"1 SEX {person['sex']}"] + links[at]
        date = rng.choices([f"{person['day']} {year}", year, f"ABT {year + rng.randint(-1, 1)}", year + 1, None],
                           [8, 5, 5, 1, 1])[0]
        if date:
            lines += ["1 BIRT", f"2 DATE {date}"]
    return "\n".join(["0 HEAD"] + lines + ["0 TRLR\n"]), known


def check(seed, size):
    rng = random.Random(seed)
    people, families = invent(rng, size)
    known = []
    for prefix in "AB":
        text, ids = record(rng, people, families, prefix)
        known.append(ids)
        with open(f"{prefix}.ged", "w") as file:
            file.write(text)

    answers, slowest = [], 0
    while True:
        start = time.time()
        command = [os.environ["PROGRAM"], "A.ged", "B.ged", "--guest", "A0=B0", "--out", "out.ged"]
        report = subprocess.run(command + answers, check=True, stdout=subprocess.PIPE, encoding="utf-8").stdout
        slowest = max(slowest, time.time() - start)
        with open("out.ged") as file:
            joined = re.findall(r"2 PAGE A(\d+)\n1 SOUR @S2@\n2 PAGE B(\d+)", file.read())
        wrong = [(a, b) for a, b in joined if a != b]
        assert not wrong, f"seed {seed}: different people were joined: {wrong}"
        asked = re.findall(r"--different A(\d+)=B(\d+)", report)
        if not asked:
            break
        answers += [f"--{'same' if a == b else 'different'}=A{a}=B{b}" for a, b in asked]

    expected = collections.Counter(people[at]["generation"] for at in known[0] | known[1] if people[at]["generation"])
    rows = re.findall(r"^ *(\d+)  .*hildren +([\d,]+)$", report, re.M)
    counted = {int(generation): int(count.replace(",", "")) for generation, count in rows}
    missed = sorted((known[0] & known[1]) - {int(a) for a, _ in joined})
    assert counted == expected, f"seed {seed}: counted {counted}, not {dict(expected)}; missed {missed[:9]}"
    # The family shouldn't have to do the work: most matches are found without an answer.
    confirmed = sum(answer.startswith("--same") for answer in answers)
    assert confirmed <= 2 + len(joined) / 5, f"seed {seed}: {confirmed} of {len(joined)} needed an answer"
    print(f"seed {seed}: {len(people)} people, {len(joined)} joined, {len(answers)} answers, {slowest:.2f} s")


for seed in range(40):
    check(seed, 150)
check(40, int(sys.argv[1]) if len(sys.argv) > 1 else 5_000)
