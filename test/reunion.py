#!/usr/bin/env python3
"""Invents a family, has two cousins each record part of it badly, and runs $PROGRAM on their files.

The families have remarriages, adoptions, twins, stepchildren, marriages between descendants, and
children who were named for one who died.

No two different people may be joined. While a count is wrong, the report has to say that it could
change, and once the questions have been answered truthfully, every count has to be the true one.
Pass a number to choose the size of the large family.
"""
import collections
import os
import random
import re
import subprocess
import sys
import time

NAMES = {
    "F": [("Margaret", "Peggy"), ("Elizabeth", "Beth"), ("Rose", "Rosie"), ("Ann", "Nancy"),
          ("Susan", "Sue"), ("Dorothy", "Dot"), ("Lucille", "Lucy"), ("Clara", "Birdie")],
    "M": [("Thomas", "Tom"), ("William", "Bill"), ("John", "Jack"), ("Walter", "Walt"),
          ("Robert", "Bob"), ("James", "Jim"), ("Edward", "Ned"), ("Harold", "Bud")],
}
SURNAMES = [a + b for a in "Ash Brook Cold Dun East Fair Green Hart Iron King".split()
            for b in "field wood stone worth bridge ham".split()]
MONTHS = "JAN FEB MAR APR MAY JUN JUL AUG SEP OCT NOV DEC".split()


def invent(rng, size):
    """Returns the people, and the families as (descendant, partner, children, stepchildren)."""
    people, families = [], []

    def add(sex, name, surname, year, generation, **more):
        people.append(dict(sex=sex, name=name, surname=surname, year=year, generation=generation,
                           day=f"{rng.randint(1, 28)} {rng.choice(MONTHS)}", **more))
        return len(people) - 1

    def add_stepchild(partner):
        """The partner's child from before, who may have any name, and a child of their own."""
        sex, other = rng.choices("FM", k=2)
        surname, year = people[partner]["surname"], people[partner]["year"] + 17
        stepchild = add(sex, rng.choice(NAMES[sex]), surname, year, None)
        return stepchild, add(other, rng.choice(NAMES[other]), surname, year + 25, None)

    def distant_cousin(at):
        """Someone of the other sex who isn't married yet, and isn't a brother, a sister or a child."""
        return next((other for other in list(waiting)[:30] if people[other]["sex"] != people[at]["sex"]
                     and people[other]["parent"] not in (at, people[at].get("parent"))), None)

    waiting = collections.deque([add("F", NAMES["F"][2], "Hale", 1700, 0)])
    while waiting and len(people) < size:
        at = waiting.popleft()
        parent, year = people[at], people[at]["year"] + 20
        unused = [(sex, name) for sex in NAMES for name in NAMES[sex]]
        rng.shuffle(unused)
        sex = "M" if parent["sex"] == "F" else "F"
        for name in rng.sample(NAMES[sex], rng.choice([1, 1, 1, 2])):
            partner, stepchildren = distant_cousin(at) if rng.random() < 0.08 else None, []
            if partner is None:
                partner = add(sex, name, rng.choice(SURNAMES), parent["year"] + rng.randint(-3, 3), None)
                if rng.random() < 0.15:
                    stepchild, their_child = add_stepchild(partner)
                    stepchildren.append(stepchild)
            else:
                waiting.remove(partner)
                year = max(year, people[partner]["year"] + 20)
            husband, wife = (partner, at) if sex == "M" else (at, partner)
            surname = people[husband]["surname"]
            if people[wife]["generation"] is not None:
                people[wife]["married_name"] = surname
            children = []
            for _ in range(rng.randint(1, 4)):
                is_twin = len(children) > 0 and rng.random() < 0.1
                year += 0 if is_twin else rng.randint(1, 3)
                child_sex, child_name = unused.pop()
                if not is_twin and rng.random() < 0.08:
                    # A baby dies, and the next child gets the name.
                    children.append(add(child_sex, child_name, surname, year, parent["generation"] + 1,
                                        died=year + rng.randint(0, 1)))
                    year = people[-1]["died"] + rng.randint(1, 2)
                children.append(add(child_sex, child_name, surname, year, parent["generation"] + 1,
                                    parent=at, is_adopted=rng.random() < 0.05))
                if is_twin:
                    people[-1]["day"] = people[children[-2]]["day"]
            families.append((at, partner, children, stepchildren))
            if stepchildren:
                families.append((stepchild, None, [their_child], []))
            waiting.extend(child for child in children if "died" not in people[child])
    return people, families


def record(rng, people, families, prefix):
    """Returns one cousin's file, the people in it, and its links by birth or adoption as (parent, child).

    Ids are the true numbers.
    """
    known, descent, links, lines = {0}, set(), collections.defaultdict(list), []
    for number, (at, partner, children, stepchildren) in enumerate(families):
        if at not in known:
            continue
        couple = [at, partner] if partner is not None and rng.random() < 0.85 else [at]
        children, stepchildren = ([child for child in each if rng.random() < 0.95] for each in (children, stepchildren))
        known.update(couple + children + stepchildren)
        descent.update((parent, child) for parent in couple for child in children)
        lines.append(f"0 @F{number}@ FAM")
        lines += [f"1 {'HUSB' if people[each]['sex'] == 'M' else 'WIFE'} @{prefix}{each}@" for each in couple]
        for child in children:
            links[child].append(f"1 FAMC @F{number}@")
            if people[child].get("is_adopted") and rng.random() < 0.7:
                links[child].append("2 PEDI adopted")
        for child in stepchildren:
            lines += [f"1 CHIL @{prefix}{child}@", f"2 {'_FREL' if people[at]['sex'] == 'M' else '_MREL'} step"]
    for at in rng.sample(sorted(known), len(known)):
        person, year = people[at], people[at]["year"]
        surname = rng.choice([person["surname"], person.get("married_name", person["surname"])])
        lines += [f"0 @{prefix}{at}@ INDI", f"1 NAME {rng.choice(person['name'])} /{surname}/",
                  f"1 SEX {person['sex']}"] + links[at]
        date = rng.choices([f"{person['day']} {year}", year, f"ABT {year + rng.randint(-1, 1)}", year + 1, None],
                           [8, 5, 5, 1, 1])[0]
        if date:
            lines += ["1 BIRT", f"2 DATE {date}"]
        if "died" in person:
            lines += ["1 DEAT", f"2 DATE {rng.choice(['', '', 'ABT '])}{person['died']}"]
    return "\n".join(["0 HEAD"] + lines + ["0 TRLR\n"]), known, descent


def true_counts(descent):
    """Counts each generation. Someone who descends by two lines is in the nearer one."""
    counts, generation, seen = {}, {0}, {0}
    while generation := {child for parent, child in descent if parent in generation} - seen:
        counts[len(counts) + 1] = len(generation)
        seen |= generation
    return counts


def check(seed, size):
    rng = random.Random(seed)
    people, families = invent(rng, size)
    known, descent = [], set()
    for prefix in "AB":
        text, ids, links = record(rng, people, families, prefix)
        known.append(ids)
        descent |= links
        with open(f"{prefix}.ged", "w") as file:
            file.write(text)

    answers, slowest, expected = [], 0, true_counts(descent)
    while True:
        start = time.time()
        command = [os.environ["PROGRAM"], "A.ged", "B.ged", "--guest", "A0=B0", "--out", "out.ged"]
        report = subprocess.run(command + answers, check=True, stdout=subprocess.PIPE, encoding="utf-8").stdout
        slowest = max(slowest, time.time() - start)
        with open("out.ged") as file:
            joined = re.findall(r"2 PAGE A(\d+)\n1 SOUR @S2@\n2 PAGE B(\d+)", file.read())
        wrong = [(a, b) for a, b in joined if a != b]
        assert not wrong, f"seed {seed}: different people were joined: {wrong}"
        rows = re.findall(r"^ *(\d+)  .*hildren +([\d,]+)$", report, re.M)
        counted = {int(generation): int(count.replace(",", "")) for generation, count in rows}
        assert counted == expected or "could change these numbers" in report, f"seed {seed}: no warning"
        asked = re.findall(r"--different A(\d+)=B(\d+)", report)
        if not asked:
            break
        answers += [f"--{'same' if a == b else 'different'}=A{a}=B{b}" for a, b in asked]

    missed = sorted((known[0] & known[1]) - {int(a) for a, _ in joined})
    assert counted == expected, f"seed {seed}: counted {counted}, not {expected}; missed {missed[:9]}"
    assert re.search(f"All descendants +{sum(expected.values()):,}$", report, re.M), f"seed {seed}: wrong total"
    # The family shouldn't have to do the work: most matches are found without an answer.
    confirmed = sum(answer.startswith("--same") for answer in answers)
    assert confirmed <= 2 + len(joined) / 5, f"seed {seed}: {confirmed} of {len(joined)} needed an answer"
    print(f"seed {seed}: {len(people)} people, {len(joined)} joined, {len(answers)} answers, {slowest:.2f} s")


# These have two wives with one name, or a child and a stepchild with one name and about one age.
NAMESAKES = [3140, 11897, 14978, 16586, 21430]

for seed in [*range(40), *NAMESAKES]:
    check(seed, 150)
check(40, int(sys.argv[1]) if len(sys.argv) > 1 else 5_000)
