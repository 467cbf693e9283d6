#!/usr/bin/env python3
"""Invents a family, has two cousins each record part of it badly, and runs $PROGRAM on their files.

The families have remarriages, adoptions, twins, stepchildren, marriages between descendants, and
children who were named for one who died.

No two different people may be joined. While a count is wrong, the report has to say that it could
change, and once the questions have been answered truthfully, every count has to be the true one.
Then an answers file settles every name, birth and link, and the counts have to follow it,
both for generations and for branches.
Pass a number to choose the size of the large family.
"""
import collections
import os
import random
import re
import subprocess
import sys
import time

NAMES = {
    "F": [("Margaret", "Peggy"), ("Elizabeth", "Beth"), ("Rose", "Rosie"), ("Ann", "Nancy"),
          ("Susan", "Sue"), ("Dorothy", "Dot"), ("Lucille", "Lucy"), ("Clara", "Birdie")],
    "M": [("Thomas", "Tom"), ("William", "Bill"), ("John", "Jack"), ("Walter", "Walt"),
          ("Robert", "Bob"), ("James", "Jim"), ("Edward", "Ned"), ("Harold", "Bud")],
}
SURNAMES = [a + b for a in "Ash Brook Cold Dun East Fair Green Hart Iron King".split()
            for b in "field wood stone worth bridge ham".split()]
MONTHS = "JAN FEB MAR APR MAY JUN JUL AUG SEP OCT NOV DEC".split()


def invent(rng, size):
    """Returns the people, and the families as (descendant, partner, children, stepchildren)."""
    people, families = [], []

    def add(sex, name, surname, year, generation, **more):
        people.append(dict(sex=sex, name=name, surname=surname, year=year, generation=generation,
                           day=f"{rng.randint(1, 28)} {rng.choice(MONTHS)}", **more))
        return len(people) - 1

    def add_stepchild(partner):
        """The partner's child from before, who may have any name, and a child of their own."""
        sex, other = rng.choices("FM", k=2)
        surname, year = people[partner]["surname"], people[partner]["year"] + 17
        stepchild = add(sex, rng.choice(NAMES[sex]), surname, year, None)
        return stepchild, add(other, rng.choice(NAMES[other]), surname, year + 25, None)

    def distant_cousin(at):
        """Someone of the other sex who isn't married yet, and isn't a brother, a sister or a child."""
        return next((other for other in list(waiting)[:30] if people[other]["sex"] != people[at]["sex"]
                     and people[other]["parent"] not in (at, people[at].get("parent"))), None)

    waiting = collections.deque([add("F", NAMES["F"][2], "Hale", 1700, 0)])
    while waiting and len(people) < size:
        at = waiting.popleft()
        parent, year = people[at], people[at]["year"] + 20
        unused = [(sex, name) for sex in NAMES for name in NAMES[sex]]
        rng.shuffle(unused)
        sex = "M" if parent["sex"] == "F" else "F"
        for name in rng.sample(NAMES[sex], rng.choice([1, 1, 1, 2])):
            partner, stepchildren = distant_cousin(at) if rng.random() < 0.08 else None, []
            if partner is None:
                partner = add(sex, name, rng.choice(SURNAMES), parent["year"] + rng.randint(-3, 3), None)
                if rng.random() < 0.15:
                    stepchild, their_child = add_stepchild(partner)
                    stepchildren.append(stepchild)
            else:
                waiting.remove(partner)
                year = max(year, people[partner]["year"] + 20)
            husband, wife = (partner, at) if sex == "M" else (at, partner)
            surname = people[husband]["surname"]
            if people[wife]["generation"] is not None:
                people[wife]["married_name"] = surname
            children = []
            for _ in range(rng.randint(1, 4)):
                is_twin = len(children) > 0 and rng.random() < 0.1
                year += 0 if is_twin else rng.randint(1, 3)
                child_sex, child_name = unused.pop()
                if not is_twin and rng.random() < 0.08:
                    # A baby dies, and the next child gets the name.
                    children.append(add(child_sex, child_name, surname, year, parent["generation"] + 1,
                                        died=year + rng.randint(0, 1)))
                    year = people[-1]["died"] + rng.randint(1, 2)
                children.append(add(child_sex, child_name, surname, year, parent["generation"] + 1,
                                    parent=at, is_adopted=rng.random() < 0.05))
                if is_twin:
                    people[-1]["day"] = people[children[-2]]["day"]
            families.append((at, partner, children, stepchildren))
            if stepchildren:
                families.append((stepchild, None, [their_child], []))
            waiting.extend(child for child in children if "died" not in people[child])
    return people, families


def record(rng, people, families, prefix):
    """Returns one cousin's file, the people in it, and its links by birth or adoption as (parent, child).

    Ids are the true numbers.
    """
    known, descent, links, lines = {0}, set(), collections.defaultdict(list), []
    for number, (at, partner, children, stepchildren) in enumerate(families):
        if at not in known:
            continue
        couple = [at, partner] if partner is not None and rng.random() < 0.85 else [at]
        children, stepchildren = ([child for child in each if rng.random() < 0.95] for each in (children, stepchildren))
        known.update(couple + children + stepchildren)
        descent.update((parent, child) for parent in couple for child in children)
        lines.append(f"0 @F{number}@ FAM")
        lines += [f"1 {'HUSB' if people[each]['sex'] == 'M' else 'WIFE'} @{prefix}{each}@" for each in couple]
        for child in children:
            links[child].append(f"1 FAMC @F{number}@")
            if people[child].get("is_adopted") and rng.random() < 0.7:
                links[child].append("2 PEDI adopted")
        for child in stepchildren:
            lines += [f"1 CHIL @{prefix}{child}@", f"2 {'_FREL' if people[at]['sex'] == 'M' else '_MREL'} step"]
    for at in rng.sample(sorted(known), len(known)):
        person, year = people[at], people[at]["year"]
        surname = rng.choice([person["surname"], person.get("married_name", person["surname"])])
        lines += [f"0 @{prefix}{at}@ INDI", f"1 NAME {rng.choice(person['name'])} /{surname}/",
                  f"1 SEX {person['sex']}"] + links[at]
        date = rng.choices([f"{person['day']} {year}", year, f"ABT {year + rng.randint(-1, 1)}", year + 1, None],
                           [8, 5, 5, 1, 1])[0]
        if date:
            lines += ["1 BIRT", f"2 DATE {date}"]
        if "died" in person:
            lines += ["1 DEAT", f"2 DATE {rng.choice(['', '', 'ABT '])}{person['died']}"]
    return "\n".join(["0 HEAD"] + lines + ["0 TRLR\n"]), known, descent


def true_counts(descent):
    """Counts each generation. Someone who descends by two lines is in the nearer one."""
    counts, generation, seen = {}, {0}, {0}
    while generation := {child for parent, child in descent if parent in generation} - seen:
        counts[len(counts) + 1] = len(generation)
        seen |= generation
    return counts


def true_branches(descent, heads):
    """Counts each head's branch. Someone who descends from several goes with the nearest, or else the first."""
    claims = collections.defaultdict(list)
    for place, head in enumerate(heads):
        generation, steps = {head}, 0
        while generation:
            for person in generation:
                claims[person].append((steps, place))
            generation, steps = {child for parent, child in descent if parent in generation}, steps + 1
    sizes = collections.Counter(min(each)[1] for each in claims.values())
    return [(f"Person {head}", f"{sizes[place]:,}") for place, head in enumerate(heads)]


def counts_in(report):
    rows = re.findall(r"^ *(\d+)  .*hildren +([\d,]+)$", report, re.M)
    return {int(generation): int(count.replace(",", "")) for generation, count in rows}


def run(*arguments):
    return subprocess.run([os.environ["PROGRAM"], *arguments], check=True, stdout=subprocess.PIPE,
                          encoding="utf-8").stdout


def check_answers_file(rng, people, known, joined, descents, options):
    """Settles all that can be, takes away a few links, and returns how long that run took."""
    lines = [option.replace("=", " ", 1) for option in options]
    cut = {link for link in sorted(descents[0] | descents[1]) if link[0] != 0 and rng.random() < 0.02}
    for number, prefix, ids, links in zip("12", "AB", known, descents):
        who = f"{number}:{prefix}"
        lines += [f"same A{at}=B{at}" for at in sorted(ids & joined)]
        for at in sorted(ids):
            lines += [f"name {who}{at} Person /{at}/", f"born {who}{at} {people[at]['day']} {people[at]['year']}"]
            if "died" in people[at]:
                lines.append(f"died {who}{at} {people[at]['died']}")
        for parent, child in sorted(links):
            kinds = ["none", "step", "foster"] if (parent, child) in cut else ["birth", "birth", "adopted"]
            lines.append(f"child {who}{child} of {who}{parent} {kinds[child % 3]}")
    rng.shuffle(lines)
    with open("answers.txt", "w") as file:
        file.write("\n".join(lines))

    start = time.time()
    report = run("--branches", "A.ged", "B.ged", "--guest", "A0=B0", "--out", "out.ged", "--answers", "answers.txt")
    seconds = time.time() - start
    descent = (descents[0] | descents[1]) - cut
    expected = true_counts(descent)
    assert counts_in(report) == expected, "the counts don't follow the answers"
    assert "What's the date" not in report and " / " not in report and " or " not in report.split("Generations")[0]

    heads = [int(at) for at in re.findall(r"^│ 1 Person (\d+)", report, re.M)]
    rows = re.findall(r"^(Person \d+|All branches)  +([\d,]+)$", report, re.M)
    assert rows == true_branches(descent, heads) + [("All branches", f"{sum(expected.values()):,}")], "wrong branches"

    with open("guest.ged", "w") as file:
        file.write("0 HEAD\n0 @G@ INDI\n0 TRLR\n")
    read_back = run("out.ged", "guest.ged", "--guest", "Person 0=G", "--out", "again.ged")
    assert counts_in(read_back) == expected, "the combined tree doesn't follow the answers"
    return seconds


def check(seed, size):
    rng = random.Random(seed)
    people, families = invent(rng, size)
    known, descents = [], []
    for prefix in "AB":
        text, ids, links = record(rng, people, families, prefix)
        known.append(ids)
        descents.append(links)
        with open(f"{prefix}.ged", "w") as file:
            file.write(text)

    answers, slowest, expected = [], 0, true_counts(descents[0] | descents[1])
    while True:
        start = time.time()
        report = run("A.ged", "B.ged", "--guest", "A0=B0", "--out", "out.ged", *answers)
        slowest = max(slowest, time.time() - start)
        with open("out.ged") as file:
            joined = re.findall(r"2 PAGE A(\d+)\n1 SOUR @S2@\n2 PAGE B(\d+)", file.read())
        wrong = [(a, b) for a, b in joined if a != b]
        assert not wrong, f"seed {seed}: different people were joined: {wrong}"
        counted = counts_in(report)
        assert counted == expected or "could change these numbers" in report, f"seed {seed}: no warning"
        asked = re.findall(r"--different A(\d+)=B(\d+)", report)
        if not asked:
            break
        answers += [f"--{'same' if a == b else 'different'}=A{a}=B{b}" for a, b in asked]

    missed = sorted((known[0] & known[1]) - {int(a) for a, _ in joined})
    assert counted == expected, f"seed {seed}: counted {counted}, not {expected}; missed {missed[:9]}"
    assert re.search(f"All descendants +{sum(expected.values()):,}$", report, re.M), f"seed {seed}: wrong total"
    # The family shouldn't have to do the work: most matches are found without an answer.
    confirmed = sum(answer.startswith("--same") for answer in answers)
    assert confirmed <= 2 + len(joined) / 5, f"seed {seed}: {confirmed} of {len(joined)} needed an answer"
    settling = check_answers_file(rng, people, known, {int(a) for a, _ in joined}, descents, answers)
    print(f"seed {seed}: {len(people)} people, {len(joined)} joined, {len(answers)} answers, {slowest:.2f} s,"
          f" and {settling:.2f} s with everything settled")


# These have two wives with one name, or a child and a stepchild with one name and about one age.
NAMESAKES = [3140, 11897, 14978, 16586, 21430]

for seed in [*range(40), *NAMESAKES]:
    check(seed, 150)
check(40, int(sys.argv[1]) if len(sys.argv) > 1 else 5_000)
