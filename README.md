# cousins

Joins two family trees that were kept separately. It starts from a guest of honor who's in both, and pairs people through their parents, partners, children and siblings. It writes one combined tree, and prints a chart of her descendants, a count for each generation, and questions for the family.

## Running it

    stet build
    tmp/main examples/ann.ged examples/ben.ged --guest "Rose Whitlock=Rosie Marsh" --out combined.ged

The trees are GEDCOM files, which family tree programs export and import. `A=B` names someone in the first file and someone in the second, each by id or by name. If a name fits several people, they're listed with their ids. [examples/report.txt](examples/report.txt) has all that this prints. Here's some of it:

    Rose Whitlock / Rosie Marsh, b. 14 MAR 1927
    + Walter Hale / Walt Hale, b. 1924, d. 1957, m. JUN 1948
    │ 1 Margaret Hale / Peggy Park, b. 2 JUN 1949 [ann.ged] or 1950 [ben.ged]
    │ + Joseph Park / Joe Park, b. 1947, m. 1972
    │ │ 2 Rose Park, b. 1974

    1. Are these the same person?
       - Harold Hale, b. 9 NOV 1952 (I4 in ann.ged), child of Walter Hale and Rose Whitlock
       - Bud Hale, b. ABT 1953 (P4 in ben.ged), child of Walt Hale and Rosie Marsh
       They have the same place in the family, but their given names don't agree.
       If so, add --same I4=P4. If not, add --different I4=P4.

A number is a descendant's generation, `+` is a partner, and `-` is a child who isn't counted on that line. Until a question like this one is answered, the two are counted as two people. Ask the family, and run it again with as many answers as you have:

    tmp/main examples/ann.ged examples/ben.ged --guest I1=P1 --same I4=P4 --out combined.ged

Matching spreads from each `--same` too. To settle a date or a parent, correct the file that's wrong.

The exit code is 0 even if there are questions, 1 for a damaged file or an answer that can't be used, 2 for a wrong option or a file that can't be read, and 3 if the output can't be written.

## What you can rely on

**Proved** of the code that joins records, counts them and merges their facts:
- No join makes someone their own ancestor, by birth or adoption.
- Two records from one file are never joined, not even through a third.
- Everyone who descends from the guest gets one generation, by their shortest line, and nobody else gets any. Each generation's count has each of its people once, however many files they're in.
- Merging two records' lists of facts drops none and invents none, and marks each with exactly the files that had it.

Reading the people, links and facts out of the files, joining their families, and writing the combined file and the chart are **only tested**. So is deciding who is who, including that a shared name alone never makes a match. The tests check those rules in the output for generated trees that are full of namesakes. They also invent families, have two cousins record each one badly, and check that no two different people are joined and that the counts are right once the questions are answered. A family of 30,000 takes about four seconds.

Matching is a judgment, so read the chart before you print it. NOTES.md has its rules, and src/nicknames.txt has the nicknames that it knows, which are mostly English.
