# cousins

Joins two family trees that were kept separately. It starts from a guest of honor who's in both, and pairs people through their parents, partners, children and siblings. It writes one combined tree, and prints a chart of her descendants, a count for each generation, and questions for the family.

## Running it

    stet build
    tmp/main examples/ann.ged examples/ben.ged --guest "Rose Whitlock=Rosie Marsh" --out combined.ged

The trees are GEDCOM files, which family tree programs export and import. `A=B` names someone in the first file and someone in the second, each by id or by name. If a name fits several people, they're listed with their ids. [examples/report.txt](examples/report.txt) has all that this prints. Here's some of it:

    Rose Whitlock / Rosie Marsh, b. 14 MAR 1927
    + Walter Hale / Walt Hale, b. 1924, d. 1957, m. JUN 1948
    │ 1 Margaret Hale / Peggy Park, b. 2 JUN 1949 [ann.ged] or 1950 [ben.ged]
    │ + Joseph Park / Joe Park, b. 1947, m. 1972
    │ │ 2 Rose Park, b. 1974

    1. Are these the same person?
       - Harold Hale, b. 9 NOV 1952 (I4 in ann.ged), child of Walter Hale and Rose Whitlock
       - Bud Hale, b. ABT 1953 (P4 in ben.ged), child of Walt Hale and Rosie Marsh
       They have the same place in the family, but their given names don't agree.
       If so, add --same I4=P4. If not, add --different I4=P4.

A number is a descendant's generation, `+` is a partner, and `-` is a child who isn't counted on that line. Until a question like this one is answered, the two are counted as two people. Ask the family, and run it again with as many answers as you have:

    tmp/main examples/ann.ged examples/ben.ged --guest I1=P1 --same I4=P4 --out combined.ged

Matching spreads from each `--same` too. To settle a date or a parent, correct the file that's wrong.

The exit code is 0 even if there are questions, 1 for a damaged file or an answer that can't be used, 2 for a wrong option or a file that can't be read, and 3 if the output can't be written.

## What you can rely on

**Proved**, for any two trees that have been read and any answers, if the run finishes:
- No join makes someone their own ancestor, by either file's links of birth and adoption. No such link is dropped or invented while people are matched and counted.
- Two records from one file are never joined, not even through a third.
- A shared name alone never makes a match. Each joined pair was given by the family, or the two are both parents, both partners, both children or both siblings of a pair that was joined before them.
- Every pair that's given as the same is joined. No other pair is joined if it's given as different, if one file has a man and the other a woman, or if both records have suffixes, such as Sr. and Jr., and share none.
- In the table of generations, each row has the number of people whose shortest line from the guest is that long, and no generation lacks a row. "All descendants" is the number of people who descend from her. Two joined records count as one person.
- Merging two records' lists of facts drops none and invents none, and marks each with exactly the files that had it. The list of a person's dates that the report draws on has each date from both records, marked with its file.
- The only file that's written is `--out`, and only after the system has said that it's neither of the two trees. Another program could still swap the files in between.

The proofs start from each person's parents, partners, children, suffixes and facts as they were read, and from the records that an answer was taken to name. They stop at the table's cells. They don't show that a run finishes, that good input is accepted, or that anyone is matched without an answer.

**Checked on every run:** a match that the program has chosen is tested again as it's joined, and the program stops if that would break one of the first two rules.

**Only tested:**
- Reading the files and the suffixes in their names, finding the people that the options name and handing them to the matching, joining families, writing the combined file, drawing the chart and laying out the table.
- Weighing names, dates and relatives to decide who is who. That the chosen match has no close rival is proved of the weights, but not that the weights are right.
- That doubtful pairs, conflicting dates, and a child whom one file gives to a parent and the other to that parent's descendant reach the printed questions, that the count has a warning when an answer could change it, and that answers are refused just when they contradict each other or the rules.

The tests check the rules in the combined file and the printed report, for generated trees that are full of namesakes, with generated answers. They also invent families with twins, stepchildren, marriages between descendants and children named for one who died. Two cousins record each one badly, and the tests check that no two different people are joined, and that the counts are right once the questions are answered. Others write names, suffixes, dates, marriages and adoptions in many ways, and read the combined file back to compare its links with the two trees'. A family of 30,000 takes about five seconds, or ten if it has no dates of birth.

Matching is a judgment, so read the chart before you print it. Two people can be joined by mistake if they have the same place, given name and age, and each file has only one of them there. That can happen to two wives when no wedding, death, child or maiden name tells them apart, or to a baby whose death has no date or age and the child who got the name. It can also happen to twins whose partners have one name, or to half-brothers with one name when one has no dates. `--different` parts them. NOTES.md has the rules for matching, and src/nicknames.txt has the nicknames that it knows, which are mostly English.

The only suffixes that it knows are Sr, Jr, II, III and IV, in any case, with or without a full stop or comma. Jr and II are one suffix. They may stand before, inside or after the surname's slashes, or on the name's NSFX line. Any other, such as V or Junior, isn't read as a suffix, and a suffix in just one record says nothing.
