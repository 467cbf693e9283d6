# cousins

This command joins two family trees that were kept separately, so that a family can print one chart of all the descendants of a guest of honor. It starts from her, since she's in both trees, and pairs people through their parents, partners, children and siblings. It writes one combined tree, and prints the chart, a count for each generation, and questions for the family wherever the trees leave a doubt.

## Running it

Build it with the Stet compiler, and run it on the two example trees, from the top of this project:

    stet build
    tmp/main examples/ann.ged examples/ben.ged --guest "Rose Whitlock=Rosie Marsh" --out combined.ged

The trees are GEDCOM files, which family tree programs export and import. `--guest A=B` names the guest of honor in the first file and in the second, each by id or by name. If a name fits several people, they're listed with their ids. `--out` is where the combined tree goes, and any file that's there is replaced. [examples/report.txt](examples/report.txt) has all that this prints. Here's some of it:

    Rose Whitlock / Rosie Marsh, b. 14 MAR 1927
    + Walter Hale / Walt Hale, b. 1924, d. 1957, m. JUN 1948
    │ 1 Margaret Hale / Peggy Park, b. 2 JUN 1949 [ann.ged] or 1950 [ben.ged]
    │ + Joseph Park / Joe Park, b. 1947, m. 1972
    │ │ 2 Rose Park, b. 1974

    1. Are these the same person?
       - Harold Hale, b. 9 NOV 1952 (I4 in ann.ged), child of Walter Hale and Rose Whitlock
       - Bud Hale, b. ABT 1953 (P4 in ben.ged), child of Walt Hale and Rosie Marsh
       They have the same place in the family, but their given names don't agree.
       If so, add --same I4=P4. If not, add --different I4=P4.

A number is a descendant's generation, `+` is a partner, and `-` is a child who isn't counted on that line. A descendant is a child by birth or adoption, so stepchildren and foster children are drawn but not counted.

Until a question like the one above is answered, the two are counted as two people. Ask the family, and run it again with as many answers as you have:

    tmp/main examples/ann.ged examples/ben.ged --guest I1=P1 --same I4=P4 --out combined.ged

Matching spreads from each `--same`, just as it does from the guest.

## Keeping the answers in a file

`--answers FILE` takes those answers, and also settles names, dates and parents without touching either tree. Start with an empty file. Each question about a date or a parent then ends with the line to add:

    2. What's the date of birth for Margaret Hale (I3 in ann.ged, P3 in ben.ged)?
       - 2 JUN 1949 in ann.ged
       - 1950 in ben.ged
       Answer: born 1:I3 DATE

Here is [examples/answers.txt](examples/answers.txt), once the family has had its say:

    # Aunt Lucy says that everyone called Harold "Bud".
    same I4=P4
    name 1:I4 Harold "Bud" /Hale/

    # From her birth certificate.
    born 1:I3 2 JUN 1949

    # The names that they go by.
    name 1:I1 Rose /Marsh/
    name 1:I2 Walter /Hale/
    name 1:I3 Peggy /Park/
    name 1:I5 Fred /Marsh/
    name 1:I6 Wally /Marsh/
    name 1:I7 Joe /Park/
    name 1:I9 Lucy /Park/

    # Rose adopted Fred's son after their wedding.
    child 1:I11 of 1:I1 adopted

Run it with that file:

    tmp/main examples/ann.ged examples/ben.ged --guest I1=P1 --answers examples/answers.txt --out combined.ged

No questions are left, and the chart is ready to print. [examples/answered.txt](examples/answered.txt) has the whole report.

    Rose Marsh, b. 14 MAR 1927
    + Walter Hale, b. 1924, d. 1957, m. JUN 1948
    │ 1 Peggy Park, b. 2 JUN 1949
    │ + Joe Park, b. 1947, m. 1972
    │ │ 2 Rose Park, b. 1974
    │ │ │ 3 Ann Park, b. 21 AUG 1999
    │ │ 2 Lucy Park, b. 5 MAY 1978 (adopted)
    │ 1 Harold "Bud" Hale, b. 9 NOV 1952
    + Fred Marsh, b. 1920, d. 2004, m. 1960
    │ 1 Samuel Marsh, b. 1946 (adopted)
    │ 1 Wally Marsh, b. 30 JAN 1962
    │ + Inés Ortega, b. 1963, m. 1984
    │ │ 2 Rose Marsh, b. 1985
    │ │ │ 3 Ben Marsh, b. 2006

The file is UTF-8, with one answer on each line, in any order. Blank lines and lines that start with `#` are skipped. `1:I3` is a person in the first file and `2:P3` one in the second, and either record stands for a joined person.

| A line such as | Settles |
|-|-|
| `same I4=P4`, `different I4=P5` | who is who, just as the options do. The dashes may be kept. No other answer affects who is joined. |
| `name 1:I3 Peggy /Park/` | the name on the chart. Questions keep the files' names. |
| `born 2:P3 2 JUN 1949`, `died 1:I2 1957` | a date, even one that neither file has. The chart shows it alone, as written. |
| `married 1:I1 1:I2 JUN 1948`, `divorced 1:I1 1:I2 1955` | the same, for two people who are partners in exactly one family. |
| `child 1:I9 of 2:P3 step` | a link that at least one file has, as `birth`, `adopted`, `step`, `foster` or `none`. The chart and the counts follow it. |

The combined tree lists a settled name or date first, citing the answers file, and then the cousins' own. It gives each link as settled, with a note on the child that says what each file had.

A line that can't be used stops the run with its number, and nothing is written. So do two lines that settle one thing differently, and links that would make someone their own ancestor. To settle someone's sex, a person who's entered twice or a missing record, correct the file that's wrong.

## Counting each branch

`--branches` adds a section to the report, after the generations, with the size of each of her children's families:

    tmp/main examples/ann.ged examples/ben.ged --guest I1=P1 --answers examples/answers.txt --branches --out combined.ged

That prints the same report as above, with this in it:

    Branches
    --------
    Peggy Park         4
    Harold "Bud" Hale  1
    Samuel Marsh       1
    Wally Marsh        3
    All branches       9

A row counts the child and the child's descendants by birth or adoption, but no partners, stepchildren or foster children. Someone who descends by two lines is counted once, in the generation and the branch of the shorter line, or of the first on the chart if they're equally long. So "All branches" is the same as "All descendants".

## How names are compared

Two records in the same place in the family can match if their given names are the same or are nicknames. [src/nicknames.txt](src/nicknames.txt) has the nicknames that the program knows, which are mostly English. [NOTES.md](NOTES.md) has the rest of the rules for matching.

**Middle names.** Two records whose middle names clash, as Mary Ann's and Mary Jane's do, are asked about unless a birthday or their families show that they're one person. A nickname or a shared last word doesn't hide the clash.

**Particles.** A small word that goes before a name doesn't make two names one. So María del Carmen isn't taken for María del Pilar, or dos Santos for dos Reis, but María del Carmen matches María Carmen. The particles, in upper or lower case, are al, ap, ben, bin, bint, da, dal, dalla, das, de, degli, dei, del, dela, della, delle, dello, dem, den, der, des, di, do, dos, du, el, het, ibn, la, las, le, les, lo, los, mac, mc, saint, sainte, san, santa, st, ste, ten, ter, van, vande, vanden, vander, vom, von, zu, zum and zur. In a surname, a single letter is one too, such as the y in García y López. Any other word is read as a name.

**Suffixes.** The suffixes are Sr, Jr, II, III and IV, in upper or lower case, with or without a full stop or comma. Jr and II are one suffix. They may stand before, inside or after the surname's slashes, or on the name's NSFX line. Any other word, such as V or Junior, isn't read as a suffix, and a suffix in just one record says nothing. A name in an option or an answer never fits a record whose suffixes clash with it, so "Tom Hale Jr." doesn't find Tom Hale Sr.

## An adoption by one of a couple

An adoption that names just her husband, as `ADOP HUSB` does, isn't hers, even if the link has `PEDI adopted`. If that file gives the child another birth mother, the child is her stepchild. Otherwise the child is her own, with no "(adopted)". It's the same for a husband, with `ADOP WIFE`. What the file says of her alone, such as `_MREL` or her own adoption of the child, still decides, and so does an answer.

## Exit codes

The exit code is 0 even if there are questions, 1 for a damaged file or an answer that can't be used, 2 for a wrong option, a file that can't be read or an `--out` that's one of the inputs, and 3 if the output can't be written.

## Limits

Matching is a judgment, and a count can be wrong even with no questions left. So read the chart before you print it.

These can make a count wrong:
- **Two people can be joined with no warning,** if they have the same place in the family and each file has only one of them there. `--different` parts them. It can happen to:
  - sisters such as Eliza and Beth, whose names are forms of one name, or two children who are both called "No Name";
  - namesakes whom only a christening or an unread date, such as "1950?", tells apart;
  - two wives with one given name, when no wedding, death, child or maiden name tells them apart;
  - a baby whose death has no date or age, and the child who got the name;
  - twins whose partners have one name, or half-brothers with one name when one has no dates.
- **One person can be counted twice with no question,** if both the names and the births differ, as with Harold, b. 1952, and Bud, b. 1956. `--same` joins them.
- **A child whom only her husband adopted is counted as hers,** if that file gives the child no other birth mother. There's no question unless the other file disagrees. A child who's linked to her only by `PEDI sealing` is counted too. An answer such as `child 1:I9 of 1:I1 step` puts either right.
- **`STAT disproven` is lost beside `_FREL` and `_MREL`,** and the child is counted. Answer `none` for each of those links.
- **A child can be in the wrong branch with no question,** if one file has the child under her daughter alone and the other under her son alone. Answer `none` for the wrong link.

These affect the chart, the questions and the combined tree:
- **The chart can be out of order.** A child born ABT 1950 is drawn after one born in 1951, until a `born` answer gives a plain date. A second marriage can be drawn first, since marriages follow the first file's order, and then the second's. Give the file that has them all in order first.
- **A remark after a `name` answer becomes part of the name,** even after a `#`. Put remarks on lines of their own.
- **An unjoined head of a branch brings false questions** about cousins who share a name. Answer the question about the head first, and run it again.
- **Twins such as Henry and Harry are always asked about** as one person who's entered twice. Both are counted, so you can ignore that question.
- **Most impossible dates aren't asked about,** such as a birth long after the mother's death.
- **The combined tree can lose a few things:** `SEX X`, what's written under a link to `@VOID@`, and an adoption in a family with no parents. Keep the cousins' own files.

A family of 30,000 takes two or three seconds, or about ten if it has no dates of birth. A deep, intermarried ancestry is slow: 10,000 people in 40 generations take seven to ten seconds. The chart doesn't need the guest's distant ancestors, so you can export the trees without them.

## What is proved and what is only tested

**Proved**, for any two trees and any answers, if the run finishes:
- No join makes someone their own ancestor, by either file's links of birth and adoption. No such link is dropped or invented while people are matched.
- Two records from one file are never joined, not even through a third.
- A shared name alone never makes a match. Two records are joined only if the family says so, or if they're the same kind of relative (parent, partner, child or sibling) of two that were joined earlier.
- Two records that the family says are the same are always joined. Otherwise, two are never joined if the family says that they're different, if one is a man and the other a woman, or if both have suffixes, such as Sr. and Jr., and share none.
- Each name, date and link in the answers file is settled just as its line says, whatever the order of the lines, and nothing else is settled. That the chart and the combined file show it is only tested.
- The count follows links of birth and adoption alone. Where the family has settled a link, its answer replaces what the files say. No answer makes someone their own ancestor.
- The table of generations counts each descendant once, in their generation nearest to the guest of honor, and "All descendants" is their total. Two joined records count as one person, but someone whose two records weren't joined counts as two.
- The chart counts only her descendants, each in that same generation. That it has every one of them just once is only tested.
- Each child of hers whom the chart counts has a branch, in the chart's order. The branches add up to the number of descendants that the chart counts. The size of each branch is only tested.
- A joined person keeps every date of birth and death that was read from either record, each marked with its file. Keeping a couple's dates is only tested, and so is getting any date or other fact into the report and the combined file.
- The only file that's written is `--out`, and only after a check that it isn't one of the trees or the answers file. Another program could still swap the files between the check and the write.

The proofs don't cover reading the files, deciding which families are the same one, or writing out the results. So a link that's misread is counted as it was read. Nor do they show that the right people are joined, that every doubt is asked about, that good input is accepted, or that a run finishes.

**Checked on every run:** a match that the program has chosen is tested again as it's joined, and the program stops if that would break one of the first two rules.

**Only tested.** Tests check the following, but no proof does:
- The trees and the answers file are read correctly, and each option or answer reaches the people whom it names.
- The right people and families are joined, and a half-sibling, a particle or a nickname doesn't hide a clash. It's proved that a chosen match scores clearly above its rivals, but not that the scores are right.
- An adoption by one of a couple isn't taken for the other's.
- The family is asked about doubtful pairs, look-alikes in different places, conflicting dates, and two birth parents who can't both be right. The count has a warning when an answer could change it.
- Each `Answer:` line can be used, and a question goes once it's answered. The order of the answers changes nothing that's written.
- Answers are refused just when they contradict each other or the rules, and the refusal names the right lines.
- The chart and the tables are laid out correctly. "All branches" equals "All descendants", and `--branches` changes nothing else in the report or the combined tree.
- The combined tree reads back with the same links, and no answer loses a cousin's date from it.

Besides fixed examples, the tests use generated trees that are full of namesakes, with generated answers. They also invent families that two cousins each record badly, and check that no two different people are joined, and that the counts are right once the questions are answered.

To check all of this, run `stet prove --thorough` and then `stet test --thorough --scripts`.
