# Reviews

## 2027-01-07, of 512fdee

Tried on the built program: small families at the edges of the rules, the gaps that README.md and NOTES.md name, the combined file as an input, a file cut short, pipes, `--out` through symbolic and hard links, odd names, and files of up to 50,000 people. Also 6,000 random pairs of trees with `child` answers. None panicked. In the 5,507 that were accepted, the chart, the generations and the branches had one total, the generations were the same with the files swapped and with the combined file read back, and reversing and repeating the answers changed nothing.

### Bugs, worst first
A is the first file and B the second, and the guest is Rose Hale, b. 1927. Every run exits with 0.

1. **A man and his family are counted twice, with no question.**
   - Input: both files have Rose's son Harold Hale, b. 1949. A has Tom Hale, b. 3 MAR 1970, as Rose's son. B has Tom Hale, b. 4 MAR 1970, as Harold's. In both, Tom married Sue Reed, b. 5 MAY 1972, on 6 JUN 1995, and they have an undated daughter, Zoe Hale.
   - Right: ask whether the Toms are one man, and warn that the count could change. SPEC.md counts each descendant once, and NOTES.md asks about "a descendant who looks like someone elsewhere in the other file" (see also rules 6 and 9).
   - Got: Tom, Sue and Zoe are on the chart twice, "All descendants" is 5 for three people, and Questions says "None." It's the same for births of 1970 and 1971, or of 1970 and none. With 1970 in both, it does ask.

2. **Two birth mothers aren't asked about if one file has both.**
   - Input: both files have Rose's daughter Peggy, b. 1949, and Peggy's son Tom, b. 3 MAR 1968. A also lists that Tom as a `CHIL` of Rose's family. No link has a kind.
   - Right: "Which of these is a birth parent of Tom", with the warning. NOTES.md says that "two birth fathers or mothers" are asked about, and SPEC.md turns contradictions into questions.
   - Got: Tom is counted as Rose's child, and heads a branch of his own. Questions says "None." In the same way, a combined tree that was written with that question open loses it when it's used as an input.

3. **A disproven child is counted, and written as a birth child.**
   - Input: only A has Tom. His record has `1 FAMC @F1@`, `2 STAT disproven`. F1 is Walter and Rose's family, and its `CHIL` line for him has `2 _FREL Natural` and `2 _MREL Natural`.
   - Right: no descendants. NOTES.md says that a link with "STAT disproven" isn't counted.
   - Got: Tom is in generation 1, with no question. The combined tree gives the link `2 PEDI birth`, and has lost the `STAT` line.

4. **An elder child with an approximate birth is drawn after the younger ones.**
   - Input: the files in examples/, with `--guest I1=P1 --same I4=P4` and the one answer `born 1:I3 ABT 1950`.
   - Right: Margaret, b. ABT 1950, comes before Harold, b. 9 NOV 1952, since a birth "orders the siblings" (NOTES.md).
   - Got: Harold is first. With no answers, children born ABT 1950, 1951 and 9 NOV 1952 come out as 1951, 1952, ABT 1950, on the chart and under Branches.

5. **A recorded sex is lost without a word.**
   - Input: Rose's child Sam Hale, b. 1950, has `1 SEX X` in A, as GEDCOM 7 allows, and `1 SEX F` in B.
   - Right: ask, as NOTES.md says of different sexes, or at least keep A's value in a note. NOTES.md lists only the headers, CHAN and RIN as left out.
   - Got: they're joined, and Questions says "None." The combined tree has `SEX F`, and no trace of X.

6. **Two records are joined on a description that isn't a name.**
   - Input: in each file, Rose's daughter Peggy has one daughter, whose NAME is "Granddaughter of Rose". A's was born in 1970, and B's is undated.
   - Right: ask, as it does for "Daughter of Peggy". NOTES.md says that such words aren't names, and that a missing name needs the same day of birth in a confirmed pair.
   - Got: one granddaughter, and no question. It's the same for "Grandson of Rose", "Brother", "No Name" and "Not Known".

7. **A deep, intermarried ancestry takes minutes.**
   - Input: both files have the same 40 generations above Rose, much as an imported noble line would. In each, everyone marries, and each couple has two children, chosen at random from the next generation. Everyone has a name and a year of birth.
   - Right: seconds. README.md gives about five for a family of 30,000, and a tree of 30,000 descendants and partners took 0.6 s here.
   - Got: 8 s for 10,000 people, 78 s for 30,000 and 431 s for 50,000. With 45,000 in 15 generations, it took 24 s.

### For the owner to decide
These were all seen. They follow the written rules or were known already, but could hurt.
- **Two people become one, and the count has no warning.** README.md's cases all do this: undated wives called Mary, twins Tom and Joe who each married a Mary, half-brothers with one name, and a baby whose death has no date. The baby is joined even if his burial is dated 9 MAR 1950 and the other has a child born in 1990.
- **So do sisters with two forms of one name.** Eliza, b. 3 MAR 1950, in A and Beth, b. 9 NOV 1951, in B are joined, though their husbands and children differ. Only the date is asked about.
- **One person stays two.** Rose's son Harold, b. 1952, in A and Bud, b. 1956, in B are both counted, with no question.
- **A child can be in the wrong branch.** A has Zoe under Peggy alone, and B under Peggy's brother Harold alone. After `same`, she's the child of a brother and sister, is in Peggy's branch, and nothing is asked.
- **Someone with two lines of descent is in just one branch.** A grandson whom Rose adopted adds nothing to his mother's row. This is the open question in NOTES.md.
- **One warning can't be cleared.** Real twins Henry and Harry always get "Is one person entered twice?", even after `same` and `different` lines for all four pairs.
- **A question can offer a `--same` that's then refused.** A has Rose, Tom Jr and Al in one line, and B has Rose, Al and Tom Jr. Once the Als are joined, it offers to join the Toms.
- **A question can misstate the combined tree.** With `PEDI birth` in A and an ADOP event in B, it says "For now, the combined tree says birth child", but that tree reads back as adopted.
