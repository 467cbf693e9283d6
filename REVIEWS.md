# Reviews

Mended since they were found: bugs 1 and 2 of the first review and its last gap, and bugs 1 to 5 of the second. The owner has decided that someone with two lines of descent stays in just one branch. The rest are open.

## 2027-01-07, of 512fdee

Tried on the built program: small families at the edges of the rules, the gaps that README.md and NOTES.md name, the combined file as an input, a file cut short, pipes, `--out` through symbolic and hard links, odd names, and files of up to 50,000 people. Also 6,000 random pairs of trees with `child` answers. None panicked. In the 5,507 that were accepted, the chart, the generations and the branches had one total, the generations were the same with the files swapped and with the combined file read back, and reversing and repeating the answers changed nothing.

### Bugs, worst first
A is the first file and B the second, and the guest is Rose Hale, b. 1927. Every run exits with 0.

1. **A man and his family are counted twice, with no question.**
   - Input: both files have Rose's son Harold Hale, b. 1949. A has Tom Hale, b. 3 MAR 1970, as Rose's son. B has Tom Hale, b. 4 MAR 1970, as Harold's. In both, Tom married Sue Reed, b. 5 MAY 1972, on 6 JUN 1995, and they have an undated daughter, Zoe Hale.
   - Right: ask whether the Toms are one man, and warn that the count could change. SPEC.md counts each descendant once, and NOTES.md asks about "a descendant who looks like someone elsewhere in the other file" (see also rules 6 and 9).
   - Got: Tom, Sue and Zoe are on the chart twice, "All descendants" is 5 for three people, and Questions says "None." It's the same for births of 1970 and 1971, or of 1970 and none. With 1970 in both, it does ask.

2. **Two birth mothers aren't asked about if one file has both.**
   - Input: both files have Rose's daughter Peggy, b. 1949, and Peggy's son Tom, b. 3 MAR 1968. A also lists that Tom as a `CHIL` of Rose's family. No link has a kind.
   - Right: "Which of these is a birth parent of Tom", with the warning. NOTES.md says that "two birth fathers or mothers" are asked about, and SPEC.md turns contradictions into questions.
   - Got: Tom is counted as Rose's child, and heads a branch of his own. Questions says "None." In the same way, a combined tree that was written with that question open loses it when it's used as an input.

3. **A disproven child is counted, and written as a birth child.**
   - Input: only A has Tom. His record has `1 FAMC @F1@`, `2 STAT disproven`. F1 is Walter and Rose's family, and its `CHIL` line for him has `2 _FREL Natural` and `2 _MREL Natural`.
   - Right: no descendants. NOTES.md says that a link with "STAT disproven" isn't counted.
   - Got: Tom is in generation 1, with no question. The combined tree gives the link `2 PEDI birth`, and has lost the `STAT` line.

4. **An elder child with an approximate birth is drawn after the younger ones.**
   - Input: the files in examples/, with `--guest I1=P1 --same I4=P4` and the one answer `born 1:I3 ABT 1950`.
   - Right: Margaret, b. ABT 1950, comes before Harold, b. 9 NOV 1952, since a birth "orders the siblings" (NOTES.md).
   - Got: Harold is first. With no answers, children born ABT 1950, 1951 and 9 NOV 1952 come out as 1951, 1952, ABT 1950, on the chart and under Branches.

5. **A recorded sex is lost without a word.**
   - Input: Rose's child Sam Hale, b. 1950, has `1 SEX X` in A, as GEDCOM 7 allows, and `1 SEX F` in B.
   - Right: ask, as NOTES.md says of different sexes, or at least keep A's value in a note. NOTES.md lists only the headers, CHAN and RIN as left out.
   - Got: they're joined, and Questions says "None." The combined tree has `SEX F`, and no trace of X.

6. **Two records are joined on a description that isn't a name.**
   - Input: in each file, Rose's daughter Peggy has one daughter, whose NAME is "Granddaughter of Rose". A's was born in 1970, and B's is undated.
   - Right: ask, as it does for "Daughter of Peggy". NOTES.md says that such words aren't names, and that a missing name needs the same day of birth in a confirmed pair.
   - Got: one granddaughter, and no question. It's the same for "Grandson of Rose", "Brother", "No Name" and "Not Known".

7. **A deep, intermarried ancestry takes minutes.**
   - Input: both files have the same 40 generations above Rose, much as an imported noble line would. In each, everyone marries, and each couple has two children, chosen at random from the next generation. Everyone has a name and a year of birth.
   - Right: seconds. README.md gives about five for a family of 30,000, and a tree of 30,000 descendants and partners took 0.6 s here.
   - Got: 8 s for 10,000 people, 78 s for 30,000 and 431 s for 50,000. With 45,000 in 15 generations, it took 24 s.

### For the owner to decide
These were all seen. They follow the written rules or were known already, but could hurt.
- **Two people become one, and the count has no warning.** README.md's cases all do this: undated wives called Mary, twins Tom and Joe who each married a Mary, half-brothers with one name, and a baby whose death has no date. The baby is joined even if his burial is dated 9 MAR 1950 and the other has a child born in 1990.
- **So do sisters with two forms of one name.** Eliza, b. 3 MAR 1950, in A and Beth, b. 9 NOV 1951, in B are joined, though their husbands and children differ. Only the date is asked about.
- **One person stays two.** Rose's son Harold, b. 1952, in A and Bud, b. 1956, in B are both counted, with no question.
- **A child can be in the wrong branch.** A has Zoe under Peggy alone, and B under Peggy's brother Harold alone. After `same`, she's the child of a brother and sister, is in Peggy's branch, and nothing is asked.
- **Someone with two lines of descent is in just one branch.** A grandson whom Rose adopted adds nothing to his mother's row. This is the open question in NOTES.md.
- **One warning can't be cleared.** Real twins Henry and Harry always get "Is one person entered twice?", even after `same` and `different` lines for all four pairs.
- **A question can offer a `--same` that's then refused.** A has Rose, Tom Jr and Al in one line, and B has Rose, Al and Tom Jr. Once the Als are joined, it offers to join the Toms.
- **A question can misstate the combined tree.** With `PEDI birth` in A and an ADOP event in B, it says "For now, the combined tree says birth child", but that tree reads back as adopted.

## 2027-01-07, a second review, of 6f04842

The code hasn't changed since the review above, whose findings aren't repeated here.

Tried on the built program: stepfamilies, adoption by one of a couple, families with no parents, names with particles, without slashes or in other scripts, GEDCOM 7's lines, extreme dates, odd answers, and a large branch whose head isn't joined.

Nothing was found in the encodings, a write that fails partway (the old `--out` survives), a note of 500,000 lines or a person with 10,000 photos. None of 3,000 randomly edited copies of the examples panicked. In 2,000 random pairs of trees, the program's own questions were answered at random, for up to eight rounds. No note or place was lost, no pointer led nowhere, and no answer was asked for again.

### Bugs, worst first
A is the first file and B the second, and the guest is Rose Hale, b. 1927. Every run exits with 0.

1. **Two stepbrothers become one man, and a stepson's child is counted.**
   - Input: both files have Rose, her husband Fred Marsh and their son Wally. A also has John Hale, b. 3 MAR 1950, the son of Rose alone. B has John Marsh, b. ABT 1948, the son of Fred alone, and John's daughter Zoe.
   - Right: two Johns and two descendants, or a question. They have no parent in common, and NOTES.md says that different surnames need "the same day of birth, a confirmed pair, or a common parent and births that agree".
   - Got: one "John Hale / John Marsh". Zoe is counted as Rose's grandchild, the total is 3, and Questions says "None." Without Wally, they stay apart.

2. **Sisters whose middle names clash become one woman.**
   - Input: Rose and Walter have one daughter in each file. A's is `María del Carmen /Hale/`, b. 3 MAR 1950, and B's is `María del Pilar /Hale/`, b. 9 NOV 1951. They have different husbands and children.
   - Right: count both and ask, as it does for María Carmen and María Pilar. NOTES.md says that a clashing middle name needs the same day of birth, or births that agree in a confirmed pair.
   - Got: one daughter with two husbands, and no warning on the count. Only her birth is asked about, and nothing at all if one is undated.
   - These pairs are joined too: `Maria da Luz /Hale/` and `Maria da Graça /Hale/`; `Mary Ann Hale` and `Mary Jane Hale`, with no slashes; and `Mary Ann /Hale/` with `2 NICK Molly` and `Mary Jane /Hale/`. Written as `Mary Ann "Molly" /Hale/`, the last is asked about.

3. **A child whom only her husband adopted is counted as hers.**
   - Input: only A has Sam, the `PEDI birth` son of Carl and Edna Dunn. His record has `1 ADOP`, `2 FAMC @F1@`, `3 ADOP HUSB`, where F1 is Fred and Rose's family. Nothing else links him to F1.
   - Right: no descendants, or a question. The file says that Edna bore him and that Fred alone adopted him, and NOTES.md counts only birth and adoption.
   - Got: Sam is in generation 1 as Rose's own son, and Questions says "None." If he also has `1 FAMC @F1@`, `2 PEDI adopted`, he's counted as her adopted son.

4. **A man's two wives become one, if their maiden names share a particle.**
   - Input: both files have Rose's son Harold. In A, he and `Maria /dos Santos/`, b. 1951, have Tom, b. 1975. In B, he and an undated `Maria /dos Reis/` have Eva, b. 1995.
   - Right: ask, as it does for Santos and Reis, by the rule on different surnames that's quoted in bug 1.
   - Got: one wife, who's the mother of both, and Questions says "None." It's the same for van den Berg and van den Bosch, St. John and St. Clair, and Al-Masri and Al-Hassan.

5. **Her own son is printed as adopted, if his stepfather adopted him.**
   - Input: in both files, Sam is a `CHIL` of Walter and Rose, with no kind. He's also in F1, Fred and Rose's family, with `2 PEDI adopted`, and has `1 ADOP`, `2 FAMC @F1@`, `3 ADOP HUSB`.
   - Right: no remark under Rose and Walter, since neither adopted him.
   - Got: "1 Sam Hale, b. 1950 (adopted)" under Rose and Walter, and no question.

6. **An adoption is lost from the combined tree, if the parents aren't recorded.**
   - Input: each file has Rose and her brother Jim, b. 1930, in a family with no HUSB or WIFE. In B, Jim's link has `2 PEDI adopted`.
   - Right: keep it, as it does with the files swapped. NOTES.md lists only the headers, CHAN and RIN as left out.
   - Got: no trace of the adoption, and no question. If the other file knows their father, it's lost in either order.

7. **One open question brings hundreds of false ones.**
   - Input: the files are the same, except that Rose's son is Harold in A and Bud in B. His sons Tom and Joe each have a daughter, Ann Hale, b. 3 MAR 1999 and 9 NOV 2000.
   - Right: one question. NOTES.md says that in a branch of look-alikes "only the head is asked about".
   - Got: it also asks, twice, whether Tom's Ann is Joe's Ann, and offers a `--same` that would be wrong. An invented branch of 3,000 people with 20 given names got 307 such questions, and none once the head's was answered. One of 30,000 got 5,267.

### For the owner to decide
These were all seen. They follow the written rules or look deliberate, but could hurt.
- **A child who's only sealed to her is counted.** Sam has `PEDI birth` to the Dunns, and `PEDI sealing` to Fred and Rose. He's counted as her son with no question, and the combined tree drops the word. NOTES.md doesn't mention sealing.
- **What's written about an unknown person is dropped.** GEDCOM 7's `1 CHIL @VOID@`, with `2 PHRASE Daughter given up in 1945` and a note, leaves nothing in the report or the combined tree. Nor does a `HUSB @VOID@`.
- **A date that isn't read doesn't keep namesakes apart.** John, born and died "1950?", is joined to John, b. 1962, who has a child. Only the birth is asked about. A John who was christened on 3 MAR 1950 is joined to one born in 1962, with no question.
- **A surname without slashes can pass for a given name.** "Living Hale" and "Baby Hale" are joined with no question. So are sisters Ann, b. 1950, and an undated Beth, if both have `2 _AKA Miss Hale`.
- **Impossible dates aren't asked about.** Peggy, 1949 to 1955, has a daughter born in 1980, who's counted. The answer `died 1:I3 1900` is accepted for someone born in 1949.
- **A remark after an answer can reach the chart.** `name 1:I3 Peggy /Park/ # says Lucy` and `born 1:I3 1950 (or 1951?)` are both accepted, and printed with the remark.
- **A second marriage can be drawn first.** If only B has her marriage of 1948, it comes after that of 1960, and so do its children under Branches.
