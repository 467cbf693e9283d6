# Notes

These are the rules that must always hold, and then the others that neither SPEC.md nor README.md gives.

## Rules that must always hold
1. No merge or answer makes someone their own ancestor, by birth or adoption. Step and foster links aren't ancestry.
2. Two people from the same file are never joined, not even through a third.
3. A shared name alone never makes a match. Two records are joined only if the family says so, or if they're the same kind of relative of two that are joined already.
4. When the files disagree on a date, both dates are kept, each with the file that it came from. No answer loses a date that a cousin recorded.
5. Every descendant is counted, and only once, among the generations and among the branches alike.
6. When it isn't clear who is who, the family is asked, and nobody is joined on a guess.
7. The cousins' own files and the answers file are never changed.
8. Two records whose suffixes clash are never joined unless the family says so, whichever file comes first.
9. Two birth parents who can't both be right are asked about, whichever files give them, until the family's answers settle that. They may be two mothers or fathers from different families, or a parent and that parent's descendant.
10. Every answer is obeyed in the chart, the counts and the combined tree alike, or stops the run. None is quietly ignored, and their order doesn't matter.
11. The branches go by the same joins and links as the chart, including those that the family's answers settle.
12. `--branches` adds its section to the report, and changes nothing else.
13. A relative, a particle or a nickname never hides a clash that would otherwise keep two people apart. Relatives outweigh a clash only where a rule for matching says so, as in a confirmed pair.
14. Her partner's adoption of a child doesn't make the child her descendant, provided that the same file gives the child another birth mother. If it gives none, the child is counted as hers, with no question unless the other file disagrees.

## Counting
- An adoption names one of a couple by `ADOP HUSB`, `ADOP WIFE`, or a `_FREL` or `_MREL` line with nothing for the other. README.md says what the child then is to the other. A PEDI line that isn't `adopted`, or "STAT disproven", still holds for that other, and so does a link of theirs in another of that file's families.
- For that rule, a birth mother is a woman, or a WIFE of no recorded sex, whose link is a birth or of no stated kind, and who didn't adopt the child. It's the same for a father. A link that only the rule gives doesn't count as one.
- Settling a birth can reorder the chart, and so move someone who descends by two equally long lines to another branch. Even so, a question about a date never brings the warning that the numbers could change.

## Matching
- Two records are joined if their given names are the same or nicknames, nothing below speaks against it, and no other candidate for either fits nearly as well. They need no date or second relative in common. Having the same name, where the other candidate has its nickname, isn't enough to settle that. Which file comes first makes no difference.
- Matches that are found together, and together would make someone their own ancestor, are all asked about.
- A pair is *confirmed* if it has relatives in common on two of three sides: parents, partners and children.
- A joined sibling counts as a common parent if each file gives that sibling the same parents as its own record, or gives neither any, unless each names just one parent. Any other sibling may be a half-sibling, who's enough for a match with nothing against it, but is no common parent and confirms nothing.
- A given name that's only similar (a middle name, an initial, one letter off, or a clashing middle name) needs the same day of birth, or births that agree in a confirmed pair.
- Two records' middle names *clash* if both have some, and neither's first one fits any of the other's. Last words that they share don't count. Nor do particles, unless one has nothing else, as in Minh Van. A record with several names needs just one whose middle names fit, but not a NICK or _AKA line, or a shorter form of another name.
- A given name that's different or missing needs the same day of birth in a confirmed pair. Words such as Unknown, Baby, Twin and "Daughter of Rose" aren't names.
- One word in parentheses may be a nickname, so it can match the other record's given name. It can't match another word in parentheses, since both may be a maiden name or a remark.
- Births over two years apart need a confirmed pair. Deaths that far apart need that or the same day of birth.
- Different surnames need the same day of birth, a confirmed pair, or a common parent and births that agree. Anyone who isn't recorded as male may have a partner's surname, but sharing that one doesn't make up for two different maiden names.
- A particle isn't a surname in common, even before a hyphen, unless it's all that one of the two has, as Le may be.
- Two partners of one person need the same day of birth or a confirmed pair, if they may be from two marriages. That's so if the weddings are over two years apart, one was divorced before the other's wedding, their names have different words in parentheses, or each has children and they share no surname but the partner's.
- Different birth parents need the same day of birth, or births that agree in a confirmed pair.
- A disagreement about an adoption, a stepchild or a foster child needs births that agree, and counts against the pair if there's another candidate. If it's about their own parents, it also needs the same day of birth or a confirmed pair. A file may leave an adoption unmentioned, unless that could confuse a birth parent with an adoptive one.
- Someone whose date or age of death may be in their childhood needs the same day of birth, deaths that agree, or a record of a birth that surely came before the death.
- Records of different sexes, or of a child who died and someone who was born later or had a family, are only joined by `--same`. So are two of whom one died before the other's wedding, or over two years before the other's child was born.
- Two records' suffixes *clash* if both have one and they share none. Until the family joins such records, they aren't a relative in common for anyone else. A suffix doesn't break a tie between candidates.
- A record has the suffixes of all its names, including their GIVN and SURN lines. One that follows words such as "son of" is someone else's.
- A name that has a suffix, in an option or in a `same` or `different` line, can fit a record that has none, unless the suffix is IV.
- A `--same` that would break rule 1 or 2, or that's also given as `--different`, stops the run with nothing written. So does a file in which someone is already their own ancestor. A `child` answer that takes away a link of the loop doesn't clear the way for either, so the file has to be corrected.

## Questions
- A pair that fails the rules above is asked about, unless it's plainly two people. Any two unmatched children of one parent are asked about, unless their names disagree and so do their sexes or their births, by over two years.
- Suffixes that clash are the reason for a question only if the pair would otherwise be joined, or has no doubt but a close rival.
- A descendant who looks like someone elsewhere in the other file, in any generation, is asked about, unless their births are over two years apart. A vague birth, such as "before 1971", is apart only if all of its span is. If a birth is missing or can't be read, the two need one generation, a shared suffix, or partners whose given names are the same or nicknames and whose surnames and suffixes don't clash. In a branch of look-alikes, only the head is asked about.
- A question about two in-laws is listed as one that could change the count, if matching could spread from them to a descendant.
- Two descendants in one file with the same given name and day of birth are both counted, and asked about. The name and the date may come from the other file's record of one of them.
- These are asked about too: a birth parent under twelve, different sexes, a child who's only recorded as a couple's stepchild, and a link to a record that's missing.
- Two birth parents (rule 9) are asked about once, if each file has one whom the other doesn't list as a parent of any kind, or if one file has both and they aren't a couple in one of the child's families in either file. Both links are kept.
  - It goes by what each link is in the combined tree, so that tree raises the question again as an input, and an adoption by a grandparent raises none.
  - A man and a woman are asked about only if one descends from the other, however far apart they are. A parent whose record has no sex has the other file's.
  - No question offers `--same` for two of whom one descends from the other, or for two whom one file has.
  - If one file has both, the question has the warning if either is the guest or her descendant. They're named by their records in the earlier file that gives both as birth parents, or else that lists both at all, in that file's order of people.
- If one file makes a child a descendant and the other says stepchild or foster child, they're counted and asked about. The combined tree has only the first account.
- Conflicting dates of birth, death, marriage and divorce are asked about. Two places, or two dates of another event such as a baptism or a burial, are both kept without a question.

## Answers
- The answers file may have a byte-order mark. A line that isn't UTF-8 isn't understood, which is exit 1. Its words, such as `born` and `step`, are in lower case. Spaces around a line don't count, and several in a name or a date count as one.
- There's one answers file, so a second `--answers` is a wrong option.
- `same` and `different` take what the options take, so no `1:` or `2:`. They may keep the shell's quotes. No other answer affects the words of a "same person?" question. Look-alikes are sought among the descendants as settled.
- A settled date has to be one that can be read in full, so not a phrase or 3/4/1950. It orders the siblings and decides the under-twelve question, in place of the files' dates.
- Two lines settle a name or a date differently unless they write it the same way, since it's shown as written.
- A question about links goes once all its links are answered, or its cause is gone. It's judged by the links and births as settled, so an answer can raise one too.
- A question has no `Answer:` line for someone who has no id, or for a family that no two partners single out.
- A refusal names every line that's wrong in the first of these ways that it meets: it can't be read or names an unknown person; it's a `same` or `different` that can't be followed; it has no such link or couple, or disagrees with another line; it's a `child` line on a loop.
- After `none`, the child leaves each family that has that parent, and is the other parent's child in a family with no partner, unless another family already says as much. The chart draws them there. The same goes for a child of three partners whose links can't be written in one family. The notes on the old link move to the child's record.
- Once one of a child's links is settled, an ADOP event that disagrees with any of them keeps its date and notes, but no longer points to the family.

## Dates
- "About", "estimated" and "calculated" mean up to two years each way. A span of over ten years says nothing in favor of a match.
- Where dates agree and none is settled, the chart shows the most exact one.
- A date that can't be read, such as a phrase, 3/4/1950 or one in another calendar, is kept as written. It conflicts with any date that's written differently. If it's a day, a month and a year of four digits, the year is still used for matching.
- "Before 1950" and "after 1950" both include 1950, as in GEDCOM 7.

## Files
- The trees can be in UTF-8, UTF-16 with a byte-order mark, or Windows-1252 if the header says ANSI. ANSEL with accents is refused, and so is a file that has no trailer.
- Adoptions and stepchildren are read from PEDI, ADOP, _FREL and _MREL. A kind of child that isn't recognized isn't counted, and nor is a link with "STAT disproven". One that's only challenged is.
- The combined tree is GEDCOM 5.5.1 in UTF-8. It has everyone from both files, descendant or not, with their notes, sources and unknown tags. It leaves out the headers, CHAN and RIN.
- It says what a child is to each parent, by _FREL and _MREL, wherever an ADOP event could have a link read otherwise. Where one of a couple adopted the other's own child, the CHIL line has `_OWN Y`. That's read as saying so, whatever other birth parents the file has.
- A suffix that's only on a name's NSFX line is printed after the name in the report, as it's written there. The rest of that line isn't.
- Its people and families have new ids, and cite their old ones. Questions and answers use the old ids.
- Two families become one if they have the same couple, the same single parent (or none) and a child in common, or if one adds nothing to the other. If a couple married twice, their children and then their wedding dates say which family is which. A family that an ADOP event points to always adds something. A child never gains a parent that neither file gave them.
- A couple are written as HUSB and WIFE, even if a file has two of one. A family with more than two partners is only joined with one that has them all in the same places.
