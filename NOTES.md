# Notes

## Open questions
SPEC.md leaves these open. Each has the answer that the program uses today.
- **What format are the files in?** GEDCOM, since every family tree program exports it.
- **Who is a descendant?** A child by birth or adoption. Stepchildren and foster children are shown on the chart, but aren't counted.
- **Which generation has someone who descends by two lines?** The one that's nearest to the guest of honor.

## Rules that must always hold
1. No merge makes someone their own ancestor.
2. Two people from the same file are never joined, not even through a third.
3. A shared name alone never makes a match. Two records are joined only if the family says so, or if they're the same kind of relative of two that are joined already.
4. When the files disagree on a date, both dates are kept, each with the file that it came from.
5. Every descendant is counted, and only once.
6. When it isn't clear who is who, the family is asked, and nobody is joined on a guess.
7. The cousins' own files are never changed.
