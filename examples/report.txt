Chart
-----
Rose Whitlock / Rosie Marsh, b. 14 MAR 1927
+ Walter Hale / Walt Hale, b. 1924, d. 1957, m. JUN 1948
│ 1 Margaret Hale / Peggy Park, b. 2 JUN 1949 [ann.ged] or 1950 [ben.ged]
│ + Joseph Park / Joe Park, b. 1947, m. 1972
│ │ 2 Rose Park, b. 1974
│ │ │ 3 Ann Park, b. 21 AUG 1999
│ │ 2 Lucille Park / Lucy Park, b. 5 MAY 1978 (adopted)
│ 1 Harold Hale, b. 9 NOV 1952
│ 1 Bud Hale, b. ABT 1953
+ Frederick Marsh / Fred Marsh, b. 1920, d. 2004, m. 1960
│ - Samuel Marsh, b. 1946 (stepchild, not counted)
│ 1 Walter Marsh / Wally Marsh, b. 30 JAN 1962
│ + Inés Ortega, b. 1963, m. 1984
│ │ 2 Rose Marsh, b. 1985
│ │ │ 3 Ben Marsh, b. 2006

Generations
-----------
1  Children             4
2  Grandchildren        3
3  Great-grandchildren  2
   All descendants      9
1 question below could change these numbers.

Files
-----
ann.ged has 11 people, and ben.ged has 11 people.
With 7 found in both, the combined tree has 15 people.

Questions that could change the count
-------------------------------------
1. Are these the same person?
   - Harold Hale, b. 9 NOV 1952 (I4 in ann.ged), child of Walter Hale and Rose Whitlock
   - Bud Hale, b. ABT 1953 (P4 in ben.ged), child of Walt Hale and Rosie Marsh
   They have the same place in the family, but their given names don't agree.
   If so, add --same I4=P4. If not, add --different I4=P4.

Other questions
---------------
2. What's the date of birth for Margaret Hale (I3 in ann.ged, P3 in ben.ged)?
   - 2 JUN 1949 in ann.ged
   - 1950 in ben.ged
