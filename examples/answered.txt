Chart
-----
Rose Marsh, b. 14 MAR 1927
+ Walter Hale, b. 1924, d. 1957, m. JUN 1948
│ 1 Peggy Park, b. 2 JUN 1949
│ + Joe Park, b. 1947, m. 1972
│ │ 2 Rose Park, b. 1974
│ │ │ 3 Ann Park, b. 21 AUG 1999
│ │ 2 Lucy Park, b. 5 MAY 1978 (adopted)
│ 1 Harold "Bud" Hale, b. 9 NOV 1952
+ Fred Marsh, b. 1920, d. 2004, m. 1960
│ 1 Samuel Marsh, b. 1946 (adopted)
│ 1 Wally Marsh, b. 30 JAN 1962
│ + Inés Ortega, b. 1963, m. 1984
│ │ 2 Rose Marsh, b. 1985
│ │ │ 3 Ben Marsh, b. 2006

Generations
-----------
1  Children             4
2  Grandchildren        3
3  Great-grandchildren  2
   All descendants      9

Files
-----
ann.ged has 11 people, and ben.ged has 11 people.
With 8 found in both, the combined tree has 14 people.

Questions
---------
None.
