0 HEAD
1 SOUR ANN
1 GEDC
2 VERS 5.5.1
2 FORM LINEAGE-LINKED
1 CHAR UTF-8
0 @I1@ INDI
1 NAME Rose /Whitlock/
1 SEX F
1 BIRT
2 DATE 14 MAR 1927
1 FAMS @F1@
1 FAMS @F2@
0 @I2@ INDI
1 NAME Walter /Hale/
1 SEX M
1 BIRT
2 DATE 1924
1 DEAT
2 DATE 1957
1 FAMS @F1@
0 @I3@ INDI
1 NAME Margaret /Hale/
1 SEX F
1 BIRT
2 DATE 2 JUN 1949
1 FAMC @F1@
1 FAMS @F3@
0 @I4@ INDI
1 NAME Harold /Hale/
1 SEX M
1 BIRT
2 DATE 9 NOV 1952
1 FAMC @F1@
0 @I5@ INDI
1 NAME Frederick /Marsh/
1 SEX M
1 BIRT
2 DATE 1920
1 DEAT
2 DATE 2004
1 FAMS @F2@
0 @I6@ INDI
1 NAME Walter /Marsh/
1 SEX M
1 BIRT
2 DATE ABT 1961
1 FAMC @F2@
0 @I7@ INDI
1 NAME Joseph /Park/
1 SEX M
1 BIRT
2 DATE 1947
1 FAMS @F3@
0 @I8@ INDI
1 NAME Rose /Park/
1 SEX F
1 BIRT
2 DATE 1974
1 FAMC @F3@
1 FAMS @F4@
0 @I9@ INDI
1 NAME Lucille /Park/
1 SEX F
1 BIRT
2 DATE 1978
1 FAMC @F3@
2 PEDI adopted
0 @I10@ INDI
1 NAME Ann /Park/
1 SEX F
1 BIRT
2 DATE 21 AUG 1999
1 FAMC @F4@
0 @I11@ INDI
1 NAME Samuel /Marsh/
1 SEX M
1 BIRT
2 DATE 1946
1 FAMC @F2@
0 @F1@ FAM
1 HUSB @I2@
1 WIFE @I1@
1 CHIL @I3@
1 CHIL @I4@
1 MARR
2 DATE 1948
0 @F2@ FAM
1 HUSB @I5@
1 WIFE @I1@
1 CHIL @I6@
1 CHIL @I11@
2 _FREL Natural
2 _MREL Step
1 MARR
2 DATE 1960
0 @F3@ FAM
1 HUSB @I7@
1 WIFE @I3@
1 CHIL @I8@
1 CHIL @I9@
1 MARR
2 DATE 1972
0 @F4@ FAM
1 WIFE @I8@
1 CHIL @I10@
0 TRLR
