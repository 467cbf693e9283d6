# Aunt Lucy says that everyone called Harold "Bud".
same I4=P4
name 1:I4 Harold "Bud" /Hale/

# From her birth certificate.
born 1:I3 2 JUN 1949

# The names that they go by.
name 1:I1 Rose /Marsh/
name 1:I2 Walter /Hale/
name 1:I3 Peggy /Park/
name 1:I5 Fred /Marsh/
name 1:I6 Wally /Marsh/
name 1:I7 Joe /Park/
name 1:I9 Lucy /Park/

# Rose adopted Fred's son after their wedding.
child 1:I11 of 1:I1 adopted
