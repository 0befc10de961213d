0 HEAD
1 SOUR EXAMPLE
1 SUBM @U1@
1 GEDC
2 VERS 5.5.1
2 FORM LINEAGE-LINKED
1 CHAR UTF-8
0 @U1@ SUBM
1 NAME Ann Lee
1 ADDR 12 Elm Street
0 @I1@ INDI
1 NAME Ann /Lee/
1 SEX F
1 BIRT
2 DATE 4 JUN 1985
2 SOUR @S2@
1 FAMC @F1@
0 @I2@ INDI
1 NAME Tom /Lee/
1 BIRT
2 DATE 1931
1 DEAT
2 DATE 9 MAR 2011
1 NOTE Obituary: he leaves a daughter, Ann Lee.
1 FAMC @F2@
1 FAMS @F1@
0 @I3@ INDI
1 NAME Rosa /Díaz/
1 FAMS @F1@
0 @I4@ INDI
1 NAME Walter /Lee/
1 BIRT
2 DATE ABT 1890
2 SOUR @S1@
3 PAGE Folio 12
1 NOTE @N1@
1 FAMS @F2@
0 @I5@ INDI
1 NAME Edith /Marsh/
1 FAMS @F2@
0 @I6@ INDI
1 NAME May /Lee/
1 BIRT
2 DATE 1916
1 FAMC @F2@
0 @F1@ FAM
1 HUSB @I2@
1 WIFE @I3@
1 CHIL @I1@
1 MARR
2 DATE 1980
0 @F2@ FAM
1 HUSB @I4@
1 WIFE @I5@
1 CHIL @I6@
1 CHIL @I2@
1 MARR
2 DATE 2 APR 1914
0 @N1@ NOTE Walter kept bees behind the mill, and sold the hon
1 CONC ey at the market.
1 CONT
1 CONT   He never learned to swim.
0 @S1@ SOUR
1 TITL Parish register of St Mary
0 @S2@ SOUR
1 TITL Ann's birth certificate
0 TRLR
