import ./cuts { lines_sent }

test "someone who may be living keeps only family links" {
  expect lines_sent("1 NAME Ann|1 SEX F|1 FAMS @F@|2 NOTE Eloped|1 SOUR @S@|0 @F@ FAM|0 @S@ SOUR")
    == "[P]|1 FAMS @F@|[F]"
}

test "a dead person's record is kept whole, with what it needs in turn" {
  needed = "1 DEAT Y|2 SOUR @S@|3 PAGE 4|1 _OWN x|0 @S@ SOUR|1 REPO @R@|0 @R@ REPO|1 NOTE @N@"
    + "|0 @N@ NOTE a|1 CONC b|1 SOUR @S@"
  expect lines_sent("{needed}|0 @unused@ SOUR") == needed
}

test "a pointer that can't be followed goes, with the lines under it" {
  pointer = each("1 FAMC @F@", "1 ASSO @O@", "1 SOUR @gone@", "1 SOUR @VOID@", "1 SUBM @U@")
  expect lines_sent("{pointer}|2 NOTE a|3 CONT b|1 DEAT Y|0 @F@ FAM|0 @O@ INDI|1 DEAT Y|0 @U@ SUBM")
    == "1 DEAT Y"
}

test "a marriage is kept only if both partners are dead" {
  family = "0 @F@ FAM|1 HUSB @P@|1 WIFE @W@|1 MARR|2 DATE 1990"
  both_dead = "1 DEAT Y|1 FAMS @F@|2 NOTE Eloped|{family}|0 @W@ INDI|1 DEAT Y"
  expect lines_sent(both_dead) == both_dead
  expect lines_sent(both_dead.trim_suffix("|1 DEAT Y"))
    == "1 DEAT Y|1 FAMS @F@|[F]|1 HUSB @P@|1 WIFE @W@|[W]"
}

test "a partner who has no record may be living too" {
  family = "1 DEAT Y|0 @F@ FAM|1 HUSB @P@|1 MARR|2 DATE"
  expect lines_sent("{family} 1990") == "1 DEAT Y|[F]|1 HUSB @P@"
  expect lines_sent("{family} 1890") == "{family} 1890"
}

test "the dead say nothing about the living, apart from family links" {
  expect lines_sent(
    "1 BIRT|2 DATE 1900|1 ASSO @C@|2 RELA Godson|0 @F@ FAM|1 WIFE @P@|1 MARR|2 DATE 1918"
      + "|1 CHIL @C@|2 _MREL Adopted|0 @C@ INDI|1 NAME Tom"
  ) == "1 BIRT|2 DATE 1900|0 @F@ FAM|1 WIFE @P@|1 MARR|2 DATE 1918|1 CHIL @C@|[C]"
}

test "text can't get into a placeholder by continuing a link" {
  parents = "1 DEAT Y|0 @W@ INDI|1 DEAT Y|0 @F@ FAM|1 HUSB @P@|1 WIFE @W@"
  expect lines_sent("{parents}|0 @C@ INDI Tim|1 CONT Lee|1 FAMC @F@|2 CONT 1990")
    == "{parents}|[C]|1 FAMC @F@"
}

test "a dead person's own copy of their marriage to a living one is left out" {
  expect lines_sent("1 DEAT Y|1 MARR|2 DATE 1990|0 @F@ FAM|1 HUSB @P@|1 WIFE @W@|0 @W@ INDI")
    == "1 DEAT Y|[F]|1 HUSB @P@|1 WIFE @W@|[W]"
}
