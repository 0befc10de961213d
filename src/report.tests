import ./cut_helpers { warnings_for }

test "a broken pointer in the branch is pointed out" {
  expect warnings_for("1 SOUR @S9@|1 SOUR @VOID@|0 @O@ INDI|1 FAMC @F9@")
    == ["line 4: left out a broken pointer, 1 SOUR @S9@"]
}

test "there are still warnings about what goes with a dropped line" {
  dropped = "this text was dropped, since it seems to name Ann Marie /Lee/, who is withheld"
  expect warnings_for(
    "1 EVEN Ann Lee|2 NOTE Ann Lee|2 SOUR @S@|0 @S@ SOUR|1 TITL Ann Lee|1 REPO @R9@",
    drops_mentions: true,
  )
    == [
      "line 4: {dropped}",
      "line 5: {dropped}",
      "line 9: left out a broken pointer, 1 REPO @R9@",
      "line 8: {dropped}",
    ]
}
