// What's held back of the notes, sources and pictures that are shared with the living.
import server/scenarios { run_command }
import ./cut_helpers { lines_sent }
import ./main { expect_cut, with_tree }
import ./pictures_model { PicturesModel }
import ./samples { dead_tom, living_ann, wrote_one_person }

// Each of these is a picture of a.jpg, with these lines at its level 1. Any record comes last.
fn each_picture(lines: Str = "") -> Text {
  written_out = "1 OBJE|2 FILE a.jpg|{lines.replace("2 ", "3 ").replace("1 ", "2 ")}"
  each(written_out, "1 OBJE @O@|0 @O@ OBJE|1 FILE a.jpg|{lines}")
}

test "a note or a picture that's shared with a living person is left out" {
  shared = each(
    "0 @N@ NOTE|0 @L@ INDI|1 BIRT|2 NOTE @N@",
    "0 @N@ OBJE|0 @L@ INDI|0 @F@ FAM|1 WIFE @L@|1 OBJE @N@",
    "0 @N@ NOTE|0 @L@ INDI|1 OBJE @O@|0 @O@ OBJE|1 NOTE @N@",
    "0 @N@ OBJE|1 _FACE @L@|0 @L@ INDI",
  )
  expect lines_sent("1 DEAT Y|1 _SEE @N@|{shared}") == "1 DEAT Y"
}

test "a note that's shared only with the dead is kept" {
  needed = "1 DEAT Y|1 NOTE @N@|0 @N@ NOTE Twins"
  expect lines_sent("{needed}|0 @T@ INDI|1 DEAT Y|1 NOTE @N@") == needed
}

test "a source that's shared with a living person is named, but not quoted" {
  named =
    "1 DEAT Y|1 SOUR @S@|2 PAGE 3|0 @R@ REPO|0 @S@ SOUR|1 TITL Family|2 CONC  Bible|1 REPO @R@"
  expect lines_sent("{named}|1 TEXT Tom, born|2 CONT 1990|1 NOTE Tom's|0 @L@ INDI|1 SOUR @S@")
    == named.replace("0 @S@ SOUR", "[S]")
}

test "a shared source loses what's under its title and its repository, but for a call number" {
  source = "0 @S@ SOUR|1 TITL Bible|2 NOTE Tim|1 REPO @R@|2 NOTE Tim|3 CONT 1990|2 CALN 7|3 _X Tim"
  expect lines_sent("1 DEAT Y|1 SOUR @S@|{source}|0 @R@ REPO|0 @L@ INDI|1 SOUR @S@")
    == "1 DEAT Y|1 SOUR @S@|[S]|1 TITL Bible|1 REPO @R@|2 CALN 7|0 @R@ REPO"
}

test "a source that the living cite too keeps only what identifies it" with scenarios {
  tom = "{dead_tom}|1 SOUR @S1@|2 PAGE Flyleaf"
  title = "1 TITL Family|2 CONC  Bible"
  library = "0 @R1@ REPO|1 NAME York Library"
  expect_cut(
    "{tom}|{living_ann}|2 SOUR @S1@|0 @S1@ SOUR Ann, born 4 June 1985|{title}|2 NOTE Kept by Ann"
      + "|1 AUTH Edith Marsh|1 TEXT Births|2 CONT Ann, 1985|1 REPO @R1@|2 CALN Top shelf"
      + "|2 NOTE Ring first|1 NOTE @N1@|{library}|0 @N1@ NOTE Lent in 2020",
    "-a I1",
    "{tom}|0 @S1@ SOUR|{title}|1 AUTH Edith Marsh|1 REPO @R1@|2 CALN Top shelf|{library}",
    ["wrote 1 person (0 withheld), 0 families and 1 source"],
  )
}

test "a picture that the living have too isn't sent, whether written out or not" with scenarios {
  baby = "1 OBJE|2 FILE baby.jpg|2 TITL Christening, 1985"
  mill = "1 OBJE|2 FILE mill.jpg"
  note = "1 NOTE From the old album"
  expect_cut(
    "{dead_tom}|{baby}|{mill}|1 OBJE @O1@|1 BURI|2 OBJE|3 FILE grave.jpg|{note}"
      + "|{living_ann}|{baby}|1 OBJE|2 FILE picnic.jpg|1 OBJE @O2@|{note}"
      + "|0 @O1@ OBJE|1 FILE picnic.jpg|0 @O2@ OBJE|1 FILE grave.jpg",
    "-a I1",
    "{dead_tom}|{mill}|1 BURI|{note}",
    [wrote_one_person],
  )
}

test "a picture is left out if its FILE is tied to the living through another record" {
  tie = each(
    "0 @L@ INDI|1 SOUR @S@|0 @S@ SOUR|1 OBJE|2 FILE a.jpg",
    "0 @L@ INDI|1 SOUR @S@|0 @S@ SOUR|1 OBJE @T@|0 @T@ OBJE|1 FILE a.jpg",
    "0 @L@ INDI|0 @T@ OBJE|1 FILE a.jpg|1 _FACE @L@",
    "0 @L@ INDI|1 DEAT Y|1 RESN privacy|1 OBJE|2 FILE a.jpg",
  )
  expect lines_sent("1 DEAT Y|{each_picture()}|{tie}") == "1 DEAT Y"
}

test "what a shared picture leads to is shared too" {
  picture = each_picture("1 NOTE @N@|1 SOUR @S@|1 SOUR Album|2 OBJE @B@")
  expect lines_sent(
    "1 DEAT Y|1 NOTE @N@|1 SOUR @S@|1 OBJE|2 FILE b.jpg|{picture}|0 @N@ NOTE Her christening"
      + "|0 @S@ SOUR|1 TEXT 1985|0 @B@ OBJE|1 FILE b.jpg|0 @L@ INDI|1 OBJE|2 FILE a.jpg"
  ) == "1 DEAT Y|1 SOUR @S@|[S]"
}

test "a picture that's written out inside a shared one is shared too" {
  expect lines_sent(
    "1 DEAT Y|1 OBJE|2 FILE b.jpg|1 OBJE|2 SOUR Album|3 OBJE|4 FILE b.jpg|2 FILE a.jpg"
      + "|0 @L@ INDI|1 OBJE|2 FILE a.jpg"
  ) == "1 DEAT Y"
}

test "a private mark on one copy of a picture removes only that copy" {
  kept = "1 DEAT Y|1 OBJE|2 FILE a.jpg"
  expect lines_sent("{kept}|{each_picture("1 RESN privacy")}") == kept
}

test "a FILE that isn't a picture's is only text" {
  kept = "1 DEAT Y|1 _DOC|2 FILE a.jpg|1 OBJE|2 FILE b.jpg"
  expect lines_sent("{kept}|0 @L@ INDI|1 OBJE|2 FILE a.jpg|1 _DOC|2 FILE b.jpg") == kept
}

test "sharing takes every copy of a picture's files, and a mark only its own copy" with scenarios {
  mill = "1 OBJE|2 FILE mill.jpg"
  expect_cut(
    "{dead_tom}|1 OBJE @O1@|{mill}|1 OBJE|2 FILE ba|3 CONC by|4 CONC .jpg|2 FILE picnic.jpg"
      + "|2 NOTE @N1@|1 OBJE @O2@|1 NOTE @N1@|{living_ann}|1 OBJE|2 FILE baby.jpg"
      + "|0 @O1@ OBJE|1 FILE mill.jpg|1 RESN privacy|0 @O2@ OBJE|1 FILE picnic.jpg"
      + "|0 @N1@ NOTE Taken at her christening",
    "-a I1",
    "{dead_tom}|{mill}",
    [wrote_one_person],
  )
}

test "generated pictures are sent unless the living have them too" (model: PicturesModel)
    with scenarios {
  option = each("", "--drop-mentions")
  with_tree("", () => {
    expect run_command("cut - -a I1 {option}", input: model.input()).stdout == model.output()
  })
}
