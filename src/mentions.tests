// Which text gets a warning for naming someone who's withheld or left out.
import server/scenarios { CommandResult, run_command }
import ./cut_helpers { warnings_for }
import ./main { with_tree }
import ./samples { output_of, text_of }

const hugh = "0 @H@ INDI|1 NAME Hugh /Lee/|1 DEAT Y"

test "kept text that names a withheld person is pointed out" {
  text = each(
    "1 NOTE Survived by ANN LEE (Ann Lee).",
    "1 NOTE From A|2 CONC nn M.|2 CONT Lee’s album",
    "1 EVEN Met Ann Roy",
  )
  expect warnings_for(text)
    == ["line 4: this text was kept, but seems to name Ann Marie /Lee/, who is withheld"]
}

test "other text isn't" {
  text = each(
    "1 NOTE Ann went to sea with Mr Lee",
    "1 NOTE Joann Leeson",
    "1 NAME Ann /Lee/|1 NOTE She was a miller",
    "1 FAMS @F@|0 @F@ FAM|1 WIFE @P@|1 CHIL @C@|0 @C@ INDI|1 NAME Ann Lee|1 FAMC @F@|2 CONT Ann Lee",
    "1 ASSO @A@|2 NOTE Ann Lee",
  )
  expect warnings_for(text).is_empty()
}

test "a dead man's note that names his living namesake gets a warning" with scenarios {
  tom = "0 @I1@ INDI|1 NAME Tom /Lee/|1 DEAT Y|1 NOTE He leaves Tom Lee Jr of 4 Elm St|1 FAMS @F1@"
  family = "1 FAMC @F1@|0 @F1@ FAM|1 HUSB @I1@|1 CHIL @I2@"
  with_tree("{tom}|0 @I2@ INDI|1 NAME Tom /Lee/ Jr|1 BIRT|2 DATE 1970|{family}", () => {
    expect run_command("cut tree.ged -d I1") == CommandResult {
      stdout: output_of("{tom}|0 @I2@ INDI|{family}"),
      stderr: text_of(
        "branch: line 5: this text was kept, but seems to name Tom /Lee/ Jr, who is withheld"
          + "|branch: wrote 2 people (1 withheld), 1 family and 0 sources"
      ),
    }
  })
}

test "kept text that names someone who's left out is pointed out, even if they're no relation" {
  text = each("1 NOTE He fell out with HUGH J. LEE", "1 NOTE Hu|2 CONC gh|2 CONT Lee")
  expect warnings_for("{text}|{hugh}").is_empty()
  expect warnings_for("{text}|{hugh}", except: "H")
    == ["line 4: this text was kept, but seems to name Hugh /Lee/, who is left out"]
}

test "a namesake's own name, and text that goes with a pointer, don't name the one who's left out" {
  text = each("1 NAME Hugh /Lee/", "1 ASSO @H@|2 NOTE Hugh Lee")
  expect warnings_for("{text}|{hugh}", except: "H").is_empty()
}

test "someone who's withheld and left out gets one warning, in line order with the others" {
  expect warnings_for("1 NOTE Hugh Lee|1 NOTE Ann Lee|1 NOTE Hugh Lee|{hugh}", except: "A H") == [
    "line 4: this text was kept, but seems to name Hugh /Lee/, who is left out",
    "line 5: this text was kept, but seems to name Ann Marie /Lee/, who is withheld",
    "line 6: this text was kept, but seems to name Hugh /Lee/, who is left out",
  ]
}

test "a name that's shared by someone withheld and someone left out gets both warnings" {
  living = "0 @L@ INDI|1 NAME Hugh /Lee/ Jr"
  expect warnings_for("1 NOTE Hugh Lee|{each("{hugh}|{living}", "{living}|{hugh}")}", except: "H")
    == [
      "line 4: this text was kept, but seems to name Hugh /Lee/ Jr, who is withheld",
      "line 4: this text was kept, but seems to name Hugh /Lee/, who is left out",
    ]
}
