# Reviews

## 2027-01-07, of 9fb147d
**Tried** on the built program: names in many spellings, scripts and encodings, namesakes, the edges of
the age and death rules, conflicting dates, and private marks. Also files that are cut short, doubled or
piped back in, and `--out` through links and to a full disk. On 5,000 random trees and options, the
branch, its links and `list` matched a separate model, every pointer led somewhere, and the warnings
were the same with `--drop-mentions`. Damaged copies of those trees caused no panic. Half a million people
with 120,000 warnings took 5 seconds. There was no real export to try.

Below, `|` separates lines, and each tree goes between `0 HEAD` and `0 TRLR`.

### Bugs, worst first
**1. A living person's full name is sent with no warning if it touches a no-break space or most
punctuation outside ASCII.** Run `cut - -a I1 --drop-mentions` on this, in UTF-8:

    0 @I1@ INDI|1 DEAT Y|1 NOTE He leaves Ann Lee… of 12 Elm St|0 @I2@ INDI|1 NAME Ann /Lee/|1 BIRT|2 DATE 1985

- Right: a warning for line 4, and the note dropped, as with `Ann Lee.` README.md promises a warning for
  a given name and surname together. The name is spelled just as in her NAME, so none of its exceptions fit.
- Seen: no warning, and the note is sent. So are `«Ann Lee»`, `„Ann Lee“`, `•Ann Lee`, `Ann Lee¹`, and
  `He leaves Ann Lee.` with a no-break space (U+00A0) before or after "Ann", as in text pasted from a web
  page. So is `Ann Lee’s house` in a Windows-1252 file, though it's caught in UTF-8.

**2. Other plain ways of writing a living person's name get no warning either.** Use the same tree and
command, with each NAME and note below. Each note has the given name and surname together, so it should
get a warning and be dropped. Each was sent with none.

| NAME | Note | Why it should be found |
|-|-|-|
| `Hélène /LEFÈVRE/` | `Hélène Lefèvre` | Only the case differs, and `ANN LEE` is found for `Ann /Lee/` |
| `Rosa /Díaz/` | `ROSA DÍAZ` | The same |
| `/王/伟`, `/김/민수` | `王伟`, `아들 김민수` | It's exactly her NAME, without the slashes |
| `Dr. Ann /Lee/`, with `2 NPFX Dr.` | `a daughter, Ann Lee` | The title isn't her given name |

**3. `--drop-mentions` takes a dead person's own NAME away if part of it is a living person's.** Run
`cut - -a I1 --drop-mentions` on:

    0 @I1@ INDI|1 NAME Mary Ann /Lee/|2 SOUR @S1@|1 BIRT|2 DATE 1820|1 DEAT|2 DATE 1890|0 @I2@ INDI|1 NAME Ann /Lee/|1 BIRT|2 DATE 1985|0 @S1@ SOUR|1 TITL Register

- Right: she keeps her NAME and its source, with no warning. The ticket and README.md say that a dead
  namesake keeps his own NAME, and NOTES.md that NAME lines may have the person's own name. A dead
  `Ann /Lee/` or `Ann Mary /Lee/` does keep hers.
- Seen: "line 3: this text was dropped, since it seems to name Ann /Lee/". The ancestor is sent with no
  name, and S1 isn't sent. Without the option there's a false warning. The same happens to a dead
  `Rev. John /Smith/` with a living `John /Smith/`, and to `Maria /Garcia Lopez/` with `Maria /Garcia/`.

**4. Someone who the tree says hadn't died by last year is shown, if it also has an earlier death.** Run
`list -` and `cut - -a I1` on:

    0 @I1@ INDI|1 NAME Ann /Lee/|1 BIRT|2 DATE 1960|1 DEAT|2 DATE 1990|1 NO DEAT|2 DATE TO 2026

- Right: withheld, since the dates leave doubt (SPEC.md). In NOTES.md a death is canceled by a later
  event, and `NO DEAT` is neither ignored nor listed as a general event. She's withheld if it has no date,
  or is replaced by a `DEAT N` or a `RESI` dated 2026. An earlier ticket, about undated denials, left dated
  ones as they were.
- Seen: "shown: has died", and her whole record is sent. It's the same with `1 DEAT Y`.

**5. A pointer to a private record silently removes other things, that are neither private nor about the
living.** Run `cut - -a I1` on this tree, in which nobody is living:

    0 @I1@ INDI|1 DEAT Y|1 SOUR @S1@|1 OBJE @O1@|0 @S1@ SOUR|1 TITL Bible|1 TEXT Born 1820|1 NOTE @N1@|1 OBJE @O1@|0 @N1@ NOTE mine|1 RESN privacy|0 @O1@ OBJE|1 FILE bible.jpg

- Right: only N1 and the pointer to it go. NOTES.md cuts down a source, or leaves out a picture, only if
  it's shared with the living. That's the answer if the private note is written inside S1.
- Seen: S1 loses its TEXT, and the picture is left out, even from I1's own record. There's no warning. A
  private repository does the same, and a note record that cites a private source is left out whole.

**6. A date that's deeper than level 2 raises no doubt.** `list -` on
`0 @I1@ INDI|1 BIRT|2 DATE 1890|1 _MILT|2 _RANK Sgt|3 DATE 2010` should say withheld, since in NOTES.md
anything with a date can cast doubt, "even under a tag that a program made up". It says "shown: born by
1890". So does `1 RESI|2 DATE|3 PHRASE since 2010`, which is GEDCOM 7's form of `2 DATE (since 2010)`. That
one is withheld.

**7. Small ones.**
- `0 @I1@ INDI|1 DEAT Y|1 _X @Z@|0 @Z@ _STORY @N1@|1 TITL t|0 @N1@ NOTE Ann Lee|0 @I2@ INDI|1 NAME Ann /Lee/`,
  cut as in bug 1, writes `0 @Z@ OTHER`. The record's tag is `_STORY`, and the tree has no `OTHER`.
- In a UTF-16 file, `list` prints `1 NAME /𠮷田/ 花子` as `/������田/ 花子`. NOTES.md says that it reads UTF-16.

### For the owner to decide
These gaps are named in README.md or NOTES.md, or follow from their rules. Each was tried, and could hurt.

**The tree can be lost**
- `cat tree.ged | branch cut - -a I2 -o tree.ged` replaces the tree with the branch, and exits 0. Should
  `--out` refuse to replace a file when the tree comes from a pipe?

**Someone living can be shown**
- One mistyped year, a child's 1895 for 1995, shows both the child and their undated mother.
- A `BURI` dated 2015, for a plot bought in advance, shows someone born in 1950. So does a `DEAT Y` dated
  later this year. An `EVEN` of type Residence in 2026 doesn't cancel a death in 1990.
- A birth in 1890 with `1 DEAT N|2 DATE unknown` is shown, and so are births of `INT 1885 (or 1985)` and
  `1985 BC`.
- `_PRIV Y` and `_LIVING Y` are ignored with no warning, so a person with either and a `DEAT Y` is shown.

**Details of the living get through, even with `--drop-mentions`**
- A repository named Ann Lee loses its NAME, but keeps her ADDR and PHON. A picture loses its title "Ann
  Lee", but keeps `FILE p/AnnLee.jpg`.
- A source that she shares with the dead keeps a title such as "Birth certificate of Ann, 4 June 1985".
- These get no warning: "Lee, Ann", her married name from `_MARNM`, "Maria Garcia" for
  `Maria /Garcia Lopez/`, `<b>Ann</b> <b>Lee</b>`, a name split by a CONC under a CONC, and the id `@Ann_Lee@`.
- The header's `1 SOUR X|2 NAME Tree of Ann Lee` is sent, even with `3 RESN privacy` under it.
- A mark on an adoption's own `2 FAMC` still sends the ADOP event, the level 1 link and the parents.

**The cousin gets less, or something misleading**
- `1 SOUR @VOID@|2 PAGE Parish register p 4`, GEDCOM 7's citation with no source record, goes with no warning.
- `1 SOUR @S1@ p. 4` is sent without S1, and with no warning.
- A dead child loses `PEDI adopted` if a parent is withheld, and so looks like a child by birth.
- A name on a person's first line costs them every line but their links. That's NOTES.md's open question.

## 2027-01-07, second review, of 12012ed
The code is the same as above, so bugs 1 to 7 are still open, and the numbers go on from there.

**Tried** on the built program: dates that contradict each other, the same content entered twice, odd
forms of NAME, odd options and output paths, and one tree inside another. These held:
- In 20,000 made-up families, no true birth, wedding or death showed anyone living. With one date made 90
  to 200 years too early, the order of the records never mattered, and a date that a close relative
  contradicted by the rules in NOTES.md showed nobody else for their age.
- In 4,000 trees with notes split at random, in UTF-8 and UTF-16 and with all four line endings, the notes
  came out byte for byte, and the warnings numbered the right lines.
- Nine lopsided trees, such as one person in 100,000 families or a 64 MB picture, each took under 2 seconds.

### Bugs, worst first
**8. A death that's plainly contradicted is believed, if its date isn't in GEDCOM's form.** Run
`cut - -a I1` on:

    0 @I1@ INDI|1 NAME Ann /Lee/|1 BIRT|2 DATE 1960|1 DEAT Y|2 DATE 1990-05-03|1 RESI|2 DATE 2026|2 ADDR 12 Elm St

- Right: a placeholder, as with `3 MAY 1990`. In NOTES.md a death in a year before another of the person's
  events is canceled, and a year in a date that can't be read can raise doubt.
- Seen: her whole record is sent, with her address, and `list` says "shown: has died". `list` says the same
  for `3/5/1990`, `MAY 3, 1990`, `3 MAI 1990` and `(1990)`, and if what contradicts it is a child born in 2015.

**9. A picture that the dead share with the living is sent, if it's written out in each record.** Run
`cut - -a I1 --drop-mentions` on:

    0 @I1@ INDI|1 DEAT Y|1 OBJE|2 FILE baby.jpg|2 TITL Christening, 4 June 1985|0 @I2@ INDI|1 BIRT|2 DATE 1985|1 OBJE|2 FILE baby.jpg|2 TITL Christening, 4 June 1985

- Right: the picture is left out, as it is if both point to one OBJE record. NOTES.md says that a note or a
  picture that the dead share with the living is left out, and GEDCOM 5.5 allows both forms.
- Seen: the FILE and the title are sent, with no warning. So is a file that has two OBJE records, one for
  each person, and a `1 NOTE Lives at 12 Elm St` that's in both people's records.

**10. More full names get no warning, and aren't dropped.** Use bug 1's tree and command. Each note has
the person's given name and surname together, as spelled in their NAME, and each was sent.

| NAME | Note | Why it should be found |
|-|-|-|
| `José /Lee/`, with U+00E9 | `José Lee`, with `e` and U+0301 | It's the same text, in Unicode's other form |
| `Tom Lee Jr`, `Ann /Lee Jr./` | `Tom Lee`, `Ann Lee` | It's found for `Tom /Lee/ Jr` |
| `Ann Lee //`, `/Ann Lee/` | `Ann Lee` | It's her whole NAME, and is found if that has no slashes |
| `"Annie" Ann /Lee/`, `Ann/Annie /Lee/` | `Ann Lee`, `Annie Lee` | It's the end of her NAME, word for word |

**11. A warning names the wrong person.** Run `cut - -a I1` on:

    0 @I1@ INDI|1 DEAT Y|1 NOTE He leaves Ann Beth Lee|0 @I2@ INDI|1 NAME Ann Marie /Lee/|0 @I3@ INDI|1 NAME Ann Beth /Lee/|1 BIRT|2 DATE 1985

- Right: the warning names Ann Beth /Lee/, whose name the note gives in full.
- Seen: only "seems to name Ann Marie /Lee/", even if the note names both. An owner who knows that the
  undated Ann Marie is long dead would ignore it, and send the note.

**12. Her parents' wedding raises no doubt about a child if neither parent has a record.** Run `list -` on:

    0 @I1@ INDI|1 NAME Ann /Lee/|1 BIRT|2 DATE 1885|0 @F1@ FAM|1 CHIL @I1@|1 MARR|2 DATE 1980

- Right: withheld, since she can't have been born 95 years before their wedding. She is withheld once
  the family has a WIFE, even one with an empty record.
- Seen: "shown: born by 1885". `cut - -a I1` sends her whole record, and yet holds back the wedding.

**13. Small ones.**
- `0 @I1@ INDI|1 DEAT Y|1 ASSO @F1@|2 TYPE FAM|2 RELA Witness|1 FAMC @F1@|0 @F1@ FAM`, cut with `-a I1`,
  loses the ASSO as "a broken pointer". GEDCOM 5.5 allows it, and F1 is sent.
- An `--out` whose name is too long, or is a link to itself, exits 2. README.md gives 3 for an output that
  can't be written, and a missing folder does exit 3.

### For the owner to decide
These follow from README.md or NOTES.md, and aren't in the list above. Each was tried, and could hurt.

**Someone living can be shown**
- A child christened in 2003, with no BIRT, is "shown: born by 1905" if her undated father's death is typed
  as 1904 for 2004. Her own date is right, but the rules allow any age under 100 at a christening. A birth
  typed as 1895 with a `CHR` in 1985 is shown too. Should a christening count as a birth in raising doubt?
- A BEF date never raises doubt. A birth in 1885 with a wedding `BEF 2010` is shown. So is a birth
  `BEF 1990`, if a parent's death is typed as 1895.
- A death in 1895 is believed of a woman whose husband or brother was born in 1980.
- `1 RESN private` isn't a private mark, and gets no warning. A mark under `1 FAMC @F1@ x` doesn't make the
  link private, so the parents are sent if the family has the CHIL. That warns only of a broken pointer.

**Details of the living get through**
- A placeholder keeps an id that's all digits, such as the personal number `@198506041234@`.
- A dead man whose wife is living loses his MARR, but keeps `1 EVEN|2 TYPE Marriage` and `1 _SEPR`, with
  their dates.
- If a living person cites `1 SOUR @S1@ p. 4`, S1 doesn't count as shared, and its TEXT is sent.
- The submitter doesn't count as living. Her name isn't looked for, and a note or a picture that she shares
  with the dead is sent.
- `1 NOTE leaves|2 CONC Ann Lee`, with no space at the split, gets no warning. Nor does "Ann M. O'Brien" for
  `Ann /O'Brien/`, though "Ann M. Lee" does for `Ann /Lee/`.

**The tree can be lost**
- `cut - -a I2 -o tree.ged <> tree.ged` replaces the tree and exits 0, as it does through a pipe.

**The cousin gets less**
- A reburial in 2015, of a man who died in 1485, withholds his wife and son, born in 1456 and 1473. A memorial
  `EVEN` in 2010, after an undated `DEAT Y`, withholds a son born in 1830.
- If the owner is in her own tree, and keeps her pictures in `C:\Users\Ann Lee\`, `--drop-mentions` drops
  each one's FILE and the title under it, and sends an empty OBJE record.
- A withheld `A. /Lee/` makes `--drop-mentions` drop "From a Lee family bible".
