# branch

`branch` is for sending a relative one side of your family tree without giving away the living. It reads
a GEDCOM file and writes a smaller one, with that branch's people, families, sources and notes. Anyone who
may be living is withheld, which means that they're a blank placeholder with only their family links.

It can miss things, so read [Before you send a file](#before-you-send-a-file).

## Send a cousin one side
Ann wants to send her father's side of examples/lee.ged. She builds the program with
`stet build -o tmp/branch`, and lists the people to find his id.

    $ tmp/branch list examples/lee.ged
    I1	Ann /Lee/	4 JUN 1985	withheld: may be living
    I2	Tom /Lee/	1931	shown: has died
    I3	Rosa /Díaz/		withheld: may be living
    I4	Walter /Lee/	ABT 1890	shown: born by 1900
    I5	Edith /Marsh/		shown: born by 1902
    I6	May /Lee/	1916	withheld: may be living

Her father is I2, so `-r I2` takes him and his relatives. Her mother comes too, as his partner. Ann is
estranged from her aunt May, so she leaves her out with `-x I6`. Placeholders have no names in the file, so
she checks first who will be in it.

    $ tmp/branch list examples/lee.ged -r I2 -x I6
    I1	Ann /Lee/	4 JUN 1985	withheld: may be living
    I2	Tom /Lee/	1931	shown: has died
    I3	Rosa /Díaz/		withheld: may be living
    I4	Walter /Lee/	ABT 1890	shown: born by 1900
    I5	Edith /Marsh/		shown: born by 1902

Then she gives `cut` the same options.

    $ tmp/branch cut examples/lee.ged -r I2 -x I6 --out tmp/side.ged
    branch: line 24: this text was kept, but seems to name Ann /Lee/, who is withheld
    branch: wrote 5 people (2 withheld), 2 families and 1 source

Line 24 of her tree is Tom's obituary, which names her. She cuts again without it, and reads the file.

    $ tmp/branch cut examples/lee.ged -r I2 -x I6 --drop-mentions --out tmp/side.ged
    branch: line 24: this text was dropped, since it seems to name Ann /Lee/, who is withheld
    branch: wrote 5 people (2 withheld), 2 families and 1 source
    $ cat tmp/side.ged
    0 HEAD
    1 SOUR EXAMPLE
    1 GEDC
    2 VERS 5.5.1
    2 FORM LINEAGE-LINKED
    1 CHAR UTF-8
    1 SUBM @X1@
    0 @X1@ SUBM
    1 NAME Withheld
    0 @I1@ INDI
    1 FAMC @F1@
    0 @I2@ INDI
    1 NAME Tom /Lee/
    1 BIRT
    2 DATE 1931
    1 DEAT
    2 DATE 9 MAR 2011
    1 FAMC @F2@
    1 FAMS @F1@
    0 @I3@ INDI
    1 FAMS @F1@
    0 @I4@ INDI
    1 NAME Walter /Lee/
    1 BIRT
    2 DATE ABT 1890
    2 SOUR @S1@
    3 PAGE Folio 12
    1 NOTE @N1@
    1 FAMS @F2@
    0 @I5@ INDI
    1 NAME Edith /Marsh/
    1 FAMS @F2@
    0 @F1@ FAM
    1 HUSB @I2@
    1 WIFE @I3@
    1 CHIL @I1@
    0 @F2@ FAM
    1 HUSB @I4@
    1 WIFE @I5@
    1 CHIL @I2@
    1 MARR
    2 DATE 2 APR 1914
    0 @N1@ NOTE Walter kept bees behind the mill, and sold the hon
    1 CONC ey at the market.
    1 CONT
    1 CONT   He never learned to swim.
    0 @S1@ SOUR
    1 TITL Parish register of St Mary
    0 TRLR

Ann and her mother are the placeholders I1 and I3. Her parents' wedding, her birth certificate and her
address are gone too.

## Options
`cut` takes all of these options. `list` takes all but `-o` and `--drop-mentions`.

| Option | What it does |
|-|-|
| `-a`, `--ancestors ID` | It takes that person and their ancestors, without brothers and sisters. |
| `-d`, `--descendants ID` | It takes that person, their descendants, and everyone's partners. |
| `-r`, `--relatives ID` | It takes that person, their ancestors, and all who descend from them, with partners. |
| `-x`, `--except ID` | It leaves that person out, without even a placeholder, and follows no branch through them. |
| `-g`, `--generations N` | It goes no more than N generations from each ID. For `-r`, it limits only the way up. |
| `-o`, `--out FILE` | It writes to FILE, all or nothing, instead of standard output. |
| `--drop-mentions` | It drops text that seems to name someone who's withheld or left out, instead of only warning of it. |

Repeat or mix `-a`, `-d` and `-r` to join branches. Each `-x` applies to all of them. A tree named `-`
is standard input. The output keeps the input's encoding and line endings. The exit code is 1 for a
damaged tree or an unknown id, 2 for a wrong option or a file that can't be read, and 3 if the output
can't be written.

The whole tree is held in memory. A million people took about 10 seconds and 3 GB.

## Who is withheld
Everyone is withheld unless they have a recorded death, or their own or their relatives' dates show that
they'd be over 120. A note or a picture that the withheld share with the dead is left out, and a shared
source keeps little more than its title.

To withhold someone regardless, mark them as private with `1 RESN confidential`. To keep a relationship
secret, put `2 RESN confidential` under either side of its link, such as the child's FAMC. The branch ends
there.

Anyone with a `1 DEAT N` or a `1 NO DEAT` that has no date is withheld too, however long ago they were
born and even if a death is recorded. Their close relatives may be as well. So if your program writes
one for everybody with no known death, more of the long dead are withheld.

[NOTES.md](NOTES.md) has the fine print of the rules.

## Before you send a file
**Check `list` for people whom you know.** Whoever can be reached around a marked link, or around someone
whom you left out, is still sent. That may be their child, through the other parent, and then the family
comes too, with its wedding if both partners are dead.

**Read the warnings.** A dead person's notes are kept exactly, and an obituary may name the living. `cut`
warns when it finds the given name and surname of someone who's withheld or left out, and gives the line's
number in your tree. If a dead man has a living namesake, it also warns of text that means the dead one.
With `--drop-mentions`, each of those lines is dropped, with all the lines under it.

**Read the file too,** since only text that gets a warning is dropped. These names get none:
- Only the first given name and the last word of the surname are looked for. So "Ann Lee" is missed for
  `Dr. Ann /Lee/`, `Ann /Lee Jr./`, `Ann Lee Jr`, `"Annie" Ann /Lee/` and `Mary Ann /Lee/`. It's also missed
  for `Ann Lee //` and `/Ann Lee/`, which have only one part, and for `Ann/Annie /Lee/`, with its third slash.
- A name is missed if it's written without spaces, such as "AnnLee.jpg", or "王伟" for `/王/伟`.
- A given name or a surname alone is missed, as in "her grandson Tim" or "Mrs Lee", and so are details with
  no name.
- A name is missed if it isn't written as in one of that person's NAME lines, such as a nickname, a married
  name, "A. Lee", "Lee, Ann" or "Diaz" for "Díaz". In ANSEL, even "DÍAZ" is missed.
- A name is missed if it's broken up by markup, run into the word before it by a CONC, or split by a CONC
  under a CONC. So is one of three words or more with an added initial, as in "Ann M. O'Brien" for
  `Ann /O'Brien/`.
- Nobody is looked for who has no record in your tree, or no given name and surname there. That includes the
  submitter.
- A record's id, the few header lines that are kept and the inside of a picture aren't searched.
- A dead person keeps their own NAME, even if a living person's is inside it, as Ann Lee is in
  `Mary Ann /Lee/`. So whatever stands in the place of the given names gets through, such as
  `Baby of Ann /Lee/`.

### Known gaps
**You can lose your tree** if `--out` names it while it comes through a pipe or the shell's `<>`, or if you
send the output to it with `>` or `>>`.

**Someone living can be shown:**
- A year that's typed too early, such as 1895 for 1995, can show that person and their undated relatives.
  A christening under 100 years later doesn't give it away. Nor does a BEF date, a date below level 2 or in
  a PHRASE, or the wedding of parents who have no records.
- A parent's death that's typed too early can show a child who has a recent christening but no birth.
- A wrong death isn't canceled by a dated `NO DEAT`, a later EVEN, or a partner's or a sibling's birth. One
  dated `3 MAY 90` has no year to cancel it by.
- A dated burial counts as a death, even for a plot that was bought in advance. So does a `DEAT Y` that's
  dated later this year.
- A `DEAT N` dated `unknown` doesn't outweigh an old birth. `INT 1885 (or 1985)` and `1985 BC` are believed.
- `_PRIV`, `_LIVING` and `RESN private` are ignored, with no warning.

**Details of the living can get through,** even with `--drop-mentions`:
- A source that they share with the dead keeps its title. It keeps its text too, if they cite it as
  `1 SOUR @S1@ p. 4`.
- A note is only left out if they point to it, so one that merely has the same text as theirs is sent.
- A private mark or a dropped TITL removes only that copy of a picture, and not others with the same FILE.
- A dead partner keeps a wedding or a separation that's written as an EVEN or under a made-up tag.
- A placeholder keeps an id that's all digits, such as a personal number.
- The submitter doesn't count as living, so notes and pictures that they share with the dead are sent. The
  header's SOUR keeps its NAME, even under a private mark.
- A private mark doesn't cover a link if it's under an ADOP event's FAMC, or if text follows the
  link's pointer.
- If two people have the same first name and surname, a warning names only one, who may be the wrong one.

**Your cousin can get less than they should:**
- A source or a note that points to a marked record is treated as shared with the living, with no warning.
- An ASSO that points to a family is dropped as a broken pointer, though GEDCOM 5.5 allows it.
- A citation that's written as `1 SOUR @VOID@` goes, with its PAGE, and gets no warning.
- A recent reburial, or a recent memorial after an undated `DEAT Y`, can withhold relatives who are long dead.
- If Ann Lee is withheld, `--drop-mentions` drops every picture in a folder such as `C:\Users\Ann Lee\`.
- If `A. /Lee/` is withheld, `--drop-mentions` drops text such as "a Lee family bible".
- A dead child loses `PEDI adopted` if a parent is withheld, and so looks like a child by birth.

**Two smaller things are wrong:**
- For a tree in UTF-16, `list` and the warnings print a character beyond U+FFFF, such as 𠮷, as �.
- An `--out` whose name is too long, or that's a link to itself, exits 2 and not 3.

## What's proved
**The file that's written**
- It has a header, the submitter, the chosen lines of each chosen record, a trailer, and nothing else.
  Lines are copied byte for byte, apart from family links. If a record's first line is withheld or dropped,
  a bare one takes its place.
- Every pointer leads to a record in the file, and to the one that it meant in your tree, even if its id
  was changed.
- No id is used twice. A placeholder's has only digits after its first character, and other records keep
  theirs.

A pointer here is a value that's just an `@id@`, and not one that's part of some text or on a CONC or CONT
line. Putting the text back into your tree's encoding, and saving it, are only tested.

**Who's in the file**
- Each person that the branch starts from is in it. Everyone else is joined to one of them by links that
  aren't marked as private, and that pass through nobody whom you left out.
- Everyone who was found to be in the branch is sent, and no other person or family is.
- Someone whom you left out has no record, and no pointer leads to them.
- With the same options, `list` picks exactly the people whom `cut` sends, in the tree's order.

**What's held back**

These are about your records. They don't cover the few header lines that are kept, where a private mark is
ignored and a CONC or CONT is dropped.
- Someone who may be living, or is marked as private, keeps nothing but family links. The same goes for a
  family in which they're a partner, and for one that's marked as private.
- If such a person or family points to a note or a picture, it isn't sent. If they point to a source, it
  keeps only its title, author, publication, short title, repository and call number.
- No picture is sent, written out or as a record, if such a person or family has one with the same FILE text.
  Theirs may be written out, or be a record that they point to, or be written out in a source that they cite.
  Reading the FILE lines is only tested.
- Any other record or line that's marked as private isn't sent. A mark under a CONC or a CONT counts as a
  mark on the line that it continues.
- If a person or a family marks their link as private, neither keeps a line that points to the other.
- When a line inside a record is left out, so is everything under it.
- A note is sent with all of its text or with none, however it's split over CONC and CONT lines. So is any
  other text, unless it begins with a pointer. A record with a made-up tag isn't sent without its first line.
- With `--drop-mentions`, text in which a name was found is left out, with the lines under it, apart from
  family links. If that's a repository's NAME, or a picture's FILE or TITL, so is the whole repository or
  picture. The option doesn't change where names are found, or who may be living. Finding the names is only
  tested, and some are missed.

**Who's taken for dead**
- Nobody counts as having died unless their own record has a DEAT, BURI, CREM or PROB line.
- Nor do they if the last year that its date allows is before a birth, a wedding or another event of their
  life in that record. A date that can't be read goes by its year. That relatives' dates, or a wedding in a
  family's record, cancel a death is only tested.
- Unless they count as having died, a person is a placeholder if their own record has a birth in the last
  120 years, or another event in the last 20, whatever the rest of the tree says. This goes by the earliest
  year that the date allows, so it doesn't cover a BEF date. The DATE has to be at level 2, under its event.
- Anyone with an undated `1 DEAT N` or `1 NO DEAT` is a placeholder, whatever else the tree says.
- If the whole tree is right, whoever is shown for their age really would be over 120, even if they have no
  dates. That means that nobody was born or died later than their dates were taken to say, and that all
  relatives are within the age gaps in NOTES.md. With one such mistake anywhere in the tree, this rule is
  only tested. A year that's typed too early can show the living, if no close relative's date contradicts it.

## What's only tested
The proofs take it as given that the program does these jobs correctly:
- It splits a file into lines, levels, ids and tags, and recognizes a pointer or a private mark.
- It reads dates, and decides which tags are events, the latest birth that an event allows, and whether a
  recorded death is believed, beyond what's said above.
- It turns the options and their ids into a choice of people, and refuses a wrong one.
- It works out who's in which family, follows a branch in the right direction and to its end, chooses the
  relatives for `-r`, and joins branches.

These rules have tests, but no proof:
- Nothing is held back without a reason. Everyone keeps their family links, and the long dead are shown, with
  their own names, details, notes and sources.
- A wrong date is found out, and then shows nobody. An undated `DEAT N` raises doubt about relatives.
- A note, a picture or a source is held back if it's tied to the living through another record or a second
  FILE, or if it points to them. So is a dead person's own copy of a marriage to a living one.
- The header keeps the right lines, encodings are kept, and the warnings and the text of `list` are right.
- `--drop-mentions` drops no more than it should, and nothing is dropped without it.
- `-x` doesn't change what's withheld of everyone else.
- `--out` refuses to overwrite your tree, apart from the known gaps. Saving is tested against crashes and a
  failing disk.

Generated trees and options go through the whole command, and the output of `cut` and of `list` is
compared with a plain model's. So do generated chains of notes, shared pictures, and records with mentions
to drop. Made-up family histories, with missing and wrong dates, check that no living person is shown.
Generated names that overlap check that nobody's own name gets a warning.
