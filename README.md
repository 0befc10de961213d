# branch

Cuts one branch from a GEDCOM family tree, to send to a relative. The new file has the branch's
people, families, sources and notes, and anyone who may be living is a blank placeholder.

    stet build -o tmp/branch

    tmp/branch list examples/lee.ged
    tmp/branch cut examples/lee.ged --ancestors I2 --out tmp/side.ged
    tmp/branch cut examples/lee.ged --ancestors I4 --descendants I4 --generations 2

`list` prints each person's id, name and birth, and whether they'd be withheld. `cut` takes these
options. So does `list`, apart from `-o` and `--drop-mentions`, and it then prints just the people whom
`cut` would send.

| Option | Meaning |
|-|-|
| `-a`, `--ancestors ID` | That person and their ancestors, without brothers and sisters |
| `-d`, `--descendants ID` | That person, their descendants, and everyone's partners. With `-g`, the last generation comes without theirs |
| `-r`, `--relatives ID` | That person, their ancestors, and all who descend from those people or their families, with partners |
| `-x`, `--except ID` | Leave that person out, and follow no branch through them |
| `-g`, `--generations N` | Go no more than N generations from each ID. For `-r`, it limits only the way up |
| `-o`, `--out FILE` | Write to FILE, all or nothing, instead of standard output |
| `--drop-mentions` | Drop the text that seems to name someone who's withheld or left out, instead of only warning of it |

Repeat or mix `-a`, `-d` and `-r` to join branches. Each `-x` applies to all of them. A tree named `-`
is standard input. The output keeps the input's encoding and line endings. The exit code is 1 for a
damaged tree or an unknown id, 2 for a wrong option or a file that can't be read, and 3 if the output
can't be written.

## Send a cousin one side
Ann wants to send her father's side. He's I2, so `-r I2` takes him and his ancestors, with her uncles,
aunts and cousins. Her mother comes as his partner, but not her mother's parents. Placeholders have no
names in the file, so check first who's in it:

    tmp/branch list examples/lee.ged -r I2

To drop an estranged line, leave out the person at its top, here her aunt May, and check again. Then
give `cut` the same options:

    tmp/branch list examples/lee.ged -r I2 -x I6
    tmp/branch cut examples/lee.ged -r I2 -x I6 --out tmp/side.ged

Someone who's left out gets no record, not even a placeholder. Whoever is reached another way is still
sent, such as their child, if the other parent is a relative too. So is that family, with its wedding if
both partners are dead. Add `-g 1` to go no higher than Ann's grandparents, I2's parents.

## Who is withheld
Everyone is, unless they have a recorded death, or dates show that they'd be over 120. Those may be
their own or their relatives'. To withhold someone regardless, give them `1 RESN confidential`.
To keep a relationship secret, put `2 RESN confidential` under either side of its link, such as the
child's FAMC. The branch ends there. [NOTES.md](NOTES.md) has the details.

Anyone with a `1 DEAT N` or a `1 NO DEAT` that has no date is withheld too, however long ago they were
born and even if a death is recorded. Their close relatives may be as well. So if your program writes
one for everybody with no known death, more of the long dead are withheld.

**Read the warnings before you send the file.** A dead person's notes are kept exactly, and an
obituary may name the living. `cut` warns when it finds a withheld person's given name and surname
together, with the line's number in your tree. If a dead man has a living namesake, it also warns of text
that means the dead one. Text that names someone whom you left out is kept too, and gets the same kind
of warning. To send the branch without any of that text, add `--drop-mentions`:

    tmp/branch cut examples/lee.ged -r I2 --drop-mentions --out tmp/side.ged

You get the same warnings, but each line that they number is dropped, with all the lines under it. Here
that's the whole of Tom's obituary. A source, a note or a picture that only those lines led to goes too,
and so does one whose own first line is dropped. People and their family links always stay.

**It only drops what gets a warning,** so still read the file. Neither can catch:
- A given name or a surname alone, as in "her grandson Tim" or "Mrs Lee", or details with no name.
- A name that isn't written as in one of that person's NAME lines, such as a nickname, a married name,
  "A. Lee" or "Lee, Ann".
- Anyone who has no record in your tree, or no given name and surname there.
- A name in a record's id, in the few header lines that are kept, or inside a picture.

A dead namesake also keeps his own NAME.

## What's proved
**The file that's written**
- It's exactly a header, the submitter, the chosen lines of each chosen record, and a trailer. Lines
  are copied byte for byte, apart from family links and the bare first line of a record whose own is
  withheld or dropped.
- Every pointer in those records, as it's spelled after any renaming, is the id of a record in the
  file, and the same record that it meant in your tree.
- No id is used twice, the submitter's included. A placeholder's has only digits after its first
  character, and other records keep theirs.

These stop at the text, before it's put back into UTF-16 or given its byte order mark, and saved. A
pointer is a value that's just an `@id@`, and not one that's part of some text or on a CONC or CONT line.

**What's chosen**
- Someone who's judged to be possibly living, or is marked as private, keeps no line but family
  links. Nor does a family that's marked as private, or in which they're a partner.
- A note or a picture that their record points to isn't sent. Such a source keeps only its title,
  author, publication, short title, repository and call number.
- No other record or line that's marked as private is sent. A mark under a CONC or a CONT counts as a
  mark on the line that it continues.
- If a person or a family marks their link as private, neither keeps a line that points to the other.
- The branch has each person that it starts from. Everyone else in it is joined to one of them by links
  that aren't private, and that pass through nobody who's left out.
- Someone who's left out has no record, and no pointer that's sent leads to them.
- For the same choice of people, those whom `list` picks are exactly those whom `cut` sends, and are in
  the tree's order. Printing their lines is only tested.
- When a line inside a record is left out, so is everything under it.
- Text that continues over CONC and CONT lines is sent with all of them or with none, unless it isn't a
  note and its first line is a pointer. A note record that's sent always has its first line.
- Everyone who was found to be in the branch is sent, and no other person or family is.
- With `--drop-mentions`, each line where a name was found is left out, with all of its text and the lines
  under it, apart from family links. The option doesn't change where names are found, or who's judged to
  be possibly living. Finding the names, and printing the warnings, is only tested.

**Who's taken for dead**
- Nobody counts as having died unless their own record has a DEAT, BURI, CREM or PROB line.
- Unless they count as having died, a person is a placeholder if a date in their own record is read as
  beginning in the last 120 years for a birth, or the last 20 for another event, whatever the rest of
  the tree says.
- Anyone with an undated `1 DEAT N` or `1 NO DEAT` is a placeholder, whatever else the tree says.
- Whoever is shown for their age really would be over 120, even if they have no dates. That's so long
  as the latest years of birth and death that were worked out from each record are true, and relatives
  are within the gaps in NOTES.md. A wrong early date can still show someone, if no close relative's
  date contradicts it.

## What's only tested
The proofs take these as given:
- Splitting a file into lines, levels, ids and tags, and recognizing a pointer or a private mark.
- Reading dates, which tags are events, the latest birth that an event allows, and whether a recorded
  death is believed.
- Turning the options and their ids into a choice of people, and refusing a wrong one.
- Working out who's in which family, following a branch in the right direction and to its end, which
  relatives `-r` takes, and joining branches.

And they don't cover these:
- That a wrong date is found out, and then shows nobody. What an undated `DEAT N` means for relatives.
- That the long dead are shown, and keep their details and sources.
- Withholding a note, a picture or a source that's tied to the living through another record, or that
  points to them. Dropping a dead person's own copy of a marriage to a living one.
- Which of the header's lines are kept, encodings, the warnings and the text of `list`.
- That `--drop-mentions` drops no more than it should, and that nothing is dropped without it.
- That `-x` doesn't change what's withheld of everyone else.
- That `--out` never overwrites your tree. Nothing stops the shell's `>` or `>>` from doing so. Saving is
  tested against crashes and a failing disk.

Generated trees and options go through the whole command, and the output of `cut` and of `list` is
compared with a plain model's. So do generated chains of notes, and records with mentions to drop. Made-up
family histories, with missing and wrong dates, check that no living person is shown.

The whole tree is held in memory. A million people took about 10 seconds and 3 GB.
