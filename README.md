# branch

Cuts one branch from a GEDCOM family tree, to send to a relative. The new file has the branch's
people, families, sources and notes, and anyone who may be living is a blank placeholder.

    stet build -o tmp/branch

    tmp/branch list examples/lee.ged
    tmp/branch cut examples/lee.ged --ancestors I2 --out tmp/side.ged
    tmp/branch cut examples/lee.ged --ancestors I4 --descendants I4 --generations 2

`list` prints each person's id, name and birth, and whether they'd be withheld. `cut` takes these
options. So does `list`, apart from `-o` and `--drop-mentions`, and it then prints just the people whom
`cut` would send.

| Option | Meaning |
|-|-|
| `-a`, `--ancestors ID` | That person and their ancestors, without brothers and sisters |
| `-d`, `--descendants ID` | That person, their descendants, and everyone's partners. With `-g`, the last generation comes without theirs |
| `-r`, `--relatives ID` | That person, their ancestors, and all who descend from those people or their families, with partners |
| `-x`, `--except ID` | Leave that person out, and follow no branch through them |
| `-g`, `--generations N` | Go no more than N generations from each ID. For `-r`, it limits only the way up |
| `-o`, `--out FILE` | Write to FILE, all or nothing, instead of standard output |
| `--drop-mentions` | Drop the text that seems to name someone who's withheld or left out, instead of only warning of it |

Repeat or mix `-a`, `-d` and `-r` to join branches. Each `-x` applies to all of them. A tree named `-`
is standard input. The output keeps the input's encoding and line endings. The exit code is 1 for a
damaged tree or an unknown id, 2 for a wrong option or a file that can't be read, and 3 if the output
can't be written.

## Send a cousin one side
Ann wants to send her father's side. He's I2, so `-r I2` takes him and his ancestors, with her uncles,
aunts and cousins. Her mother comes as his partner, but not her mother's parents. Placeholders have no
names in the file, so check first who's in it:

    tmp/branch list examples/lee.ged -r I2

To drop an estranged line, leave out the person at its top, here her aunt May, and check again. Then
give `cut` the same options:

    tmp/branch list examples/lee.ged -r I2 -x I6
    tmp/branch cut examples/lee.ged -r I2 -x I6 --out tmp/side.ged

Someone who's left out gets no record, not even a placeholder. Whoever is reached another way is still
sent, such as their child, if the other parent is a relative too. So is that family, with its wedding if
both partners are dead. Add `-g 1` to go no higher than Ann's grandparents, I2's parents.

## Who is withheld
Everyone is, unless they have a recorded death, or dates show that they'd be over 120. Those may be
their own or their relatives'. To withhold someone regardless, give them `1 RESN confidential`.
To keep a relationship secret, put `2 RESN confidential` under either side of its link, such as the
child's FAMC. The branch ends there. [NOTES.md](NOTES.md) has the details.

Anyone with a `1 DEAT N` or a `1 NO DEAT` that has no date is withheld too, however long ago they were
born and even if a death is recorded. Their close relatives may be as well. So if your program writes
one for everybody with no known death, more of the long dead are withheld.

A picture that a withheld person or family has, even outside the branch, is left out everywhere. Pictures
with exactly the same FILE text count as one, whether they're written out or are records. A note is only
left out if they point to it. Notes that merely have the same text stay.

**Read the warnings before you send the file.** A dead person's notes are kept exactly, and an
obituary may name the living. `cut` warns when it finds a withheld person's given name and surname
together, with the line's number in your tree. If a dead man has a living namesake, it also warns of text
that means the dead one. Text that names someone whom you left out is kept too, and gets the same kind
of warning. To send the branch without any of that text, add `--drop-mentions`:

    tmp/branch cut examples/lee.ged -r I2 --drop-mentions --out tmp/side.ged

You get the same warnings, but each line that they number is dropped, with all the lines under it. Here
that's the whole of Tom's obituary. A source, a note or a picture that only those lines led to goes too,
and so does one whose own first line is dropped. A repository goes whole if its NAME is dropped, and a
picture if its FILE or TITL is. People and their family links always stay.

**It only drops what gets a warning,** so still read the file. What's looked for is two words of each
NAME: the first of the given names, and then the last of the surname. The rest of the name, or one other
word, may come between them. GIVN and SURN are used the same way. With no slashes, it's the NAME's first
and last words, and a name such as `/Wang/ Wei` is looked for in both orders. Case and punctuation don't
matter, but accents do. So neither the warnings nor the option can catch:
- "Ann Lee" for `Dr. Ann /Lee/`, `Ann /Lee Jr./`, `Ann Lee Jr`, `"Annie" Ann /Lee/` or `Mary Ann /Lee/`,
  where another word is first or last, or for `Ann Lee //` or `/Ann Lee/`, which have only one part.
- A name that's written without spaces, such as "AnnLee.jpg", or "王伟" for `/王/伟`.
- A given name or a surname alone, as in "her grandson Tim" or "Mrs Lee", or details with no name.
- A name that isn't written as in one of that person's NAME lines, such as a nickname, a married name,
  "A. Lee", "Lee, Ann" or "Diaz" for "Díaz". In ANSEL, even "DÍAZ" is missed.
- A name that's broken up by markup, run into the word before it by a CONC, or split by a CONC under a
  CONC. Or an added initial in a name of three words or more, as in "Ann M. O'Brien" for `Ann /O'Brien/`.
- Anyone who has no record in your tree, or no given name and surname there. That includes the submitter.
- A name in a record's id, in the few header lines that are kept, or inside a picture.

A dead person keeps their own NAME, even if a living person's is inside it, as Ann Lee is in
`Mary Ann /Lee/`. So whatever stands in the place of the given names gets through, such as
`Baby of Ann /Lee/`. Other text is still checked, such as "father of Ann Lee" after the surname.

## Known gaps
[REVIEWS.md](REVIEWS.md) has examples of these.

**You can lose your tree** if `--out` names it while it comes through a pipe or the shell's `<>`, or if you
send the output to it with `>` or `>>`.

**Someone living can be shown,** so check `list` for people whom you know:
- A year that's typed too early, such as 1895 for 1995, can show that person and their undated relatives.
  A christening under 100 years later doesn't give it away. Nor does a BEF date, a date below level 2 or in
  a PHRASE, or the wedding of parents who have no records.
- A wrong death isn't canceled by a dated `NO DEAT`, a later EVEN, or a partner's or a sibling's birth. One
  dated `3 MAY 90` has no year to cancel it by.
- A dated burial counts as a death, even for a plot that was bought in advance. So does a `DEAT Y` that's
  dated later this year.
- A `DEAT N` dated `unknown` doesn't outweigh an old birth. `INT 1885 (or 1985)` and `1985 BC` are believed.
- `_PRIV`, `_LIVING` and `RESN private` are ignored, with no warning.

**Details of the living can get through,** even with `--drop-mentions`:
- A source that they share with the dead keeps its title. It keeps its text too, if they cite it as
  `1 SOUR @S1@ p. 4`.
- A dead partner keeps a wedding or a separation that's written as an EVEN or under a made-up tag.
- A placeholder keeps an id that's all digits, such as a personal number.
- The submitter doesn't count as living, so notes and pictures that they share with the dead are sent. The
  header's SOUR keeps its NAME, even under a private mark.
- A private mark doesn't make a link private if it's under an ADOP event's FAMC, or if text follows the
  link's pointer.
- If two people have the same first name and surname, a warning names only one, who may be the wrong one.

## What's proved
**The file that's written**
- It has a header, the submitter, the chosen lines of each chosen record, a trailer, and nothing else.
  Lines are copied byte for byte, apart from family links. If a record's first line is withheld or dropped,
  a bare one takes its place.
- Every pointer leads to a record in the file, and to the one that it meant in your tree, even if its id
  was changed.
- No id is used twice. A placeholder's has only digits after its first character, and other records keep
  theirs.

A pointer here is a value that's just an `@id@`, and not one that's part of some text or on a CONC or CONT
line. Putting the text back into your tree's encoding, and saving it, are only tested.

**Who's in the file**
- Each person that the branch starts from is in it. Everyone else is joined to one of them by links that
  aren't private, and that pass through nobody whom you left out.
- Everyone who was found to be in the branch is sent, and no other person or family is.
- Someone whom you left out has no record, and no pointer leads to them.
- With the same options, `list` picks exactly the people whom `cut` sends, in the tree's order.

**What's held back**

These are about your records. They don't cover the few header lines that are kept, where a private mark is
ignored and a CONC or CONT is dropped.
- Someone who may be living, or is marked as private, keeps nothing but family links. The same goes for a
  family in which they're a partner, and for one that's marked as private.
- If such a person or family points to a note or a picture, it isn't sent. If they point to a source, it
  keeps only its title, author, publication, short title, repository and call number.
- No picture is sent, written out or as a record, if such a person or family has one with the same FILE text.
  Theirs may be written out, or be a record that they point to, or be written out in a source that they cite.
  Reading the FILE lines is only tested.
- Any other record or line that's marked as private isn't sent. A mark under a CONC or a CONT counts as a
  mark on the line that it continues.
- If a person or a family marks their link as private, neither keeps a line that points to the other.
- When a line inside a record is left out, so is everything under it.
- A note is sent with all of its text or with none, however it's split over CONC and CONT lines. So is any
  other text, unless it begins with a pointer. A record with a made-up tag isn't sent without its first line.
- With `--drop-mentions`, text in which a name was found is left out, with the lines under it, apart from
  family links. If that's a repository's NAME, or a picture's FILE or TITL, so is the whole repository or
  picture. The option doesn't change where names are found, or who may be living. Finding the names is only
  tested, and some are missed.

**Who's taken for dead**
- Nobody counts as having died unless their own record has a DEAT, BURI, CREM or PROB line.
- Nor do they if the last year that its date allows is before a birth, a wedding or another event of their
  life in that record. A date that can't be read goes by its year. That relatives' dates, or a wedding in a
  family's record, cancel a death is only tested.
- Unless they count as having died, a person is a placeholder if their own record has a birth in the last
  120 years, or another event in the last 20, whatever the rest of the tree says. This goes by the earliest
  year that the date allows, so it doesn't cover a BEF date. The DATE has to be at level 2, under its event.
- Anyone with an undated `1 DEAT N` or `1 NO DEAT` is a placeholder, whatever else the tree says.
- If the whole tree is right, whoever is shown for their age really would be over 120, even if they have no
  dates. That means that nobody was born or died later than their dates were taken to say, and that all
  relatives are within the age gaps in NOTES.md. With one such mistake anywhere in the tree, this rule is
  only tested. A year that's typed too early can show the living, if no close relative's date contradicts it.

## What's only tested
The proofs take these as given:
- Splitting a file into lines, levels, ids and tags, and recognizing a pointer or a private mark.
- Reading dates, which tags are events, the latest birth that an event allows, and whether a recorded
  death is believed, beyond what's said above.
- Turning the options and their ids into a choice of people, and refusing a wrong one.
- Working out who's in which family, following a branch in the right direction and to its end, which
  relatives `-r` takes, and joining branches.

And they don't cover these:
- That nothing is held back without a reason: that everyone keeps their family links, and that the long
  dead are shown, with their own names, details, notes and sources.
- That a wrong date is found out, and then shows nobody. What an undated `DEAT N` means for relatives.
- Withholding a note, a picture or a source that's tied to the living through another record or a second
  FILE, or that points to them. Dropping a dead person's own copy of a marriage to a living one.
- Which of the header's lines are kept, encodings, the warnings and the text of `list`.
- That `--drop-mentions` drops no more than it should, and that nothing is dropped without it.
- That `-x` doesn't change what's withheld of everyone else.
- That `--out` refuses to overwrite your tree. It can't tell if the tree comes through a pipe, as from
  `cat`, and nothing stops the shell's `>` or `>>`. Saving is tested against crashes and a failing disk.

Generated trees and options go through the whole command, and the output of `cut` and of `list` is
compared with a plain model's. So do generated chains of notes, shared pictures, and records with mentions
to drop. Made-up family histories, with missing and wrong dates, check that no living person is shown.
Generated names that overlap check that nobody's own name gets a warning.

The whole tree is held in memory. A million people took about 10 seconds and 3 GB.
