# Notes

## Open questions
1. With `--drop-mentions`, a person whose own first line names the living, as in `0 @I2@ INDI father of
   Ann Lee`, keeps only their family links, as you settled. So they lose their NAME too, which is the one
   exception to rule 14, besides a private mark. Should they keep it?
2. If one copy of a picture is marked as private, or goes because its TITL is dropped, other copies with
   the same FILE are still sent. Only sharing with the living takes them all. Should these do so too?

## What must always hold
1. Every pointer in the file that I send leads to a record in that file.
2. Anyone who may be living is a blank placeholder, with nothing but family links.
3. If the dates leave doubt, the person counts as living.
4. A note is sent with exactly the text that I wrote, however it was split across lines, or not at all.
5. The file has the whole branch that I chose, with its sources, and nobody from outside it.
6. My own tree is never changed, and a failed run leaves no half-written file.
7. No link that I marked as private, on either side, is in the file or brings anyone into it.
8. Nobody whom my tree calls alive, without a date, is shown.
9. Someone whom I leave out has no record in the file, nothing points to them, and they bring nobody
   into it.
10. With the same options, `list` names exactly the people whom `cut` sends.
11. With `--drop-mentions`, the file has none of the text that I'd have been warned about.
12. A death that its year would cancel never counts, even if its date can't be read.
13. No picture that a withheld person or family has is sent.
14. A person who's shown never loses a NAME that holds only their own name, but see the open questions.

## Other rules
**Deaths**
- A death is recorded by `DEAT Y`, or by a death, burial, cremation or probate whose date is wholly
  past (in UTC). An empty DEAT, a place alone, and an AFT or EST date aren't enough.
- `DEAT N` cancels that. So does a death in a future year, or in a year before another of the
  person's events, or before a parent was 12, or more than a year before their child's birth. Its
  dates can still raise doubt.
- If the date of a death, burial, cremation or probate can't be read, it's canceled as one in its latest
  year would be. A year there is a number from 1000 to 9999, so `3 MAY 90` and `19900503` have none.
- Anyone with a `1 DEAT N` or a `1 NO DEAT` that has no DATE, or a blank one, may be living, whatever
  other dates or death they have. For their relatives it counts as a `DEAT N` dated this year. A private
  mark still wins in `list`. A DATE that can't be read, such as `unknown`, still counts as a date here.
- Flags such as `_PRIV` and `_LIVING` aren't read, nor is AGE.
- A general event may be a memorial, so it never cancels a death, and says nothing if it follows one.
  Nor does it show that someone had been born. That's EVEN, FACT, WILL, a made-up tag, an attribute
  other than OCCU, EDUC and RESI, and a family's event that isn't about a wedding or a divorce.

**Ages**
- Without a recorded death, a person is only shown if they'd be over 120.
- ABT, CAL and INT dates may be 10 years later than they say, and EST dates 20. A FROM–TO period
  counts as its end. A period or a range can't be read unless both ends can, and are in order.
  Julian, French and Hebrew dates count by their year, if any month is one of that calendar's.
- A date that can't be read never shows that someone is dead, but a year in it can raise doubt. A
  date before A.D. 1000, in any calendar, can't be read unless it's B.C.
- `1985 BC` is taken at its word, and `INT 1885 (or 1985)` is read without its phrase.
- Anything with a date in a person's record or their marriages can cast doubt on their birth, even under
  a tag that a program made up. So someone born in 1890, with an `EVEN` in 2010 and no recorded death, is
  withheld. Only research (CHAN, CREA, _CREA, _TODO, NOTE, OBJE, SOUR, and any NO but `NO DEAT`) and
  Latter-day Saint ordinances are ignored.
- People marry and have children at 12 or older. A child is born within 80 years of a parent's
  birth and a year of their death, a partner within 80 years, and a sibling within 60.
- Relatives up to two steps away count, such as grandparents, and so does any descendant. They needn't
  be in the branch. A wrong date is only found out by relatives within two steps.
- Adopted, foster and step links are followed. They never show anyone. But they can cancel a death, and
  raise doubt about a parent who'd be over 70 years older than the child, or a child who'd be over 50
  years older than anyone in the family.
- Such a link is known by a PEDI, _FREL, _MREL or ADOP on it, or by an ADOP event that names that
  family or none. A link whose STAT isn't `proven` is treated the same way.
- When dates conflict, the one that makes the person younger is believed, and the other shows none of
  their relatives either. It's a conflict for two events in a record to be written 100 or more years
  apart, or to be over 85 at a wedding or a divorce, over 70 at a child's birth, or more than 50 years
  older than a partner or 35 than a sibling.

**What's left out**
- A placeholder has no name, not even "Living", and no sex. It doesn't say if the person was adopted.
- A note or a picture that the dead share with the living is left out. A shared source keeps only its
  title, author, publication, short title and repository, with its call number. Notes under those go, and
  so does text on the source's own first line, even if it has no other title. That holds even if the
  living person is outside the branch.
- Pictures with exactly the same FILE text, if it isn't blank, are one picture, whether they're written out
  or are records. One with several FILE lines joins them all. If it's shared with the living, each copy goes,
  with the lines under it and pointers to it, and what those lines point to counts as shared too.
- A family keeps only its links if a partner is withheld, or has no record and may be living. A dead
  partner's own record then loses its marriage events too.
- A pointer that leads outside the branch or to nothing goes, with the lines under it. So does any
  pointer to a placeholder but a family link, and that loses the lines under it.
- Whatever has `RESN confidential` or `RESN privacy` goes, or if it's a person or a family, becomes a
  placeholder with its links. A mark on an event, or on a pointer inside one, removes only that.
- A mark directly under a CONC or a CONT counts as a mark on the line that it continues. If that's a
  record's first line, the record is marked.
- A NOTE or SNOTE record, or one with a made-up tag, is left out whole if it can't keep its first line, and
  so are pointers to it. That's one that begins with a pointer to nothing, to a placeholder, or to something
  that's left out. A broken pointer still gets its warning.
- The header keeps only what describes the format and the program that wrote it. The submitter is
  replaced by one named "Withheld".
- Ids are kept, apart from a placeholder's that's more than one character followed by digits. It could
  be a name, so it becomes X2, X3 and so on.

**Private links**
- A link between a person and a family is private if a private mark is directly under it on either
  side: a level 1 FAMC, FAMS, CHIL, HUSB or WIFE. If the two are linked twice, one mark covers both.
- A mark under an event's pointer, as in `1 ADOP`, `2 FAMC @F1@`, `3 RESN privacy`, removes only that
  pointer. The link itself needs its own mark.
- No branch is followed through it, and nobody comes along as a partner through it. Whoever is reached
  another way is still sent.
- If both records are sent, neither keeps a line that points to the other, at any level, even as a
  placeholder.
- Dates still count across it. It doesn't change who is withheld, which families keep only their
  links, or anyone's line in `list`.

**Relatives**
- `-r` takes all that `-a` does, and all that `-d` would take from each of those people and from each
  child of those families. So siblings come even if no parent is recorded. `-g` limits only the way up.
- Someone who's only a relative's partner comes without their parents or other families. A partner
  who's also a relative is followed like any other.

**Leaving someone out**
- `-x` applies to every `-a`, `-d` and `-r`, in any order. No branch is followed through that person,
  and they don't come as a partner. Pointers to them go, as for anyone outside the branch.
- A person or a family that's reached another way is still sent, such as their child, through the other
  parent. `-g` then counts the generations along that way.
- Their dates still count. `-x` doesn't change who is withheld, which families keep only their links, or
  what happens to notes, pictures and sources that are shared with the living.
- It's no error if the branch would never have reached them.

**Warnings**
- A dead person's note that mentions the living is kept, with nothing blacked out. It gets a warning if
  a name is found, and only then does `--drop-mentions` drop it.
- In UTF-8 and UTF-16, anything but a letter or its accents ends a word. Case doesn't matter, nor whether
  an accent is a character of its own. Accents do, apart from Greek ones, which capitals leave off. The
  Turkish ı and İ count as i.
- A tree counts as Unicode if its CHAR says so or is missing, or if all its text is valid as that. A stray
  byte in it is read as Windows-1252. So is a tree in ANSI, ASCII or Latin-1, by the same rules for words.
  In any other, such as ANSEL, accented letters have to match byte for byte.
- A living namesake gets a warning even in a dead person's own record, where the text may mean the dead
  one. Only a person's NAME lines, and what's under those apart from notes and citations, may have their
  own name without one. A repository's NAME isn't excused.
- Their own name is all the given names and surnames in their NAME, GIVN and SURN lines, and any part of
  those. In a NAME it ends with the slash after the surname. If there's none, or the surname comes first,
  it ends at the word "of" or with the line.
- Text after that gets a warning, as in `Mary Ann /Lee/ mother of Ann Lee`. It doesn't if it has only
  words of their own name, or for a namesake, as in `Tom /Lee/ father of Tom Lee`.
- Kept text that names someone who's left out by `-x` gets a warning by the same rules, ending "who is
  left out", even if the branch would never have reached them. If they're withheld too, it gets only the
  warning for that. A name that they share with someone else who's withheld gets both.

**Dropping mentions**
- `--drop-mentions` drops each line that a warning about a name numbers, with all the lines under it.
  The lines above and beside it stay, even an event that's left with nothing under it.
- If that line is a CONC or a CONT, as when one is under another, the line that it continues goes
  instead, so that no text is sent in part.
- If it's the first line of a note, a source, a picture or the like, that record is left out. So are
  pointers to it, with the lines under them, and any note that begins with such a pointer.
- If it's a repository's NAME, or a picture's FILE or TITL, that whole repository or picture goes, as if its
  first line were dropped, even if it's written out. The TITL may be under the FILE. One under a pointer to
  a picture takes just that pointer with it.
- If it's the first line of a person or a family, they keep a bare one, their id and their family links.
  All else goes. That doesn't count as withheld. A family link is never dropped, only what's
  under it.
- A record that only dropped lines led to isn't sent, and the summary doesn't count it.
- The warnings are those of the same run without the option, in the same order, even for lines that go
  with another. Only "was kept, but seems" changes, to "was dropped, since it seems".
- Dropped lines still count in deciding who is withheld, and what's shared with the living.

**Options**
- `--drop-mentions` takes no value and has no short form. `list` exits 2 if it's given.
- `-x` or `-g` without an `-a`, a `-d` or an `-r` exits 2, in `list` too.
- An id that's no person's exits 1, in any option. Otherwise, giving one person both to `-x` and as a
  start exits 2, with their id in the message. `I2` and `@I2@` are the same id.

**Input**
- A family link counts if either side states it. The missing side isn't added.
- A note whose first line is just `@word@` is a pointer. As text, it has to be written `@@word@@`.
- `1 SOUR @S1@ p. 4` isn't a pointer. It's copied as text, and S1 isn't sent for it.
- A file is refused if it has a line that isn't GEDCOM, a skipped level, a repeated id or an id below
  level 0, or doesn't run from HEAD to TRLR. Indentation and blank lines are dropped.
- `list` and the warnings print names as UTF-8 or UTF-16, so an accent in ANSEL shows as �. A cut's bytes
  are unaffected.
