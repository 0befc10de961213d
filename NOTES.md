# Notes

## What must always hold
1. Every pointer in the file that I send leads to a record in that file.
2. Anyone who may be living is a blank placeholder, with nothing but family links.
3. If the dates leave doubt, the person counts as living.
4. A note is sent with exactly the text that I wrote, however it was split across lines, or not at all.
5. The file has the whole branch that I chose, with its sources, and nobody from outside it.
6. My own tree is never changed, and a failed run leaves no half-written file.
7. No link that I marked as private, on either side, is in the file or brings anyone into it.
8. Nobody whom my tree calls alive, without a date, is shown.
9. Someone whom I leave out has no record in the file, nothing points to them, and they bring nobody
   into it.
10. With the same options, `list` names exactly the people whom `cut` sends.
11. With `--drop-mentions`, the file has none of the text that I'd have been warned about.
12. A death that its year would cancel never counts, even if its date can't be read.
13. No picture that a withheld person or family has is sent.
14. A person who's shown never loses a NAME that holds only their own name, unless that NAME is marked as
    private, or `--drop-mentions` drops their record's first line.

## Other rules
**The whole tree counts**
- Who is withheld, which families keep only their links, and what's shared with the living are decided
  from the whole tree. So dates and pointers still count outside the branch, across a marked link, for
  someone who's left out, and on a dropped line.

**Deaths**
- A death is recorded by `DEAT Y`, or by a death, burial, cremation or probate whose date is wholly
  past (in UTC). An empty DEAT, a place alone, and an AFT or EST date aren't enough.
- `DEAT N` cancels that. So does a death in a future year, or in a year before another of the
  person's events, or before a parent was 12, or more than a year before their child's birth. Its
  dates can still raise doubt.
- A `1 DEAT N` or a `1 NO DEAT` calls a person alive if it has no DATE, or a blank one. For their relatives
  it counts as a `DEAT N` dated this year. If they're marked as private too, `list` gives that as the reason.
- A general event may be a memorial, so it never cancels a death, and says nothing if it follows one.
  Nor does it show that someone had been born. That's EVEN, FACT, WILL, a made-up tag, an attribute
  other than OCCU, EDUC and RESI, and a family's event that isn't about a wedding or a divorce.

**Dates**
- ABT, CAL and INT dates may be 10 years later than they say, and EST dates 20. A FROM–TO period
  counts as its end. Julian, French and Hebrew dates count by their year. AGE isn't read.
- A date can't be read if its month isn't one of its calendar's, or if it's before A.D. 1000 and isn't B.C.
  A period or a range can't be read unless both ends can, and are in order.
- A date that can't be read never shows that someone is dead. But its latest year can raise doubt, and a
  death with such a date is canceled as one in that year would be. A year there is a number from 1000 to
  9999, so `3 MAY 90` and `19900503` have none.

**Ages**
- Any dated event in a person's record or their marriages can cast doubt on their birth, even under
  a tag that a program made up. So someone born in 1890, with an `EVEN` in 2010 and no recorded death, is
  withheld. Only research (CHAN, CREA, _CREA, _TODO, NOTE, OBJE, SOUR, and any NO but `NO DEAT`) and
  Latter-day Saint ordinances are ignored.
- People marry and have children at 12 or older. A child is born within 80 years of a parent's
  birth and a year of their death, a partner within 80 years, and a sibling within 60.
- Relatives up to two steps away count, such as grandparents, and so does any descendant. A wrong date is
  only found out by relatives within two steps.
- Adopted, foster and step links never show anyone. But they can cancel a death, and raise doubt about a
  parent who'd be over 70 years older than the child, or a child who'd be over 50 years older than anyone
  in the family.
- Such a link is known by a PEDI, _FREL, _MREL or ADOP on it, or by an ADOP event that names that
  family or none. A link whose STAT isn't `proven` is treated the same way.
- When dates conflict, the one that makes the person younger is believed, and the other shows none of
  their relatives either. It's a conflict for two events in a record to be written 100 or more years
  apart, or to be over 85 at a wedding or a divorce, over 70 at a child's birth, or more than 50 years
  older than a partner or 35 than a sibling.

**Choosing a branch**
- A family link counts if either side states it, and the missing side isn't added. Adopted, foster and step
  links are followed like any other.
- With `-d` and `-g`, the last generation comes without its partners.
- `-r` takes all that `-a` does, and all that `-d` would take from each of those people and from each
  child of those families. So siblings come even if no parent is recorded.
- Someone who's only a relative's partner comes without their parents or other families. A partner
  who's also a relative is followed like any other.
- Nobody comes along as a partner through a marked link, or if they're left out. A person or a family that's
  reached another way is still sent, such as a child through the other parent, and `-g` then counts the
  generations along that way.

**Private marks**
- A private mark is `RESN confidential` or `RESN privacy`. One on an event, or on a pointer inside one,
  removes only that. So `1 ADOP`, `2 FAMC @F1@`, `3 RESN privacy` leaves the link itself unmarked.
- A link between a person and a family is marked if a private mark is directly under it on either
  side: a level 1 FAMC, FAMS, CHIL, HUSB or WIFE. If the two are linked twice, one mark covers both.

**What's held back**
- A placeholder has no name, not even "Living", and no sex. It doesn't say if the person was adopted. If its
  id is anything but one character and then digits, it could be a name, so it becomes X2, X3 and so on.
- A family keeps only its links if a partner is withheld, or has no record and may be living. A dead
  partner's own record then loses its marriage events too.
- A note, a picture or a source is shared with the living if a withheld person or family points to it, if it
  points to them, or if something that's shared points to it.
- A shared source also loses the notes under the lines that it keeps, and any text on its own first line,
  even if it has no other title.
- Pictures with exactly the same FILE text, if it isn't blank, are one picture, and one with several FILE
  lines joins them all. If it's shared with the living, each copy goes, and what its lines point to is
  shared too. A private mark or a dropped TITL removes only that copy.
- A pointer that leads to nothing, or to a record that isn't sent, goes with the lines under it. So does any
  pointer to a placeholder but a family link, and that loses the lines under it. One that leads to nothing
  gets a warning, unless it's `@VOID@`.
- A NOTE or SNOTE record, or one with a made-up tag, is left out whole if its first line is a pointer that
  goes. It still gets the warning for a broken pointer.
- The header keeps only what describes the format and the program that wrote it. The submitter is
  replaced by one named "Withheld".

**Finding names**
- What's looked for is two words of each NAME: the first of the given names, and then the last of the
  surname. The rest of the name, or one other word, may come between them. GIVN and SURN are used the same
  way. With no slashes, it's the NAME's first and last words, and a name such as `/Wang/ Wei` is looked for
  in both orders.
- In UTF-8 and UTF-16, anything but a letter or its accents ends a word. Case doesn't matter, nor whether
  an accent is a character of its own. Accents do, apart from Greek ones, which capitals leave off. The
  Turkish ı and İ count as i.
- A tree counts as Unicode if its CHAR says so or is missing, or if all its text is valid as that. A stray
  byte in it is read as Windows-1252. So is a tree in ANSI, ASCII or Latin-1, by the same rules for words.
  In any other, such as ANSEL, accented letters have to match byte for byte.
- Only a person's NAME lines, and what's under those apart from notes and citations, may have their own name
  without a warning. A repository's NAME isn't excused, nor is the rest of a dead namesake's record.
- Their own name is all the given names and surnames in their NAME, GIVN and SURN lines, and any part of
  those. In a NAME it ends with the slash after the surname. If there's none, or the surname comes first,
  it ends at the word "of" or with the line.
- Text after that gets a warning, as in `Mary Ann /Lee/ mother of Ann Lee`. It doesn't if it has only
  words of their own name, or for a namesake, as in `Tom /Lee/ father of Tom Lee`.
- The warning for someone who's left out ends "who is left out". If they're withheld too, they get only the
  warning for that. A name that they share with someone else who's withheld gets both.

**Dropping mentions**
- The lines above and beside a dropped one stay, even an event that's left with nothing under it.
- If a warning numbers a CONC or a CONT, as when one is under another, the line that it continues goes
  instead, so that no text is sent in part.
- If it numbers the first line of a note, a source, a picture or the like, that record is left out.
- If it numbers the first line of a person or a family, they keep a bare one, their id and their family
  links. All else goes, even their NAME. That doesn't count as withheld. A family link is never dropped,
  only what's under it.
- A repository that goes with its NAME, or a picture with its FILE or TITL, may be written out or be a record.
  The TITL may be under the FILE. One under a pointer to a picture takes just that pointer with it.
- A record that only dropped lines led to isn't sent, and the summary doesn't count it.
- The warnings are those of the same run without the option, in the same order, even for lines that go
  with another. Only "was kept, but seems" changes, to "was dropped, since it seems".

**Options**
- `--drop-mentions` takes no value. `-x` and `-g` need an `-a`, a `-d` or an `-r`, in `list` too.
- It's no error to leave out someone whom the branch would never have reached, and their name is still
  looked for.
- An id that's no person's exits 1, in any option. Otherwise, giving one person both to `-x` and as a
  start exits 2, with their id in the message. `I2` and `@I2@` are the same id.

**Input**
- A note whose first line is just `@word@` is a pointer. As text, it has to be written `@@word@@`.
- `1 SOUR @S1@ p. 4` isn't a pointer. It's copied as text, with no warning, and S1 isn't sent for it.
- A file is refused if it has a line that isn't GEDCOM, a skipped level, a repeated id or an id below
  level 0, or doesn't run from HEAD to TRLR. Indentation and blank lines are dropped.
- `list` and the warnings print names as UTF-8 or UTF-16, so an accent in ANSEL shows as �. A cut's bytes
  are unaffected.
