# branch

Cuts one branch from a GEDCOM family tree, to send to a relative. The new file has the branch's
people, families, sources and notes, and anyone who may be living is a blank placeholder.

    stet build -o tmp/branch

    tmp/branch list examples/lee.ged
    tmp/branch cut examples/lee.ged --ancestors I2 --out tmp/side.ged
    tmp/branch cut examples/lee.ged --ancestors I4 --descendants I4 --generations 2

`list` prints each person's id, name and birth, and whether they'd be withheld. `cut` takes:

| Option | Meaning |
|-|-|
| `-a`, `--ancestors ID` | That person and their ancestors, without brothers and sisters |
| `-d`, `--descendants ID` | That person, their descendants, and everyone's partners |
| `-g`, `--generations N` | Go no more than N generations from each ID |
| `-o`, `--out FILE` | Write to FILE, all or nothing, instead of standard output |

Repeat or mix `-a` and `-d` to join branches. A tree named `-` is standard input. The output keeps
the input's encoding and line endings. The exit code is 1 for a damaged tree or an unknown id, 2 for
a wrong option or a file that can't be read, and 3 if the output can't be written.

## Who is withheld
Everyone is, unless they have a recorded death, or dates show that they'd be over 120. Those may be
their own or their relatives'. To withhold someone regardless, give them `1 RESN confidential`.
[NOTES.md](NOTES.md) has the details.

**Read the warnings before you send the file.** A dead person's notes are kept exactly, and an
obituary may name the living. `cut` warns when it finds a withheld person's given name and surname
together, with the line's number in your tree. It can't spot "her grandson Tim".

## What's proved
These are about which records and lines are chosen, in a tree that has been read:
- Every pointer that's chosen leads to a record that's chosen.
- Someone who's judged to be possibly living keeps no line but family links. Nor does a family in
  which they're a partner.
- Text that continues over CONC and CONT lines is chosen with all of them or with none.
- Everyone who was found to be in the branch is chosen, and no other person or family is.

These are about the judging, once each person's own dates have been read:
- Nobody is taken for dead by their age unless their estimated birth is over 120 years ago.
- If someone has no recorded death, and their own dates put their birth within 120 years, no
  relative's date can get them taken for dead.

## What's only tested
Reading GEDCOM and its dates, what counts as a death, the estimates from relatives, finding the
branch, keeping the dead's details, withholding shared notes and sources, the warnings, and writing
the chosen lines byte for byte. Generated trees are checked from input text to output text, and
saving is tested against crashes and a failing disk.

The whole tree is held in memory. A million people took about 10 seconds and 3 GB.
