# renumber

This command is for the curators of an archive of crystal structures. Authors number the residues of
a PDB file however they like. The command gives each residue its place in the sequence that the
file's SEQRES records declare, updates the records that refer to it, and prints a table of the old
and new numbers. It copies the coordinates character for character, and never changes its input.

This page uses a few words in a special way:
- A *link* is a residue of the chain itself. Any other residue, even a water, is a *ligand*.
- A link is *unseen* if the sequence declares it, but the file has no atoms for it.
- A *label* is a residue's number together with its insertion letter, as in `52A`.
- A chain is *reported* if the command can't be sure of its numbers. The command then says why, and
  leaves that chain unchanged in every record.

## Renumbering a file
Run these two commands in this folder. The first builds the program as tmp/main, and the second
renumbers a small example and saves the result as tmp/small.pdb.

    stet build
    tmp/main examples/small.pdb --out tmp/small.pdb

The second command prints a message on standard error, and then the table on standard output:

```
renumber: chain B is left unchanged: it aligns equally well in two ways, with PRO B 11 as number 2 or 4
chain  residue  old  new  note
A      MET       -1    1  not seen
A      CYS       51    2
A      ALA       52    3
A      SER      52A    4
A      GLY       53    5  not seen
A      GLY       54    6
A      CYS       55    7
A      HOH        1    8  not in the sequence
```

It exits with 1, because chain B is reported. That chain is GLY PRO, which fits its sequence
GLY PRO GLY PRO in two places, and the command doesn't guess. The file is still saved, with chain A
renumbered. The next section shows how to settle chain B.

Without `--out`, the command only prints. `--out` may replace an existing file, but it may not name
the input or the decisions.

| Exit code | Meaning |
|-|-|
| 0 | Every chain follows its sequence. There may be warnings. |
| 1 | Some chain was reported and left unchanged. The others were renumbered. |
| 2 | The command line is wrong, or the input or the decisions can't be read or are damaged. Nothing was saved. |
| 3 | The output couldn't be written. |

## Settling a reported chain
If you know where a residue belongs, say so in a file of *decisions*. The file examples/small.place
says that GLY 10 of chain B is number 3:

```
# The author says that chain B was seen from its second repeat on.
B GLY 10 3
```

Pass that file with `--place`:

    tmp/main examples/small.pdb --place examples/small.place --out tmp/small.pdb

That exits with 0, and the table now ends with:

```
B      GLY       10    3  placed
B      PRO       11    4
```

A line has the table's first four columns, separated by blanks, with `_` for a blank chain. The last
is a number from 1 to 9999, or `ligand`. Empty lines, and those that begin with `#`, are skipped. A
line means the residue with that name, number and letter, in every model, with all its alternatives.

| The residue | Given | What happens | Its note |
|-|-|-|-|
| has atoms | a number | It's a link, and only alignments that give it that number count. Its name needn't match, and no name is rewritten. | `placed`, or `placed, the sequence has LYS` |
| has atoms | `ligand` | It's a ligand, and keeps its number unless the sequence needs it. | `placed, not in the sequence` |
| has no atoms | a number | It's an unseen link. Its place must have its name, and be empty in every model. If REMARK 465 identifies the unseen links, it must agree. Otherwise the others are counted from it, so one line can settle a tag. | `placed, not seen` |

A chain whose lines can't all be followed is reported, and every other reason for a report still
applies. A line that's malformed, repeats a residue or names a chain without atoms stops the whole
command, with its line number and exit code 2.

Decisions have these limits:
- **A decision uses the name that the atoms have,** and so must the records that name a placed
  residue. `A MET 7 1` doesn't place MSE 7, and the chain is reported.
- **A decision doesn't settle a tie in a model that lacks its residue.** Place one that the model
  has.
- **A DBREF's end means a link,** even where a residue with its label is given `ligand`. If counting
  gives an unseen link that label, the DBREF follows that link, and the table has a row for each of
  the two. Otherwise the chain is reported.

## What it does, and its limits

### Aligning a chain
The alignment goes by the residues' names and by the coordinates, which show where the backbone is
broken. The author's numbers play no part, and insertion letters disappear. Nucleic acids are
aligned in the same way as proteins. A chain is reported in any of these cases:
- Two alignments are equally good.
- A link is neither the residue that's declared nor a modified form of it. The report gives every
  such link, with its place and the sequence's name.
- Its links aren't listed in the order of their bonds.
- The best alignment puts a gap between two bonded links.
- A record refers to a residue that can't be identified.

A break in the backbone with no gap in the sequence only gets a warning.

The alignment has these limits:
- **A break with no gap gets its warning only** where the link after it is first numbered, so one in
  a later model can go unmentioned.
- **A peptide bond that's longer than 2 Å is a break,** and can move a link with no warning. In
  MET LYS GLY SER GLY with the first three seen, the glycine is number 3 if its N is 1.9 Å from the
  lysine's C, and number 5 at 2.1 Å.
- **In a model with only alpha carbons,** the order of the links isn't checked. Nor is that of a
  link whose backbone atoms aren't called N and C.

### Links and ligands
- **Ligands and waters keep their numbers,** unless the sequence needs them.
- **A nonstandard residue is no ligand** while the sequence has an empty place with its name or its
  parent's, even after a TER. It gets its place by the usual rules, or its chain is reported. The
  decision `ligand` still makes it one.
- **Whatever is part of the backbone is a link,** so it stops its chain if SEQRES doesn't declare
  it. That's a residue whose C is bonded to a link's N, or its N to a link's C, such as a cap. It's
  also one that bridges a break, with atoms of any name within 2 Å of the C before and the N after,
  such as a chromophore. The decision `ligand` still makes it a ligand.
- **A ligand with N, CA and C** gets a warning that names it, if no TER separates it from its
  chain's links. It may be a modified link that ends the chain after a gap. A decision settles it.
- **A lone residue after a TER** stops its chain, if it would be the last link and isn't shown to be
  bonded to the one before. It may be a free amino acid, which belongs in HETATM records.
  Either a number or `ligand` settles it.

Telling links from ligands has these limits:
- **A free peptide in ATOM records** can still pass for part of the chain. So can a free amino acid
  in ATOM records that comes before the TER, or isn't the last link.
- **A free amino acid in HETATM records can become a link,** if it's listed within a gap of the
  chain. A GLY 301 there can get the number of the gap's glycine, however far away it is.
- **A free nonstandard residue that fits an empty place** stops its chain if it's alone after the
  TER, as a free MSE does where a methionine wasn't seen. Listed before another link, or before the
  TER, it can pass for a link.
- **A standard residue in HETATM records after the TER** is a ligand, whatever places are empty,
  unless it's bonded to a link.
- **An undeclared part of the backbone is still taken for a ligand,** with no warning, if it has a
  link on just one side and its atom in that bond isn't called N or C. The same goes for two such
  residues that bridge a break together, for a chain of only alpha carbons or of nucleotides, where
  no bridge is looked for, and for a cap with another chain identifier. An undeclared residue past a
  gap gets no warning if it lacks N, CA or C, or a TER separates it from the links.

### Alternative positions and models
A residue's alternative positions share one number, even if they're different compounds. A residue
also has the same number in every model. These are the limits:
- **Compounds are alternatives only if each has a letter of its own,** and no TER of their chain
  lies between them. If no atom of CYS 3 has a letter, CSO 3 in position A is another residue, and
  may be moved as a ligand.
- **A water can pass for a link's alternative,** if it has the link's label and a position letter of
  its own, and no TER lies between them. HOH 44 in position C then gets the new number of a SER 44
  that has positions A and B.
- **A model with no new labels** isn't aligned, and takes the other models' numbers. If it uses the
  same labels and names for other places, that goes unnoticed.

### Records
- **These records are updated:** ATOM, HETATM, ANISOU, SIGATM, SIGUIJ, TER, HELIX, SHEET, TURN,
  SSBOND, LINK, LINKR, CISPEP, HYDBND, SLTBRG, SITE, HET, MODRES, SEQADV, DBREF and DBREF1.
- **A DBREF's database range** gets the new numbers too, if the database is PDB, the accession is
  the record's own ID code, and the two ranges were equal. Any other database range stays.
- **A reference to a chain with no atoms and no SEQRES** is kept, as in a HELIX that lacks its
  chain's identifier. So is one to a residue that's missing from a chain of only ligands and waters,
  with no SEQRES. One warning gives the lines of such records.

There's one limit:
- **DBREF2 and SEQADV keep their database numbers,** with no warning, even where the database is
  this entry.

### Remarks
Remarks are updated where they give a residue in columns, as in `HIS A  94`. That covers the tables
of REMARK 465, 470, 500, 620 and the like. CAVEAT and FTNOTE count as remarks. Prose such as
`HIS A 94` or `HIS A 194 TO 200` is left as it is, with a warning that remarks may still have old
numbers.

None of these limits gets a warning:
- **Other free text isn't noticed,** such as `His94` or `HIS 94`. In a chain with a blank
  identifier, nor is a compound such as `017` or `12P`, whose name reads as a number.
- **Prose can be half renumbered.** If 143 becomes 1, then `MET A 143 TO A 145` becomes
  `MET A   1 TO A 145`.
- **A reference that wraps to the next line keeps its old number,** and so does a range in
  REMARK 295, such as `A  143 .. 149`.
- **A remark about another entry is renumbered,** as in `REMARK 900 MUTANT OF HIS A 144`, if this
  entry has that residue too.
- **A row of REMARK 465 is renumbered even if its residue has atoms in every model,** although the
  author may have meant another link.

### TLS ranges and selections
- **Refmac's ranges are updated,** as in `RESIDUE RANGE :   A    43        A    45`. The ends mean
  links, unless the range spans just one residue. An end that has both a link's label and a ligand's
  follows the link, with a warning.
- **Phenix's plain selections are updated.** One is all that follows `SELECTION:` on a REMARK 3
  line, and has one chain and one range. The words may be in either case, and the quotes and
  parentheses are optional. Each new number ends where the old one did:

      CHAIN A AND RESID 43:45                      CHAIN A AND RESID  1: 3
      chain 'A' and (resid    6  through    7A)    chain 'A' and (resid   10  through   12 )

  The ends mean what a Refmac range's do. If either end can't be identified, or has no room for its
  new number, the line stays, with the warning about old numbers. A reported chain's plain
  selections stay, with no warning.
- **A selection that isn't plain is left as it is,** with the warning about old numbers.
- **A range that comes to pick other residues** is renumbered all the same, with
  `warning: ranges now pick other residues, on lines 2, 4`. A Refmac range, or a plain selection
  with `:`, picks its chain's residues with atoms that lie between its ends, by number and then
  letter. That includes ligands and waters. `THROUGH` goes by the file's order, and never gets this
  warning.
- **A Refmac range over two chains** picks the first from its end on, and the second up to its end.
  It gets that warning if either part comes to pick other residues.

Ranges and selections have these limits:
- **A range that picks other residues isn't mended,** and has to be retyped. Only Refmac's ranges
  and plain selections with `:` are compared, each by its own line. One with an end that can't be
  identified gets only the warning about old numbers.
- **A selection's line is never lengthened.** `RESID 1:5` can't become 10 to 14, and has to be
  retyped. Given more blanks, as in `RESID    1:   5`, it's renumbered.
- **A selection that isn't plain is known by its own line,** in REMARK 3. That has a digit after
  `SELECTION:`, a `|` before a number (even with blanks between), `RESID`, `RESSEQ` or `RESI`, or
  the heading of a table of NCS groups. A line with none of these gets no warning, even if it goes
  on with the selection above it. One whose digits aren't residues', as in `SELECTION: CHAIN 1`,
  gets it.

## What is proved
The compiler proves the statements below for any input and decisions on which the command finishes.
A *reference* here gives a label in columns, in a record or a remark, so prose has none. Most of the
claims are on `renumber`, in src/renumber.stet, and `stet prove --thorough` checks them.

These hold in every file:
- The output is the size of the input, and only the labels in references and plain selections
  change. An ATOM or HETATM record changes only in columns 23 to 27, so coordinates are copied
  character for character. Each new number is written exactly, within its columns.
- A chain that's reported keeps its labels in every record and remark.
- A chain that no decision names gets its numbers from the input alone.
- Only that output is saved, at the path that `--out` gives, and only after a check that this isn't
  the input file or the decisions.

These hold in a chain that's renumbered:
- The model with the most links is numbered by its one best alignment, so a tie is never accepted.
  Only alignments that keep the file's order and give placed links their numbers count. A link of
  another model gets its place from its own model's alignment, or from another's.
- A link's place in the sequence has its name or its parent's, as MET is for MSE, unless the link
  has atoms and you gave it that number.
- Two bonded links that follow each other in any model get consecutive numbers.
- Ligands end up outside the sequence. No two residues end up with one label, except ligands that
  already shared it.
- Every reference in a record means a residue, and shows that residue's new number. So does one in
  a remark, if its residue can be identified. Otherwise it keeps its old label, which may now be
  another residue's.
- A plain selection gets the new numbers of both its ends, if both can be identified and have room.
  Otherwise both stay.
- If a range lies within the chain, has two ends that can be identified, and would pick other
  residues by their new numbers, its line is noted for a warning. Finding the ranges, and printing
  the warning, are only tested.
- No empty place has a nonstandard ligand's name or its parent's, unless you gave it `ligand`.
  That's checked against the alignment on every run.
- A residue that you give a number shows it in every reference that names it, and in every record
  that gives its label without a name. One that you give `ligand` ends up outside the sequence, and
  moves only if it was inside. Each decision is checked against the result on every run.

## What is only tested
The proofs start from what was read. A reference that isn't noticed would break none of them, and
nor would a standard or undeclared link that's taken for a ligand. So these jobs are only tested,
by `stet test --thorough --scripts`:
- Finding the references in a line, and that those are the format's columns. That includes telling
  whether a DBREF maps its chain to the same residues of this entry.
- Telling whether a selection is plain, reading its ends, and measuring their room.
- That a range isn't warned of needlessly, and all about a range over two chains.
- Reading the sequence, the residues, their alternatives and their parents, telling which are
  standard, and telling links from ligands.
- Finding bonds, breaks, bridges, links that are listed out of order, and a lone link after a TER.
- Reading the decisions, finding the residues and alternatives that each line means, and checking a
  placed unseen link against REMARK 465.
- Working out what the author called the links that weren't seen, and which free number a ligand
  takes.
- That a chain isn't reported needlessly. Alignments are compared with brute force, on small chains.
- The table, the exit codes and every message. So it isn't proved that a remark or a selection with
  outdated numbers gets its warning, or a ligand that may be a link.
- That a save is all or nothing, under simulated crashes and disk failures.

The tests use made-up files, and none from the archive. The generated ones have up to three chains
and two models, with modified residues, alternative positions, waters, records that join two chains,
plain selections, and unseen links that are listed or counted. Their whole output and table are
compared with those of a slow, simple version of the rules.

Short chains are also tried with a link out of order, with backbone atoms missing, with a compound
that has two parents, with a TER at each place, and with a free residue after it. Each has to get
its right numbers or be reported. The generated files are also given right decisions, which have to
give that version's output, and guesses, which have to be followed or reported.

Other generated chains have their labels in any order, with every range over them, or modified and
undeclared residues with odd atom names and TERs anywhere. The atoms of alternative compounds are
shuffled, and selections are given random words.

## Speed
A 37 MB file of 62 chains with 9,999 residues each takes about 2 seconds and 560 MB, or 3 seconds
with a decision for every residue, or 4 with a plain selection for each, in 750 MB. With half
of each chain unseen, which is the slowest case, it takes about 14 seconds.

## Finding your way in the code
NOTES.md has the rules that must always hold, and the finer ones that this page leaves out. A run
goes through these modules in src/:

| Step | Modules |
|-|-|
| The command reads its files, and saves the output. | `main` |
| The steps below are run, and the main claims are stated. | `renumber` |
| The file and the decisions are read into a `structure`. | `reader`, `records`, `remarks`, `selections`, `alternatives`, `decisions` |
| Each chain's links are told from its ligands. | `polymer`, `naming`, `bonds`, `doubts` |
| Each residue gets its number. | `residues`, `links`, `align`, `unseen`, `ligands` |
| Each reference and range is matched with its residues. | `plan`, `entries`, `ranges` |
| The new numbers are written into a copy of the file. | `rewrite` |
| The table and the messages are worded. | `listing`, `warnings`, `stale`, `problems` |

A module's tests lie beside it, and the other .tests files are named for their subjects. The helpers
that they share are in samples.tests, and the generator of whole files is in drafts.tests.
