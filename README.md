# renumber

Renumbers the residues of a PDB file, so that each one's number is its place in the chain's SEQRES
sequence. It updates the records that refer to them, and prints the old and new numbers.

    stet build                  # writes tmp/main
    tmp/main examples/small.pdb --out tmp/small.pdb

```
renumber: chain B is left unchanged: it aligns equally well in two ways, with PRO B 11 as number 2 or 4
chain  residue  old  new  note
A      MET       -1    1  not seen
A      CYS       51    2
A      ALA       52    3
A      SER      52A    4
A      GLY       53    5  not seen
A      GLY       54    6
A      CYS       55    7
A      HOH        1    8  not in the sequence
```

Without `--out`, it only prints. The table goes to standard output, and messages to standard error.

| Exit code | Meaning |
|-|-|
| 0 | Every chain follows its sequence. There may be warnings. |
| 1 | Some chain was reported and left unchanged. The others were renumbered. |
| 2 | The command line is wrong, or the input or the decisions can't be read or are damaged. Nothing was saved. |
| 3 | The output couldn't be written. |

## Settling a refused chain
Chain B above is GLY PRO, and fits its sequence GLY PRO GLY PRO in two places. If you know which is
right, say so in a file of decisions, as examples/small.place does:

```
# The author says that chain B was seen from its second repeat on.
B GLY 10 3
```

    tmp/main examples/small.pdb --place examples/small.place --out tmp/small.pdb

That exits with 0, and the table now ends with:

```
B      GLY       10    3  placed
B      PRO       11    4
```

A line has the table's first four columns, separated by blanks, with `_` for a blank chain. The last
is a number from 1 to 9999, or `ligand`. Empty lines, and those that begin with `#`, are skipped. A
line means the residue with that name, number and letter, in every model, with all its alternatives.

| The residue | Given | What happens | Its note |
|-|-|-|-|
| has atoms | a number | It's a link, and only alignments that give it that number count. Its name needn't match, and no name is rewritten. | `placed`, or `placed, the sequence has LYS` |
| has atoms | `ligand` | It's a ligand, and keeps its number unless the sequence needs it. | `placed, not in the sequence` |
| has no atoms | a number | It's an unseen link. Its place must have its name, and be empty in every model. If REMARK 465 identifies the unseen links, it must agree. Otherwise the others are counted from it, so one line can settle a tag. | `placed, not seen` |

A chain whose lines can't all be followed is reported and left unchanged, and every other reason for
a report still applies. A line that's malformed, repeats a residue or names a chain without atoms
stops the whole command, with its line number and exit code 2. `--out` may not name the decisions.

## What it does
- **Alignment** goes by residue names and by the coordinates, which show where the backbone is
  broken. The author's numbers play no part. A chain is left unchanged if two alignments tie, if a
  residue isn't the one that's declared, if its links aren't listed in the order of their bonds, if
  the best alignment puts a gap between two bonded links, or if a record refers to a residue that
  can't be identified. A break with no gap only gets a warning. A report of a wrong name gives every
  such link in the alignment.
- **A nonstandard residue is no ligand** while the sequence has an empty place with its name or its
  parent's, even after a TER. It gets its place by the usual rules, or its chain is reported. The
  decision `ligand` still makes it one.
- **Whatever is part of the backbone is a link,** so it stops its chain if SEQRES doesn't declare it.
  That's a residue whose C is bonded to a link's N, or its N to a link's C, such as a cap. It's also
  one that bridges a break, with atoms of any name within 2 Å of the C before and the N after, such as
  a chromophore. The decision `ligand` still makes it a ligand.
- **A ligand with N, CA and C** gets a warning that names it, if no TER separates it from its chain's
  links. It may be a modified link that ends the chain after a gap. A decision settles it.
- **A lone residue after a TER** stops its chain, if it would be the last link and isn't shown to be
  bonded to the one before. It may be a free amino acid, which belongs in HETATM records.
  Either a number or `ligand` settles it.
- **Insertion letters** disappear. **Alternative positions** share one number, and so do models.
- **Ligands and waters** keep their numbers, unless the sequence needs them.
- **These records are updated:** ATOM, HETATM, ANISOU, SIGATM, SIGUIJ, TER, HELIX, SHEET, TURN,
  SSBOND, LINK, LINKR, CISPEP, HYDBND, SLTBRG, SITE, HET, MODRES, SEQADV, DBREF and DBREF1.
- **A DBREF's database range** gets the new numbers too, if the database is PDB, the accession is
  the record's own ID code, and the two ranges were equal. Any other database range stays.
- **A reference to a chain with no atoms and no SEQRES** is kept, as in a HELIX that lacks its
  chain's identifier. So is one to a residue that's missing from a chain of only ligands and waters,
  with no SEQRES. One warning gives the lines of such records.
- **Remarks are updated** where they give a residue in columns, as in `HIS A  94`. That covers the
  tables of REMARK 465, 470, 500, 620 and the like, and Refmac's TLS ranges. CAVEAT and FTNOTE count
  as remarks. Selections that aren't plain, and prose such as `HIS A 94` or `HIS A 194 TO 200`,
  are left as they are, with a warning. Other free text, such as `His94` or `HIS 94`, isn't
  noticed. In a chain with a blank identifier, nor is a compound such as `017` or `12P`, whose name
  reads as a number.
- **Phenix's plain selections are updated.** One is all that follows `SELECTION:` on a REMARK 3
  line, and has one chain and one range. The words may be in either case, and the quotes and
  parentheses are optional. Each new number ends where the old one did:

      CHAIN A AND RESID 43:45                      CHAIN A AND RESID  1: 3
      chain 'A' and (resid    6  through    7A)    chain 'A' and (resid   10  through   12 )

  The ends mean what a Refmac range's do, so one that has both a link's label and a ligand's follows
  the link, with a warning. If either end can't be identified, or has no room for its new number,
  the line stays, with the warning. A reported chain's plain selections stay, with none.
- **A range that comes to pick other residues** is renumbered all the same, with
  `warning: ranges now pick other residues, on lines 2, 4`. A Refmac range, or a plain selection with
  `:`, picks its chain's residues with atoms that lie between its ends, by number and then letter.
  That includes ligands and waters. `THROUGH` goes by the file's order, and never gets this warning.

## Limits
- **A free peptide in ATOM records** can still pass for part of the chain. So can a free amino acid
  in ATOM records that comes before the TER, or isn't the last link.
- **An undeclared part of the backbone is still taken for a ligand,** with no warning, if it has a
  link on just one side and its atom in that bond isn't called N or C. The same goes for two such
  residues that bridge a break together, for a chain of only alpha carbons or of nucleotides, where
  no bridge is looked for, and for a cap with another chain identifier. An undeclared residue past a
  gap gets no warning if it lacks N, CA or C, or a TER separates it from the links.
- **Compounds are alternatives only if each has a letter of its own,** and no TER lies between them.
  If no atom of CYS 3 has a letter, CSO 3 in position A is another residue, and may be moved as a
  ligand.
- **A model with no new labels** isn't aligned, and takes the other models' numbers. If it uses the
  same labels and names for other places, that goes unnoticed.
- **In a model with only alpha carbons,** the order of the links isn't checked. Nor is that of a
  link whose backbone atoms aren't called N and C.
- **A free nonstandard residue that fits an empty place** stops its chain if it's alone after the
  TER, as a free MSE does where a methionine wasn't seen. Listed before another link, or before the
  TER, it can pass for a link.
- **A standard residue in HETATM records after the TER** is a ligand, whatever places are empty,
  unless it's bonded to a link.
- **DBREF2 and SEQADV keep their database numbers,** with no warning, even where the database is this
  entry.
- **A range that picks other residues isn't mended,** and has to be retyped. Only Refmac's ranges
  and plain selections with `:` are compared, each by its own line. One with an end that can't be
  identified gets only the warning about old numbers.
- **A selection's line is never lengthened.** `RESID 1:5` can't become 10 to 14, and has to be
  retyped. Given more blanks, as in `RESID    1:   5`, it's renumbered.
- **A selection that isn't plain is known by its own line,** in REMARK 3. That has a digit after
  `SELECTION:`, a `|` before a number (even with blanks between), `RESID`, `RESSEQ` or `RESI`, or the
  heading of a table of NCS groups. A line with none of these gets no warning, even if it goes on
  with the selection above it. One whose digits aren't residues', as in `SELECTION: CHAIN 1`, gets it.
- **A decision uses the name that the atoms have.** `A MET 7 1` doesn't place MSE 7, and the chain
  is reported.
- **A decision doesn't settle a tie in a model that lacks its residue.** Place one that the model has.
- **A break with no gap gets its warning only** where the link after it is first numbered, so one in
  a later model can go unmentioned.
- **A DBREF's end means a link,** even where a residue with its label is given `ligand`. If counting
  gives an unseen link that label, the DBREF follows that link, and the table has a row for each of
  the two. Otherwise the chain is reported.

## How sure it is
**Proved,** for any input and decisions on which the command finishes. A *link* is a residue of the
chain itself, and not a ligand or a water. A *label* is a residue's number and insertion letter. A
*reference* gives a label in columns, in a record or a remark, so prose has none. Most of the claims
are on `renumber`, in src/renumber.stet.

In every file:
- The output is the size of the input, and only the labels in references and plain selections change.
  An ATOM or HETATM record changes only in columns 23 to 27, so coordinates are copied character for
  character. Each new number is written exactly, within its columns.
- A chain that's reported keeps its labels in every record and remark.
- A chain that no decision names gets its numbers from the input alone.
- Only that output is saved, at the path that `--out` gives, and only after a check that this isn't
  the input file or the decisions.

In a chain that's renumbered:
- The model with the most links is numbered by its one best alignment, so a tie is never accepted.
  Only alignments that keep the file's order and give placed links their numbers count. A link of
  another model gets its place from its own model's alignment, or from another's.
- A link's place in the sequence has its name or its parent's, as MET is for MSE, unless the link
  has atoms and you gave it that number.
- Two bonded links that follow each other in any model get consecutive numbers.
- Ligands end up outside the sequence. No two residues end up with one label, except ligands that
  already shared it.
- Every reference in a record means a residue, and shows that residue's new number. So does one in
  a remark, if its residue can be identified. Otherwise it keeps its old label, which may now be
  another residue's.
- A plain selection gets the new numbers of both its ends, if both can be identified and have room.
  Otherwise both stay.
- If a range lies within the chain, has two ends that can be identified, and would pick other
  residues by their new numbers, its line is noted for a warning. Finding the ranges, and printing
  the warning, are only tested.
- No empty place has a nonstandard ligand's name or its parent's, unless you gave it `ligand`. That's
  checked against the alignment on every run.
- A residue that you give a number shows it in every reference that names it, and in every record
  that gives its label without a name. One that you give `ligand` ends up outside the sequence, and
  moves only if it was inside. Each decision is checked against the result on every run.

**Where the proofs stop.** They start from what was read. A reference that isn't noticed would break
none of them, and nor would a standard or undeclared link that's taken for a ligand. These are
only tested:
- Finding the references in a line, and that those are the format's columns. That includes telling
  whether a DBREF maps its chain to the same residues of this entry.
- Telling whether a selection is plain, reading its ends, and measuring their room.
- That a range isn't warned of needlessly, and all about a range over two chains.
- Reading the sequence, the residues, their alternatives and their parents, telling which are
  standard, and telling links from ligands.
- Finding bonds, breaks, bridges, links that are listed out of order, and a lone link after a TER.
- Reading the decisions, finding the residues and alternatives that each line means, and checking a
  placed unseen link against REMARK 465.
- Working out what the author called the links that weren't seen, and which free number a ligand
  takes.
- That a chain isn't reported needlessly. Alignments are compared with brute force, on small chains.
- The table, the exit codes and every message. So it isn't proved that a remark or a selection with
  outdated numbers gets its warning, or a ligand that may be a link.
- That a save is all or nothing, under simulated crashes and disk failures.

The tests use made-up files, and none from the archive. The generated ones have up to three chains
and two models, with modified residues, alternative positions, waters, records that join two chains,
plain selections, and unseen links that are listed or counted. Their whole output and table are
compared with a model's.
Short chains are also tried with a link out of order, with backbone atoms missing, with a compound
that has two parents, with a TER at each place, and with a free residue after it. Each has to get
its right numbers or be reported. The generated files are also given right decisions, which have to
give the model's output, and guesses, which have to be followed or reported.
Other generated chains have their labels in any order, with every range over them, or modified and
undeclared residues with odd atom names and TERs anywhere. The atoms of alternative compounds are
shuffled, and selections are given random words.

A 37 MB file of 62 chains with 9,999 residues each takes about 2 seconds and 620 MB, or 3 seconds
with a decision for every residue, or 4 with a plain selection for each, in 800 MB. With half
of each chain unseen, which is the slowest case, it takes about 14 seconds.
