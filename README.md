# renumber

Renumbers the residues of a PDB file, so that each one's number is its place in the chain's SEQRES
sequence. It updates the records that refer to them, and prints the old and new numbers.

    stet build                  # writes tmp/main
    tmp/main examples/small.pdb --out tmp/small.pdb

```
renumber: chain B is left unchanged: it aligns equally well in two ways, with PRO B 11 as number 2 or 4
chain  residue  old  new  note
A      MET       -1    1  not seen
A      CYS       51    2
A      ALA       52    3
A      SER      52A    4
A      GLY       53    5  not seen
A      GLY       54    6
A      CYS       55    7
A      HOH        1    8  not in the sequence
```

Without `--out`, it only prints. The table goes to standard output, and messages to standard error.

| Exit code | Meaning |
|-|-|
| 0 | Every chain follows its sequence. There may be warnings. |
| 1 | Some chain was reported and left unchanged. The others were renumbered. |
| 2 | The command line is wrong, or the input or the decisions can't be read or are damaged. Nothing was saved. |
| 3 | The output couldn't be written. |

## Settling a refused chain
Chain B above is GLY PRO, and fits its sequence GLY PRO GLY PRO in two places. If you know which is
right, say so in a file of decisions, as examples/small.place does:

```
# The author says that chain B was seen from its second repeat on.
B GLY 10 3
```

    tmp/main examples/small.pdb --place examples/small.place --out tmp/small.pdb

That exits with 0, and the table now ends with:

```
B      GLY       10    3  placed
B      PRO       11    4
```

A line has the table's first four columns, separated by blanks, with `_` for a blank chain. The last
is a number from 1 to 9999, or `ligand`. Empty lines, and those that begin with `#`, are skipped. A
line means the residue with that name, number and letter, in every model, with all its alternatives.

| The residue | Given | What happens | Its note |
|-|-|-|-|
| has atoms | a number | It's a link, and only alignments that give it that number count. Its name needn't match, and no name is rewritten. | `placed`, or `placed, the sequence has LYS` |
| has atoms | `ligand` | It's a ligand, and keeps its number unless the sequence needs it. | `placed, not in the sequence` |
| has no atoms | a number | It's an unseen link. Its place must have its name, and be empty in every model. If REMARK 465 identifies the unseen links, it must agree. Otherwise the others are counted from it, so one line can settle a tag. | `placed, not seen` |

A chain whose lines can't all be followed is reported and left unchanged, and every other reason for
a report still applies. A line that's malformed, repeats a residue or names a chain without atoms
stops the whole command, with its line number and exit code 2. `--out` may not name the decisions.

## What it does
- **Alignment** goes by residue names and by the coordinates, which show where the backbone is
  broken. The author's numbers play no part. A chain is left unchanged if two alignments tie, if a
  residue isn't the one that's declared, if its links aren't listed in the order of their bonds, if
  the best alignment puts a gap between two bonded links, or if a record refers to a residue that
  can't be identified. A break with no gap only gets a warning. A report of a wrong name gives every
  such link in the alignment.
- **A lone residue after a TER** stops its chain, if it would be the last link and isn't shown to be
  bonded to the one before. It may be a free amino acid, which belongs in HETATM records.
  Either a number or `ligand` settles it.
- **Insertion letters** disappear. **Alternative positions** share one number, and so do models.
- **Ligands and waters** keep their numbers, unless the sequence needs them.
- **These records are updated:** ATOM, HETATM, ANISOU, SIGATM, SIGUIJ, TER, HELIX, SHEET, TURN,
  SSBOND, LINK, LINKR, CISPEP, HYDBND, SLTBRG, SITE, HET, MODRES, SEQADV, DBREF and DBREF1.
- **A DBREF's database range** gets the new numbers too, if the database is PDB, the accession is
  the record's own ID code, and the two ranges were equal. Any other database range stays.
- **A reference to a chain with no atoms and no SEQRES** is kept, as in a HELIX that lacks its
  chain's identifier. So is one to a residue that's missing from a chain of only ligands and waters,
  with no SEQRES. One warning gives the lines of such records.
- **Remarks are updated** where they give a residue in columns, as in `HIS A  94`. That covers the
  tables of REMARK 465, 470, 500, 620 and the like, and Refmac's TLS ranges. CAVEAT and FTNOTE count
  as remarks. Selections that aren't plain, and prose such as `HIS A 94` or `HIS A 194 TO 200`,
  are left as they are, with a warning. Other free text, such as `His94` or `HIS 94`, isn't
  noticed. In a chain with a blank identifier, nor is a compound such as `017` or `12P`, whose name
  reads as a number.
- **Phenix's plain selections are updated.** One is all that follows `SELECTION:` on a REMARK 3
  line, and has one chain and one range. The words may be in either case, and the quotes and
  parentheses are optional. Each new number ends where the old one did:

      CHAIN A AND RESID 43:45                      CHAIN A AND RESID  1: 3
      chain 'A' and (resid    6  through    7A)    chain 'A' and (resid   10  through   12 )

  The ends mean what a Refmac range's do, so one that has both a link's label and a ligand's follows
  the link, with a warning. If either end can't be identified, or has no room for its new number,
  the line stays, with the warning. A reported chain's plain selections stay, with none.

## Limits
- **A free peptide in ATOM records** can still pass for part of the chain. So can a free amino acid
  in ATOM records that comes before the TER, or isn't the last link.
- **A model with no new labels** isn't aligned, and takes the other models' numbers. If it uses the
  same labels and names for other places, that goes unnoticed.
- **In a model with only alpha carbons,** the order of the links isn't checked, and a modified
  residue in HETATM records after the TER is taken for a ligand.
- **DBREF2 and SEQADV keep their database numbers,** with no warning, even where the database is this
  entry.
- **A selection's line is never lengthened.** `RESID 1:5` can't become 10 to 14, and has to be
  retyped. Given more blanks, as in `RESID    1:   5`, it's renumbered.
- **A selection that isn't plain is known by its words:** `RESID`, `RESSEQ` or `RESI`, a `|` before
  a number, or the heading of a table of NCS groups. One in another language gets no warning.
- **A decision uses the name that the atoms have.** `A MET 7 1` doesn't place MSE 7, and the chain
  is reported.
- **A decision doesn't settle a tie in a model that lacks its residue.** Place one that the model has.
- **A DBREF's end means a link,** even where a residue with its label is given `ligand`. If counting
  gives an unseen link that label, the DBREF follows that link, and the table has a row for each of
  the two. Otherwise the chain is reported.

## How sure it is
**Proved,** for every input and any decisions on which the command finishes. Most of these are
claims about the output's bytes, on `renumber` in src/renumber.stet.
- The output has the same size as the input, and only the numbers and insertion letters of
  references and plain selections change. An ATOM or HETATM record changes only in columns 23 to 27,
  so coordinates are copied character for character. Each new number is written exactly, within its
  columns.
- A chain that's reported keeps its labels in every record and remark.
- An alignment is accepted only if it keeps the residues in the file's order, gives each placed one
  its number and each of the others a place that has its name or its parent's, and scores strictly
  better than every other that has the placed ones' numbers.
- In a chain that isn't reported, every record that refers to a link of the fullest model shows that
  link's place in the model's alignment. So if two alignments tie, the chain is reported. A link of
  another model has a place from its own model's alignment, or from another's.
- In a chain that isn't reported, two links that follow each other in any model, and were found to
  be bonded, show consecutive numbers in every record.
- In a chain that's renumbered, every record's reference fits a residue, and shows that residue's
  new number. So does a remark's, if it's in columns and can be identified. If it can't, it's left
  as it was.
- In a chain that isn't reported, a plain selection shows the new numbers of both its ends, if both
  can be identified and have room. Otherwise both are left as they were.
- No two of a chain's residues end up with one number and letter, except ligands that already shared
  them. That includes those that only a remark refers to. A link, seen or not, gets a place that has
  its name, unless it was seen and was given that number. A ligand ends up outside the sequence.
- In a chain that isn't reported, a residue that's given a number shows it wherever a record or a
  remark's columns name it, and in each record that gives its label without a name. Wherever one
  that's given `ligand` is named, it's outside the sequence, and has moved only if it was inside.
  This holds because each decision is checked against the result on every run.
- A chain that no decision names gets its numbers from the input alone.
- What's saved is that output, at the path that `--out` gives, and only after a test that it isn't
  the input file or the decisions. Nothing else writes a file.

**Where the proofs stop.** They start from what was read, so these are only tested:
- Finding the references in a line, and that those are the format's columns.
- Telling whether a selection is plain, reading its ends, and measuring their room.
- Reading the sequence and the residues, telling links from ligands, and finding bonds, breaks,
  links that are listed out of order, and a lone link after a TER.
- Reading the decisions, and finding the residues and alternatives that each line means.
- That a placed unseen link agrees with REMARK 465.
- Telling whether a DBREF maps its chain to the same residues of this entry.
- Working out what the author called the links that weren't seen, and which free number a ligand
  takes.
- That a chain isn't reported needlessly. Alignments are compared with brute force, on small chains.
- The table, the messages and the exit codes. A remark that can't be identified, and has the name of
  one of the chain's residues, is proved to be noted. So is a plain selection that can't be
  renumbered, in a chain that has links. That the warning is then printed is tested.
- That a save is all or nothing, under simulated crashes and disk failures.

The tests use made-up files, and none from the archive. The generated ones have up to three chains
and two models, with modified residues, alternative positions, waters, records that join two chains,
plain selections, and unseen links that are listed or counted. Their whole output and table are
compared with a model's.
Short chains are also tried with a link out of order, with backbone atoms missing, with a compound
that has two parents, with a TER at each place, and with a free residue after it. Each has to get
its right numbers or be reported. The generated files are also given right decisions, which have to
give the model's output, and guesses, which have to be followed or reported.

A 37 MB file of 62 chains with 9,999 residues each takes about 2 seconds and 620 MB, or 3 seconds
with a decision for every residue, or 4 with a plain selection for each. With half of each chain
unseen, which is the slowest case, it takes about 14 seconds.
