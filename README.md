# renumber

Renumbers the residues of a PDB file, so that each one's number is its place in the chain's SEQRES
sequence. It updates the records that refer to them, and prints the old and new numbers.

    stet build                  # writes tmp/main
    tmp/main examples/small.pdb --out tmp/small.pdb

```
renumber: chain B is left unchanged: it aligns equally well in two ways, with PRO B 11 as number 2 or 4
chain  residue  old  new  note
A      MET       -1    1  not seen
A      CYS       51    2
A      ALA       52    3
A      SER      52A    4
A      GLY       53    5  not seen
A      GLY       54    6
A      CYS       55    7
A      HOH        1    8  not in the sequence
```

Without `--out`, it only prints. The table goes to standard output, and messages to standard error.

| Exit code | Meaning |
|-|-|
| 0 | Every chain follows its sequence. There may be warnings. |
| 1 | Some chain was reported and left unchanged. The others were renumbered. |
| 2 | The command line is wrong, or the input can't be read or is damaged. Nothing was saved. |
| 3 | The output couldn't be written. |

## What it does
- **Alignment** goes by residue names and by the coordinates, which show where the backbone is
  broken. The author's numbers play no part. A chain is left unchanged if two alignments tie, if a
  residue isn't the one that's declared, or if a record refers to a residue that can't be identified.
- **Insertion letters** disappear. **Alternative positions** share one number, and so do models.
- **Ligands and waters** keep their numbers, unless the sequence needs them.
- **These records are updated:** ATOM, HETATM, ANISOU, SIGATM, SIGUIJ, TER, HELIX, SHEET, TURN,
  SSBOND, LINK, LINKR, CISPEP, HYDBND, SLTBRG, SITE, HET, MODRES, SEQADV, DBREF and DBREF1.
- **Remarks are updated** where they give a residue in columns, as in `HIS A  94`. That covers the
  tables of REMARK 465, 470, 500, 620 and the like, and Refmac's TLS ranges. Selections such as
  `resid 1:50` and prose such as `HIS A 94` are left as they are, with a warning. Other free text,
  such as `His94` in a title, isn't noticed.

## How sure it is
Proved, for every input:
- The output has the same size as the input. An ATOM or HETATM record changes only in columns 23 to
  27, so coordinates are copied character for character.
- In any line, only the numbers and insertion letters of the references that were found can change.
  Each new number is written exactly, within its four columns. That those are the format's columns,
  and that every reference is found, is only tested.
- An alignment is accepted only if it keeps the residues in order, gives each a place that has its
  name, and scores strictly better than every other. So a tie is never accepted. That chains aren't
  refused needlessly is only tested, against brute force on small chains.

Checked on every run: residues that had different numbers in a chain's records still do.

Only tested: reading the file, telling links from ligands, finding breaks, getting from the
alignment to each reference's new number, leaving a reported chain untouched, the table, and saving
all or nothing. The tests use made-up files, including generated ones, and none from the archive.

A 37 MB file of 62 chains with 9,999 residues each takes about 2 seconds and 650 MB. With half of
each chain unseen, which is the slowest case, it takes about 16 seconds.
