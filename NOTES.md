# Notes

## Rules that must always hold
1. My coordinates come out character for character as they went in, and so does everything else
   that isn't a residue's number or insertion letter. No field spills out of its columns.
2. Whatever I decide, every reference points to the same residue afterward, and two residues that
   had different numbers never end up with the same one. So a DBREF that mapped a chain to the same
   residues of this entry still does.
3. A residue's new number is its place in the declared sequence.
4. A chain that aligns equally well in two ways is reported. Only alignments that follow my
   decisions count.
5. A chain that's reported is left unchanged in every record, and the others are still renumbered.
6. Whatever I decide, two links that follow each other and are bonded get consecutive numbers, in a
   chain that's renumbered.
7. My input file and my decisions are never changed, and I never get half an output file.
8. No decision is silently ignored. Either its chain is reported, or the residue has what I gave it,
   in every record and model.
9. A chain that my decisions don't name is numbered as it is without them.
10. A plain selection gets both its new numbers or neither, and a selection that's left with
    outdated numbers is always warned of.
11. A renumbered range picks the same residues as before, or is warned of.
12. A nonstandard residue that fits an empty place, and a residue that continues the backbone or
    bridges a break in it, becomes a ligand only by my decision.

## Other rules
These are the rules that neither SPEC.md nor README.md gives.

### Input and the table
- The whole file is refused if it has no atoms, starts with a byte-order mark, has an atom without
  coordinates, or has a residue number that isn't a decimal within its columns.
- The table is in order of chain and new number. It has the links that were seen, the unseen ones
  that the file refers to, the ligands that moved, and whatever was placed. An unseen end of a
  selection that stays gets no row.
- A placed ligand that doesn't move shows its old label as its new one, with any insertion letter.
  It has a row even in a chain of only ligands and waters.

### Alignment
- An alignment pays 2 for a gap between bonded residues, 2 for a break with no gap, and 3 for a
  wrong name. Unseen ends are free. If the winner pays for a break, there's a warning, unless a
  model that was aligned earlier has already numbered the link after it.
- Residues are bonded if C to N, or O3' to P, is at most 2 Å. Without those atoms, CA to CA may be
  4.3 Å and P to P 8 Å. With none of them, a gap there is free, and so is no gap.
- A residue also matches each parent that any MODRES gives its compound, and MSE matches MET.
  Alternative compounds need only one of their names to match.
- A link is out of order if its C or O3' is bonded to any but the next link in the file, unless that
  bond joins the sequence's last place to its first, as in a ring.
- The model with the most links is aligned first. One that isn't aligned is still checked for
  repeated links, for a lone last link after a TER, and against the decisions. If two bonded
  neighbors in any model wouldn't get consecutive numbers, the report names both.
- A chain is also reported if its SEQRES is missing or doesn't have its declared count, if none of
  its sequence was seen, if two of its links have the same name and label, or if its models disagree
  about a residue's place or its alternative compounds. But a chain of only ligands and waters needs
  no SEQRES.

### Alternative compounds
- Compounds whose positions have different letters are alternatives in any order of their atoms, and
  atoms with no letter make no difference. Two that share a letter are alternatives only if the
  second's first atom has one that's new so far.
- The residue counts as in ATOM records if any of its compounds is, and the table names the first.

### Links and ligands
- A standard or declared residue in ATOM records is a link, even after a TER. So is a declared
  modified residue before the TER that ends the chain. A free amino acid in HETATM records is a
  ligand, unless it's listed between two links.
- A bridge's break lies between two links that follow each other in the file. The bridge may be
  listed anywhere in its chain, and may be one atom, even a water or an ion.
- A place is empty if no model has a link there, even if REMARK 465 lists it or an unseen link is
  placed there. Nonstandard residues fill the empty places that fit them in the file's order, and
  the rest are ligands. If it takes the alignment to show that a place is empty, because a link with
  several names could have filled it, the chain is reported.
- A last link is after a TER if, in any model, a TER of any chain lies between it and the first
  link. The report of a lone one names it, and adds that one in HETATM records needs a decision. But
  if it continues the backbone from another link, the report says that it's out of order, and
  placing it doesn't lift that.
- A ligand with N, CA and C has one warning, by its old label, and a TER of any chain separates it
  from its model's links. The warning comes even if nothing is renumbered or the chain is reported,
  but not if another model has that residue as a link.
- A ligand or water whose number is from 1 to the sequence's length takes the lowest free number
  after that. If none up to 9999 is free, the chain is reported.

### References and unseen links
- A reference must match its residue's name, if it gives one, as well as its label. A field with no
  number or insertion letter refers to nothing.
- REMARK 465 identifies the unseen links if it lists exactly those, in order. Otherwise their old
  numbers are counted from the seen or placed links beside the gap, which must agree and have no
  insertion letter. At a chain's end, the count doesn't cross zero.
- A label that was counted gives way to a seen or placed link's, and to a ligand's if the reference
  names that ligand and isn't in SEQADV or REMARK 465. Any other reference that fits two residues
  with different new numbers can't be identified.
- A row of REMARK 465 that can't be identified stops its chain. Other remarks never do. They get a
  warning, unless the name is neither a standard residue's nor one that the chain has.
- The warning about old numbers gives a remark's reference only if its own chain's numbers change.
  It gives a selection that stays if any chain's do, even if the selection's chain has no atoms.
- The warning about chains with no atoms and no SEQRES comes even if nothing is renumbered, and
  leaves out all remarks, including REMARK 465. A DBREF's ends mean links, so a chain of only ligands
  and waters always lacks them.
- A DBREF's accession matches its ID code in either case, but not if both are blank. Its ranges are
  compared as numbers, however they're padded. If they're equal and name this entry, the database's
  numbers are residue numbers, so a line that ends within their columns is refused.

### Ranges and selections
- A range whose first end is above its last picks nothing. An end with no letter comes before the
  same number with one, so `43:52` doesn't pick 52A.
- A line may get both the warning about other residues and the one about old numbers. But if a
  chain's plain selection stays, a Refmac range on the same line isn't compared in that chain.
- A plain selection is judged by its own line, even if the next goes on with it. `SELECTION:` must
  be in capitals, and other words may come before it. The chain is one character and is
  case-sensitive, and `' '` is the blank chain. There may be one pair of parentheses around `RESID`
  and its numbers, one around the whole, or both. A tab isn't a blank, and the last blank after
  `RESID` or `THROUGH` isn't room for a new number.

### Decisions
- With `--place`, no option may be given twice.
- The decisions' lines end in LF, CR LF or CR. Tabs count as blanks, a line of only blanks is empty,
  and a comment's `#` must be the line's first character. Names, insertion letters and `ligand` are
  case-sensitive. `_` always means the blank chain. A fifth column, such as the table's note, makes
  a line malformed.
- A decision may name any of a residue's alternative compounds, and covers them all, even in a model
  that has only one. A line for another of them repeats the residue.
- A decision about two residues that have the same name and label stops their chain, even if it's
  `ligand`.
- A residue that's given a number draws in those that continue its backbone, and those with a
  backbone that lie between it and another link. But it doesn't move the TER that ends the chain. A
  residue that's given `ligand` draws in nothing.
