# Notes

## Rules that must always hold
1. My coordinates come out character for character as they went in, and so does everything else
   that isn't a residue's number or insertion letter.
2. No field spills out of its columns.
3. Every reference points to the same residue afterward, and two residues that had different
   numbers never end up with the same one.
4. A residue's new number is its place in the declared sequence.
5. A chain that aligns equally well in two ways is reported and left unchanged. Only alignments
   that follow my decisions count.
6. My input file and my decisions are never changed, and I never get half an output file.
7. In a chain that's renumbered, two links that follow each other and are bonded get consecutive
   numbers.
8. A DBREF that mapped a chain to the same residues of this entry still does.
9. A chain that's reported is left unchanged in every record, and the others are still renumbered.
10. No decision is silently ignored. Either its chain is reported and unchanged, or the residue has
    what I gave it, in every record and model.
11. Rules 3 and 7 hold whatever I decide.
12. A chain that my decisions don't name is numbered as it is without them.
13. A plain selection gets both its new numbers or neither.
14. A selection that's left with outdated numbers is always warned of.
15. A renumbered range picks the same residues as before, or is warned of.
16. A nonstandard residue that fits an empty place, and a residue that continues the backbone or
    bridges a break in it, becomes a ligand only by my decision.

## Other rules
- The coordinates decide an alignment, and the author's numbers never break a tie.
- An alignment pays 2 for a gap between bonded residues, 2 for a break with no gap, and 3 for a
  wrong name. Unseen ends are free. If the winner pays for a break, there's a warning, unless a
  model that was aligned earlier has already numbered the link after it.
- If two links are bonded neighbors in any model, even one that isn't aligned, and wouldn't get
  consecutive numbers, the chain is left unchanged, and the report names both.
- Residues are bonded if C to N, or O3' to P, is at most 2 Å. Without those atoms, CA to CA may be
  4.3 Å and P to P 8 Å. With none of them, a gap there is free, and so is no gap.
- A residue that differs from the sequence stops its chain, unless it's a modified form of the
  declared one, or is placed. The report gives every such link in that alignment, with its place and
  the sequence's name. A record's reference that can't be identified stops its chain too.
- A residue also matches each parent that any MODRES gives its compound, and MSE matches MET.
  Alternative compounds at one position need only one of their names to match.
- Compounds with one label are alternatives if their positions have different letters, and no TER
  lies between them. Atoms with no letter, and the order of the atoms, make no difference. The
  residue counts as in ATOM records if any of its compounds is, and the table names the first. Two
  that share a letter are alternatives only if the second's first atom has one that's new so far.
- Nucleic acid chains are renumbered in the same way as proteins.
- A standard or declared residue in ATOM records belongs to the sequence, even after a TER. So does
  a declared modified residue before the TER that ends the chain, and whatever continues the
  backbone. A free amino acid in HETATM records is a ligand.
- A bridge's break lies between two links that follow each other in the file. The bridge may be
  listed anywhere in its chain, and may be one atom, even a water or an ion.
- Each ligand with N, CA and C that no TER separates from a link of its model has one warning, by its
  old label. A TER of any chain separates. The warning comes even if nothing is renumbered or the
  chain is reported, but not if another model has that residue as a link.
- A place is empty if no model has a link there, even if REMARK 465 lists it or an unseen link is
  placed there. Nonstandard residues fill the empty places that fit them in the file's order, and
  the rest are ligands. If it takes the alignment to show that a place is empty, because a link with
  several names could have filled it, the chain is reported.
- A chain is left unchanged if, in any model, there's a TER of any chain between its first link and
  its last, and the last isn't shown to be bonded to the link before it. The report names that
  residue, and says that a ligand belongs in HETATM records, and that one that's there already needs
  a decision. But if it continues the backbone from another link, the report says that it's out of
  order. Placing it lifts only the first report.
- A ligand or water whose number is from 1 to the sequence's length takes the lowest free number
  after that. If none up to 9999 is free, the chain is left unchanged.
- A chain with only ligands and waters, and no SEQRES, is kept without a report, unless a decision
  about it can't be followed.
- One warning gives the records whose chain has no atoms and no SEQRES, and those whose residue is
  missing from a chain of only ligands and waters with no SEQRES. A DBREF's ends mean links, so such
  a chain always lacks them. The warning comes even if nothing is renumbered. It leaves out all
  remarks, including REMARK 465. A field with no number or insertion letter refers to nothing.
- A chain is also left unchanged if its SEQRES is missing or doesn't have its declared count, if
  none of its sequence was seen, if two of its links have the same name, number and letter, or if
  its models disagree about a residue's place or its alternative compounds.
- Links that are listed out of order stop their chain. That's a link whose C or O3' is bonded to
  any but the next link in the file, unless that bond joins the sequence's last place to its first,
  as in a ring.
- The model with the most links is aligned first. Another is aligned only if it has a link that
  isn't numbered yet. Otherwise it's only checked for repeated links, for a lone last link after a
  TER, for bonded neighbors whose numbers aren't consecutive, and against the decisions.
- A reference must match its residue's name, if it gives one, as well as its number and letter.
- REMARK 465 identifies the unseen links if it lists exactly those, in order. Otherwise their old
  numbers are counted from the seen or placed links beside the gap, which must agree and have no
  insertion letter. At a chain's end, the count doesn't cross zero.
- A label that was counted gives way to a seen or placed link's, and to a ligand's if the reference
  names that ligand and isn't in SEQADV or REMARK 465. Any other reference that fits two residues
  with different new numbers can't be identified.
- A row of REMARK 465 that can't be identified stops its chain. Other remarks never do. They get a
  warning, unless the name is neither a standard residue's nor one that the chain has.
- A DBREF's accession matches its ID code in either case, but not if both are blank. Its ranges are
  compared as numbers, however they're padded. If they're equal and name this entry, the database's
  numbers are residue numbers, so a line that ends within their columns is refused.
- The ends of a TLS range or a plain selection mean links, unless it spans just one residue. An end
  that has a ligand's label gets a warning.
- A Refmac range over two chains picks the first from its end on, and the second up to its end. It's
  warned of if either part picks other residues.
- A range whose first end is above its last picks nothing. An end with no letter comes before the
  same number with one, so `43:52` doesn't pick 52A. A line may get both the warning about other
  residues and the one about old numbers.
- The last blank after `RESID` or `THROUGH` isn't room for a new number.
- A plain selection is judged by its own line, even if the next goes on with it. `SELECTION:` must
  be in capitals, and other words may come before it. The chain is one character and is
  case-sensitive, and `' '` is the blank chain. There may be one pair of parentheses around `RESID`
  and its numbers, one around the whole, or both. A tab isn't a blank.
- A selection that stays is warned of if any chain's numbers change, even if its own chain's don't
  or it has no atoms. The exception is a reported chain's plain selection. An unseen end of a
  selection that stays gets no row in the table.
- The table is in order of chain and new number. It has the links that were seen, the unseen ones
  that the file refers to, the ligands that moved, and whatever was placed. A blank chain identifier
  is shown as `_`.
- The whole file is refused if it has no atoms, starts with a byte-order mark, has an atom without
  coordinates, or has a residue number that isn't a decimal within its columns.
- `--out` may replace an existing file, but never the input or the decisions.
- With `--place`, no option may be given twice. Its lines end in LF, CR LF or CR.
- In the decisions, tabs count as blanks, a line of only blanks is empty, and a comment's `#` must
  be the line's first character. Names, insertion letters and `ligand` are case-sensitive. `_`
  always means the blank chain. A fifth column, such as the table's note, makes a line malformed.
- A decision may name any of a residue's alternative compounds, and covers them all, even in a model
  that has only one. A line for another of them repeats the residue.
- A decision about two residues that have the same name, number and letter stops their chain, even
  if it's `ligand`.
- A residue that's given a number draws others into the chain as any link does: those that continue
  its backbone, and those with a backbone that lie between it and another link. But it doesn't move
  the TER that ends the chain. A residue that's given `ligand` draws in nothing.
- A record must still call a placed residue by the name that its atoms have, and not the sequence's.
- A placed ligand that doesn't move shows its old label as its new one, with any insertion letter.
  It has a row even in a chain of only ligands and waters.
