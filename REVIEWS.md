# Reviews

## 2027-01-08, at a98e7da
**Tried,** on the built program, with made-up files:
- 12,000 random chains with gaps, insertion letters, alternative positions, two models, CR LF,
  decisions, Refmac ranges and plain selections, against a known answer. Each got it, or was reported
  as a tie. A selection was right or stayed with a warning, and a second run changed nothing.
- The same files with lines moved, repeated, cut or garbled, and wrong decisions. None panicked.
- Odd selections, prose that looks like a reference, fusion numbering, and residues after a TER.
- Input that's cut short, doubled, compressed or piped, `--out` through hard and soft links, and
  output that can't be written.
- 1,000 models of 300 residues and 999 waters, and 9,999 links with no bonds. Each took under 2 s.

### Bugs, worst first
**1. A link that's listed after the TER is taken for a ligand, if its backbone atoms aren't called
N and C.** GFP's chromophore is one such link.
```
SEQRES   1 A    3  PHE CRO VAL
LINK         C   PHE A   1                 N1  CRO A   2     1555   1555  1.33
LINK         C3  CRO A   2                 N   VAL A   3     1555   1555  1.33
ATOM      1  C   PHE A   1       0.000   0.000   0.000
ATOM      2  N   VAL A   3       8.000   0.000   0.000
TER
HETATM    3  N1  CRO A   2       1.330   0.000   0.000
HETATM    4  C3  CRO A   2       6.670   0.000   0.000
```
- Right: CRO stays 2, or the chain is reported as out of order, as it is when N1 and C3 are called
  N and C. SEQRES declares it, and it's bonded to both neighbors. NOTES.md says that whatever
  continues the backbone belongs to the sequence, and that its number is its place (rule 4).
  README.md admits this mistake only for a model with only alpha carbons.
- Did: exit 0 with no warning, and `A CRO 2 4 not in the sequence`. A rightly numbered chain is saved
  as 1, 4, 3. It's the same with whole backbones. If CRO's old number is past the sequence's end, it
  keeps that while its neighbors change, and has no row.

**2. Some selections keep outdated numbers with no warning.**
```
REMARK   3    SELECTION: CHAIN A AND RESIDUES 43:44
SEQRES   1 A    2  MET LYS
ATOM      1  CA  MET A  43       0.000   0.000   0.000
ATOM      2  CA  LYS A  44       3.800   0.000   0.000
```
- Right: the line stays, with the warning. The ticket says so of "any other selection", and must-hold
  2 and NOTES.md's rule 14 say "always". README.md gives unknown words as a limit, but the owner
  hasn't settled that one.
- Did: the residues become 1 and 2, the line keeps 43:44, and nothing is printed on standard error.
  It's the same after `SELECTION:` for `CHAIN A AND RESIDUE 43 THROUGH 44`, `A43-A44`, and
  `{ A| 43 - A| 44 }`, which has the `|` that README.md says is known.

**3. A break with no gap gets no warning in the second model that's aligned.**
```
SEQRES   1 A    4  MET LYS VAL PHE
MODEL        1
ATOM      1  CA  MET A  43       0.000   0.000   0.000
ATOM      2  CA  LYS A  44       3.800   0.000   0.000
ATOM      3  CA  VAL A  45       7.600   0.000   0.000
ENDMDL
MODEL        2
ATOM      4  CA  LYS A  44       3.800   0.000   0.000
ATOM      5  CA  VAL A  45      17.600   0.000   0.000
ATOM      6  CA  PHE A  46      21.400   0.000   0.000
ENDMDL
```
- Right: the warning of a break before VAL A 45, which model 2 gets alone. Model 2 has a new link,
  so it's aligned, and NOTES.md says "If the winner pays for a break, there's a warning."
- Did: the right numbers, and no warning.

### For the owner to decide
Each of these follows the ticket, README.md or NOTES.md, but can hurt. All exit with 0, and have no
warning unless one is mentioned.
- **A selection with `:` can come to pick other residues.** In a fusion protein numbered 43, 44,
  1001, 1002, 1003, 45, 46, `RESID 43:46` becomes `RESID  1: 7`, and `RESID 45:1003` becomes
  `RESID  6:   5`. As far as I know, Phenix reads `:` by number and `THROUGH` by the file's order. If
  so, the first now takes in the fusion partner, and the second is empty. Should such a line stay,
  with the warning?
- **Prose can be half renumbered.** With 143 becoming 1, `MET A 143 TO A 145` becomes
  `MET A   1 TO A 145`. So do `MET A 143,144,145`, `MET A 143 THRU 145`, and a range that wraps to the
  next line. REMARK 295's ranges, such as `A  143 .. 149`, keep their old numbers.
- **A free residue can become a link.** With the sequence LYS VAL PHE GLY MET CYS, of which three were
  seen, a free MSE 301 in HETATM records becomes 5 if no TER comes before it. The same happens to a
  free amino acid in ATOM records before the TER, and to a free dipeptide in ATOM records after it.
- **With only alpha carbons,** an MSE after the TER is moved out of the sequence, as in bug 1. Two
  glycines that are listed out of order swap numbers, with only the warning about breaks.
- **A model with no new labels takes the other's numbers.** In GLY SER GLY SER LYS, if both models
  have GLY 1, SER 2 and LYS 3, and the second has a break before LYS, it still gets 3, 4, 5.
- **SEQADV keeps its database number** when the database is this entry, although the DBREF's range
  changes. It then gives 145 of a range that's 1 to 7.
