# Reviews

## 2027-01-08, at a98e7da
**Tried,** on the built program, with made-up files:
- 12,000 random chains with gaps, insertion letters, alternative positions, two models, CR LF,
  decisions, Refmac ranges and plain selections, against a known answer. Each got it, or was reported
  as a tie. A selection was right or stayed with a warning, and a second run changed nothing.
- The same files with lines moved, repeated, cut or garbled, and wrong decisions. None panicked.
- Odd selections, prose that looks like a reference, fusion numbering, and residues after a TER.
- Input that's cut short, doubled, compressed or piped, `--out` through hard and soft links, and
  output that can't be written.
- 1,000 models of 300 residues and 999 waters, and 9,999 links with no bonds. Each took under 2 s.

### Bugs, worst first
**1. A link that's listed after the TER is taken for a ligand, if its backbone atoms aren't called
N and C.** GFP's chromophore is one such link.
```
SEQRES   1 A    3  PHE CRO VAL
LINK         C   PHE A   1                 N1  CRO A   2     1555   1555  1.33
LINK         C3  CRO A   2                 N   VAL A   3     1555   1555  1.33
ATOM      1  C   PHE A   1       0.000   0.000   0.000
ATOM      2  N   VAL A   3       8.000   0.000   0.000
TER
HETATM    3  N1  CRO A   2       1.330   0.000   0.000
HETATM    4  C3  CRO A   2       6.670   0.000   0.000
```
- Right: CRO stays 2, or the chain is reported as out of order, as it is when N1 and C3 are called
  N and C. SEQRES declares it, and it's bonded to both neighbors. NOTES.md says that whatever
  continues the backbone belongs to the sequence, and that its number is its place (rule 4).
  README.md admits this mistake only for a model with only alpha carbons.
- Did: exit 0 with no warning, and `A CRO 2 4 not in the sequence`. A rightly numbered chain is saved
  as 1, 4, 3. It's the same with whole backbones. If CRO's old number is past the sequence's end, it
  keeps that while its neighbors change, and has no row.

**2. Some selections keep outdated numbers with no warning.**
```
REMARK   3    SELECTION: CHAIN A AND RESIDUES 43:44
SEQRES   1 A    2  MET LYS
ATOM      1  CA  MET A  43       0.000   0.000   0.000
ATOM      2  CA  LYS A  44       3.800   0.000   0.000
```
- Right: the line stays, with the warning. The ticket says so of "any other selection", and must-hold
  2 and NOTES.md's rule 14 say "always". README.md gives unknown words as a limit, but the owner
  hasn't settled that one.
- Did: the residues become 1 and 2, the line keeps 43:44, and nothing is printed on standard error.
  It's the same after `SELECTION:` for `CHAIN A AND RESIDUE 43 THROUGH 44`, `A43-A44`, and
  `{ A| 43 - A| 44 }`, which has the `|` that README.md says is known.

**3. A break with no gap gets no warning in the second model that's aligned.**
```
SEQRES   1 A    4  MET LYS VAL PHE
MODEL        1
ATOM      1  CA  MET A  43       0.000   0.000   0.000
ATOM      2  CA  LYS A  44       3.800   0.000   0.000
ATOM      3  CA  VAL A  45       7.600   0.000   0.000
ENDMDL
MODEL        2
ATOM      4  CA  LYS A  44       3.800   0.000   0.000
ATOM      5  CA  VAL A  45      17.600   0.000   0.000
ATOM      6  CA  PHE A  46      21.400   0.000   0.000
ENDMDL
```
- Right: the warning of a break before VAL A 45, which model 2 gets alone. Model 2 has a new link,
  so it's aligned, and NOTES.md says "If the winner pays for a break, there's a warning."
- Did: the right numbers, and no warning.

### For the owner to decide
Each of these follows the ticket, README.md or NOTES.md, but can hurt. All exit with 0, and have no
warning unless one is mentioned.
- **A selection with `:` can come to pick other residues.** In a fusion protein numbered 43, 44,
  1001, 1002, 1003, 45, 46, `RESID 43:46` becomes `RESID  1: 7`, and `RESID 45:1003` becomes
  `RESID  6:   5`. As far as I know, Phenix reads `:` by number and `THROUGH` by the file's order. If
  so, the first now takes in the fusion partner, and the second is empty. Should such a line stay,
  with the warning?
- **Prose can be half renumbered.** With 143 becoming 1, `MET A 143 TO A 145` becomes
  `MET A   1 TO A 145`. So do `MET A 143,144,145`, `MET A 143 THRU 145`, and a range that wraps to the
  next line. REMARK 295's ranges, such as `A  143 .. 149`, keep their old numbers.
- **A free residue can become a link.** With the sequence LYS VAL PHE GLY MET CYS, of which three were
  seen, a free MSE 301 in HETATM records becomes 5 if no TER comes before it. The same happens to a
  free amino acid in ATOM records before the TER, and to a free dipeptide in ATOM records after it.
- **With only alpha carbons,** an MSE after the TER is moved out of the sequence, as in bug 1. Two
  glycines that are listed out of order swap numbers, with only the warning about breaks.
- **A model with no new labels takes the other's numbers.** In GLY SER GLY SER LYS, if both models
  have GLY 1, SER 2 and LYS 3, and the second has a break before LYS, it still gets 3, 4, 5.
- **SEQADV keeps its database number** when the database is this entry, although the DBREF's range
  changes. It then gives 145 of a range that's 1 to 7.

## 2027-01-08, at 31d4eb1
A second look at the same code, where the review above didn't go. Its bugs aren't repeated here.

**Tried,** on the built program, with made-up files:
- 6,000 random files of protein, RNA and DNA, against a known answer for the whole output. They had
  up to three chains and models, chains named by a digit, a small letter or a blank, negative and
  four-digit numbers, ligands such as `1PE` and `B12`, ten kinds of record besides the atoms, and the
  tables of eight remarks. 5,634 matched byte for byte, with no warning. The rest were reported as
  ties, which I didn't check.
- Caps, chains that are all HETATM records, alternative compounds in each order, strained bonds, odd
  residue numbers, odd Refmac ranges, and remarks that wrap.
- A run that's killed, two runs with one `--out`, an input that's replaced during a run, and `--out`
  as a pipe or a folder. No file was ever half written or mixed.
- 300 models that each need an alignment, 200 with 1,000 free amino acids each, a 157 MB file, 99,000
  placed unseen links, and a 5 MB remark. Each took under 3 s.

### Bugs, worst first
All three exit with 0, and print no warning.

**1. A bonded stretch of declared links is taken for ligands, if it's all HETATM records and follows
a TER at a break.** A D-peptide is written that way by a program that puts a TER at each break.
```
SEQRES   1 A    5  DAL DLY DVA DSN DLE
HETATM    1  C   DAL A   1       0.000   0.000   0.000
HETATM    2  N   DLY A   2       1.330   0.000   0.000
HETATM    3  C   DLY A   2       3.800   0.000   0.000
TER
HETATM    4  N   DSN A   4       9.000   0.000   0.000
HETATM    5  C   DSN A   4      11.470   0.000   0.000
HETATM    6  N   DLE A   5      12.800   0.000   0.000
TER
```
- Right: 1, 2, 4, 5, as it is without the first TER, or in ATOM records. A report would do too. DSN
  and DLE are declared, bonded to each other, and before the TER that ends the chain, so by NOTES.md
  they belong to the sequence. An earlier ticket (1ec3790) says that a bonded stretch after a TER is
  numbered.
- Did: saved 1, 2, 6, 7, with both "not in the sequence". It's the same if REMARK 465 lists just DVA
  as missing. In a chain of ATOM records that ends in a TER, MSE 44, MSE 45 and a TER, those two keep
  their old numbers while the others change, and have no rows.

**2. An undeclared residue in the backbone is taken for a ligand, if it has no atom called CA.**
Unlike bug 1 above, it's listed in its place, and its bonds are from atoms called C to atoms called
N. Here SEQRES has the three residues that GFP's chromophore is made from.
```
SEQRES   1 A    5  PHE SER TYR GLY VAL
ATOM      1  C   PHE A   1       0.000   0.000   0.000
HETATM    2  N   CRO A   3       1.330   0.000   0.000
HETATM    3  CA1 CRO A   3       2.500   0.000   0.000
HETATM    4  C   CRO A   3       6.670   0.000   0.000
ATOM      5  N   VAL A   5       8.000   0.000   0.000
TER
```
- Right: the chain is reported and left unchanged, as it is when CA1 is called CA. NOTES.md says that
  whatever continues the backbone belongs to the sequence, and that a residue that differs from the
  sequence stops its chain.
- Did: saved 1, 6, 5, with `A CRO 3 6 not in the sequence`. It's the same for a cap that SEQRES leaves
  out: ACE 1, LYS 2, VAL 3, NH2 4, all bonded, are saved as 3, 1, 2, 4.

**3. Two alternative compounds get different numbers, if they share a backbone with no letter and the
other compound's side chain is listed first.**
```
SEQRES   1 A    3  MET CYS LYS
ATOM      1  CA  MET A   1       0.000   0.000   0.000
ATOM      2  CA  CYS A   2       3.800   0.000   0.000
HETATM    3  SG ACSO A   2       3.800   2.800   0.000
ATOM      4  SG BCYS A   2       3.800  -2.800   0.000
ATOM      5  CA  LYS A   3       7.600   0.000   0.000
```
- Right: nothing changes, as when atoms 3 and 4 swap lines. NOTES.md says that compounds with one
  label are alternatives if their positions have different letters and no TER lies between them, and
  README.md says that alternative positions share one number.
- Did: `A CSO 2 4 not in the sequence`, so position A leaves its residue. If the chain was 43 to 45,
  position B becomes 2 and position A stays 44, with no row. With a MODRES for CSO, or SER in its
  place, the chain is reported as having 4 residues. The decision `A CSO 2 2` is refused too.

### For the owner to decide
Each of these follows README.md or NOTES.md, but can hurt. All exit with 0, and have no warning.
- **A strained bond can move a link.** In MET LYS GLY SER GLY, with the first three seen and numbered
  1, 2, 3, GLY stays 3 if its N is 1.9 Å from the lysine's C, and becomes 5 at 2.1 Å. Should a gap
  between residues that are so close get a warning?
- **A reference that wraps keeps its old number.** That's a line of CAVEAT or REMARK 800 that ends in
  `CYS A` or `HIS`, with the rest on the next line. The references beside it are renumbered, so one
  sentence has both numberings. `RESIDUE A 144` and `His A 144` aren't noticed either.
- **A remark about another entry is renumbered,** as in `REMARK 900 ... MUTANT OF HIS A 144`, if this
  entry has that residue too.
- **A ligand can drop out of a TLS group.** With links 43 and 60 and a zinc numbered 50,
  `RESID 43:60` becomes `RESID  1: 2`, and the zinc stays 50.
- **A free amino acid in HETATM records can become a link, even with a TER.** A GLY 301 that's listed
  within a gap of the chain gets the number of the gap's glycine, though it's 40 Å away. An MSE 301
  that's listed before the chain, with a TER of its own, gets that of the unseen first methionine.
- **A water can become part of a link.** With no TER, a HOH 44 in position C is taken for another
  compound of a SER 44 that has positions A and B, and gets its number, though it's 40 Å away.
- **REMARK 465 may list a residue that has atoms in every model.** Its row is renumbered like any
  other, although it may be a sign that the author meant another link.
