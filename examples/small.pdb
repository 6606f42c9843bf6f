HEADER    MADE-UP EXAMPLE
REMARK 465   M RES C SSSEQI
REMARK 465     MET A    -1
REMARK 465     GLY A    53
SEQRES   1 A    7  MET CYS ALA SER GLY GLY CYS
SEQRES   1 B    4  GLY PRO GLY PRO
HELIX    1   1 CYS A   51  SER A   52A 5                                   3
SSBOND   1 CYS A   51    CYS A   55                          1555   1555  2.03
ATOM      1  CA  CYS A  51       0.000   0.000   0.000  1.00 20.00           C
ATOM      2  CA  ALA A  52       3.800   0.000   0.000  1.00 20.00           C
ATOM      3  CA ASER A  52A      4.100   3.788   0.000  0.60 20.00           C
ATOM      4  CA BSER A  52A      4.300   3.750   0.300  0.40 20.00           C
ATOM      5  CA  GLY A  54       0.500   5.200   4.600  1.00 20.00           C
ATOM      6  CA  CYS A  55      -1.200   1.800   4.700  1.00 20.00           C
TER       7      CYS A  55
ATOM      8  CA  GLY B  10      12.000   0.000   0.000  1.00 20.00           C
ATOM      9  CA  PRO B  11      15.800   0.000   0.000  1.00 20.00           C
TER      10      PRO B  11
HETATM   11  O   HOH A   1       8.000   8.000   8.000  1.00 20.00           O
HETATM   12  O   HOH A 101      -5.000   6.000   1.000  1.00 20.00           O
END
