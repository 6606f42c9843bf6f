# Notes

## Open questions about the spec
- **What makes one alignment better than another?** The spec doesn't say. Here the coordinates
  decide: gaps belong where the backbone is broken, and nowhere else. The author's numbers never
  break a tie, since the spec says that they can be anything.
- **May a residue differ from the declared sequence?** Here it may not, unless it's a modified form
  of the declared one. The chain is reported and left unchanged, since one of the two is wrong.
- **What about a reference to a residue that can't be identified?** Left alone, it could come to
  point at another residue. So its chain is reported and left unchanged.

## Rules that must always hold
1. My coordinates come out character for character as they went in, and so does everything else
   that isn't a residue's number or insertion letter.
2. No field spills out of its columns.
3. Every reference points to the same residue afterward, and two residues that had different
   numbers never end up with the same one.
4. A residue's new number is its place in the declared sequence.
5. A chain that aligns equally well in two ways is reported and left unchanged.
6. My input file is never changed, and I never get half an output file.
