// The lines of remarks that may still have old numbers afterward. They all go into one warning.

pub type StaleLine =
  | reference(line: Int, chain: u8)  // It names a residue, and may not have that one's new number.
  | selection(line: Int)             // It has a selection that stays, whether plain or not.

// Returns the line's number if it's to be warned of, given the chains whose numbers change.
//
// A reference names its chain, so only a change there can outdate it. A selection that isn't plain
// may pick from any chain, and a plain one that stays is treated like it.
pub fn StaleLine.to_warn_of(self, changed: Set<u8>) -> Int? {
  match self {
    :reference(line, chain) => if changed.has(chain) { line } else { none }
    :selection(line) => if changed.is_empty() { none } else { line }
  }
}
