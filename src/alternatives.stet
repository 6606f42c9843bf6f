// Joins the compounds of a chain's model into residues.
//
// Compounds can be alternatives only if they have one label, no TER of their chain lies between
// them, and each has a position with a letter. They're then one residue if they share no letter.
//
// Two that share a letter are one residue only if they're in one run. A compound goes on with the
// run of the one before it if its first atom has a letter that's new to that run so far. A run is
// never parted, so it's compared with the others as a whole.
import ./labels { Label }
import ./structure { BackboneAtom, Model, Point, Residue, Role, Stretch }

// `letter` is that of its alternative position, or a blank.
pub data Atom { line: Int, letter: u8, role: Role?, point: Point }

// All the atoms with one name and label, in the file's order. There's at least one.
pub data Compound { name: Text, label: Label, is_hetero: Bool, stretch: Stretch, atoms: List<Atom> }

// A residue that may yet get more alternatives, with the line where it begins.
data Joined { residue: Residue, letters: List<u8>, line: Int }

// The compounds come in the order of their first atoms, and so do the residues.
pub fn join(take compounds: List<Compound>) -> Model {
  compounds.sort_by_int(compound => compound.label.rank())

  var found = List<Joined>()
  for rivals in compounds.chunks_by(compound => (compound.label, compound.stretch.of_chain)) {
    join_rivals(rivals, edit found)
  }

  found.sort_by_int(joined => joined.line)
  var model = Model()
  for joined in take found { model.push(joined.residue) }
  model
}

// Adds the residues of compounds that have one label, and no TER between them.
fn join_rivals(rivals: [Compound], edit found: List<Joined>) {
  start = found.size
  var rest = rivals
  while not rest.is_empty() {
    run = first_run(rest)
    rest = rest[run.size..]
    next = Joined { residue: residue_of(run), letters: letters_of(run), line: run[0].atoms[0].line }
    if found[start..].find_where(earlier => share_no_letter(earlier, next)) is some(at) {
      found[start + at].add(next)
    } else {
      found.push(next)
    }
  }
}

fn first_run(rivals: [Compound]) -> [Compound] {
  for size in 1..rivals.size {
    atom = rivals[size].atoms[0]
    so_far = letters_of(rivals[..size], before_line: atom.line)
    if atom.letter == ' ' or so_far.is_empty() or so_far.has(atom.letter) { return rivals[..size] }
  }

  rivals
}

fn letters_of(run: [Compound], before_line: Int = Int.max_value()) -> List<u8> {
  var letters = List<u8>()
  for compound in run {
    for atom in compound.atoms {
      if atom.letter != ' ' and atom.line < before_line { letters.push_unique(atom.letter) }
    }
  }

  letters
}

// Each has letters, and none of them is the other's too.
fn share_no_letter(one: Joined, other: Joined) -> Bool {
  not one.letters.is_empty()
    and not other.letters.is_empty()
    and not one.letters.any(letter => other.letters.has(letter))
}

fn residue_of(run: [Compound]) -> Residue {
  var residue = Residue {
    label: run[0].label,
    names: run.map(compound => compound.name),
    is_hetero: run.all(compound => compound.is_hetero),
    stretch: run[0].stretch,
  }

  // The first of two doubles is kept, so a run's atoms have to be added in the file's order.
  if run is [only] {
    add_atoms(edit residue, only.atoms)
  } else {
    add_atoms(edit residue, run.flat_map(compound => compound.atoms).sorted_by(atom => atom.line))
  }

  residue
}

fn add_atoms(edit residue: Residue, atoms: [Atom]) {
  for atom in atoms {
    if atom.role is some(role) {
      residue.add_backbone_atom(BackboneAtom { role, alternative: atom.letter, point: atom.point })
    } else {
      residue.other_points.push(atom.point)
    }
  }
}

fn Joined.add(edit self, other: Joined) {
  @letters.extend(other.letters)
  @residue.names.extend(other.residue.names)
  for atom in other.residue.backbone { @residue.add_backbone_atom(atom) }
  @residue.other_points.extend(other.residue.other_points)
  if not other.residue.is_hetero { @residue.is_hetero = false }
  if other.residue.is_repeated { @residue.is_repeated = true }
}
