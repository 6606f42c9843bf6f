// The reasons for which a chain is left unchanged. Places count from 1 here.
import ./records { Reference }

pub data WrongName { residue: Reference, place: Int, declared: Text }

pub WrongName is Shown {
  fn text(self) -> Text {
    "{@residue} aligns with number {@place}, where the sequence has {@declared}"
  }
}

pub type Problem =
  | no_sequence
  | wrong_size(listed: Int)
  | nothing_seen
  | too_many_links(seen: Int, declared: Int)
  | repeated(Reference)
  | may_be_ligand(Reference, is_hetero: Bool)
  | fits_empty_place(Reference, place: Int)
  | wrong_names(List<WrongName>)
  | tie(Reference, place: Int, other_place: Int)
  | out_of_order(Reference, next: Reference)
  | torn_apart(Reference, next: Reference, place: Int, next_place: Int)
  | models_disagree(Reference)
  | no_free_number(Reference)
  | unknown_reference(Reference, line: Int)
  | ambiguous_reference(Reference, line: Int)
  | ambiguous_decision(Reference)
  | unseen_ligand(Reference)
  | unseen_name(Reference, place: Int, declared: Text)
  | listed_otherwise(Reference, listed: Reference, place: Int)
  | past_the_end(Reference, place: Int, declared: Int)
  | same_place(Reference, other: Reference, place: Int)
  | placed_backward(Reference, later: Reference, place: Int, later_place: Int)
  | no_room_before(Reference, place: Int)
  | no_room_between(Reference, later: Reference, place: Int, later_place: Int)
  | no_room_after(Reference, place: Int)

pub Problem is Shown {
  fn text(self) -> Text {
    match self {
      :no_sequence => "it has no SEQRES records"
      :wrong_size(listed) => "its SEQRES records list {residues(listed)}, and declare another count"
      :nothing_seen => "none of its sequence has coordinates"
      :too_many_links(seen, declared) => "it has {residues(seen)}, and its sequence only {declared}"
      :repeated(residue) => "two residues are both {residue}"
      :may_be_ligand(
        residue, is_hetero,
      ) => "{residue} comes after a TER, and isn't shown to be bonded to the link before it; "
        + "a ligand belongs in HETATM records"
        + if is_hetero {
          ", but even there this one may be a link, so it needs a decision"
        } else {
          ""
        }
      :fits_empty_place(residue, place) =>
        "{residue} isn't among the links, but fits number {place}, which is empty"
      :wrong_names(links) => links.map(link => "{link}").join("; ")
      :tie(residue, place, other_place) =>
        "it aligns equally well in two ways, with {residue} as number {place} or {other_place}"
      :out_of_order(residue, next) =>
        "{residue} is bonded to {next}, which isn't the next link in the file"
      :torn_apart(residue, next, place, next_place) =>
        "{residue} is bonded to {next}, but they align with numbers {place} and {next_place}"
      :models_disagree(residue) => "its models disagree about {residue}"
      :no_free_number(residue) =>
        "{residue} has to move, and no number that fits its columns is free"
      :unknown_reference(residue, line) => "line {line} refers to {residue}, which can't be found"
      :ambiguous_reference(residue, line) =>
        "line {line} refers to {residue}, which could be either of two residues"
      :ambiguous_decision(residue) => "{residue} is placed, but could be either of two residues"
      :unseen_ligand(residue) => "{residue} is placed as a ligand, but has no atoms"
      :unseen_name(residue, place, declared) =>
        "{residue} has no atoms, and is placed at {place}, where the sequence has {declared}"
      :listed_otherwise(residue, listed, place) =>
        "{residue} is placed at {place}, where REMARK 465 has {listed}"
      :past_the_end(residue, place, 0) =>
        "{residue} is placed at {place}, but the chain has no SEQRES records"
      :past_the_end(residue, place, declared) =>
        "{residue} is placed at {place}, but the sequence has only {residues(declared)}"
      :same_place(residue, other, place) => "{residue} and {other} would both be number {place}"
      :placed_backward(residue, later, place, later_place) =>
        "{residue} and {later} are placed at {place} and {later_place}, against the file's order"
      :no_room_before(residue, place) =>
        "{residue} is placed at {place}, which leaves no room for the links before it"
      :no_room_between(residue, later, place, later_place) =>
        "{residue} and {later} are placed at {place} and {later_place}, "
          + "which leaves no room for the links between them"
      :no_room_after(residue, place) =>
        "{residue} is placed at {place}, which leaves no room for the links after it"
    }
  }
}

fn residues(count: Int) -> Text { count.with_noun("residue", "residues") }
