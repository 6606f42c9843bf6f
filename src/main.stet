// renumber FILE [--place FILE] [--out FILE]
import cli
import io
import ./decisions
import ./reader
import ./renumber

// Renumbers the residues of a PDB file to follow its SEQRES sequence, and prints the old and new
// numbers.
data Options {
  file: cli.File,
  place: cli.File?,  // follow the decisions in this file, such as "A GLY 52A 45"
  out: cli.File?,    // save the renumbered file here; without this, nothing is saved
}

Options is cli.Cli {
  file as "FILE", place as "--place FILE", out as "-o --out FILE"
}

table Exit        | code: u8 {
  done            | 0
  chain_unchanged | 1
  bad_input       | 2
  output_lost     | 3
}

type Failure { exit: Exit, message: Text }

// Nothing changes a file but the call that saves all or nothing, and only `run` leads to that.
claim never uses files except [files.read, io.save]
claim never uses io.save except [run]

fn run(file: Path, place: Path?, out: Path?) -> Exit {
  // What's saved is what `renumber` made of the input and the decisions, and isn't saved over
  // either.
  claim before io.save(path, saved, _) {
    out is some(named)
      and path == named
      and io.is_same_file(file, path) returned false
      and (if place is some(decided) { io.is_same_file(decided, path) returned false })
      and any renumber.renumber(input, placing) returned made {
        saved == made.output
          and (any io.read(from, _) returned bytes { from == file and bytes == input })
          and if place is some(decided) {
            any io.read(from, _) returned bytes { from == decided and bytes == placing }
          } else {
            placing.is_empty()
          }
      }
  }

  claim if succeeds and out is not none { io.save returned _ }
  claim if succeeds {
    any renumber.renumber(_, _) returned made {
      result == if made.unchanged.is_empty() { :done } else { :chain_unchanged }
    }
  }

  input = read_input(file)
  placing = if place is some(path) { read_input(path) } else { List<u8>() }
  if out is some(path) {
    refuse_overwrite(file, path, "the input file")
    if place is some(decided) { refuse_overwrite(decided, path, "the file of decisions") }
  }

  renumbered = renumber.renumber(input, placing) catch e {
    message = match e {
      reader.Unreadable(reason) => "{reason}"
      decisions.BadLine(reason) => "--place, {reason}"
    }

    fail Failure { exit: :bad_input, message }
  }

  for report in renumbered.unchanged { say("{report}") }
  for message in renumbered.warnings { say("warning: {message}") }
  deliver(renumbered, out) catch e { fail Failure { exit: :output_lost, message: "{e}" } }
  if renumbered.unchanged.is_empty() { :done } else { :chain_unchanged }
}

fn read_input(file: Path) -> List<u8> {
  io.read(file) catch e { fail Failure { exit: :bad_input, message: "{e}" } }
}

// The inputs are the only lasting record of the author's numbers and the curator's decisions.
fn refuse_overwrite(file: Path, out: Path, called: Str) {
  is_same = io.is_same_file(file, out) catch e {
    fail Failure { exit: :output_lost, message: "{e}" }
  }

  if is_same {
    fail Failure { exit: :bad_input, message: "--out names {called}" }
  }
}

// The file is saved first, so that a reader who closes the table early doesn't lose it.
fn deliver(renumbered: renumber.Renumbered, out: Path?) {
  if out is some(path) { io.save(path, renumbered.output) }
  io.with_stdout(add => add(renumbered.table_text))
}

fn say(message: Str) { io.print_error("renumber: {message}") }

// A repeated option takes its last value, so a second --place would silently drop the first.
fn read_options() -> Options {
  options = cli.read<Options>("renumber")
  if options.place is none { options } else { cli.read<Options>("renumber", reject_repeats: true) }
}

fn main() -> u8 {
  options = read_options() catch e { return cli.report(e) }
  exit = run(options.file.path(), options.place?.path(), options.out?.path()) catch failure {
    say(failure.message)
    failure.exit
  }

  exit.code
}
