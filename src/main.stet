// renumber FILE [--out FILE]
import cli
import io
import ./renumber
import ./structure

// Renumbers the residues of a PDB file to follow its SEQRES sequence, and prints the old and new
// numbers.
data Options {
  file: cli.File,
  out: cli.File?,  // save the renumbered file here; without this, nothing is saved
}

Options is cli.Cli { file as "FILE", out as "-o --out FILE" }

table Exit        | code: u8 {
  done            | 0
  chain_unchanged | 1
  bad_input       | 2
  output_lost     | 3
}

type Failure { exit: Exit, message: Text }

// Nothing changes a file but the call that saves all or nothing, and only `run` leads to that.
claim never uses files except [files.read, io.save]
claim never uses io.save except [run]

fn run(file: Path, out: Path?) -> Exit {
  // What's saved is what `renumber` made of the input, and it isn't saved over the input.
  claim before io.save(path, saved, _) {
    out is some(named)
      and path == named
      and io.is_same_file(file, path) returned false
      and any io.read(from, _) returned input {
        from == file
          and any renumber.renumber(given) returned made { given == input and saved == made.output }
      }
  }

  claim if succeeds and out is not none { io.save returned _ }
  claim if succeeds {
    any renumber.renumber(_) returned made {
      result == if made.unchanged.is_empty() { :done } else { :chain_unchanged }
    }
  }

  input = io.read(file) catch e { fail Failure { exit: :bad_input, message: "{e}" } }
  if out is some(path) { refuse_overwrite(file, path) }
  renumbered = renumber.renumber(input) catch structure.Unreadable(reason) {
    fail Failure { exit: :bad_input, message: "{reason}" }
  }

  for report in renumbered.unchanged { say("{report}") }
  for message in renumbered.warnings { say("warning: {message}") }
  deliver(renumbered, out) catch e { fail Failure { exit: :output_lost, message: "{e}" } }
  if renumbered.unchanged.is_empty() { :done } else { :chain_unchanged }
}

// The input is the only lasting record of the author's numbers.
fn refuse_overwrite(file: Path, out: Path) {
  is_same = io.is_same_file(file, out) catch e {
    fail Failure { exit: :output_lost, message: "{e}" }
  }

  if is_same {
    fail Failure { exit: :bad_input, message: "--out names the input file" }
  }
}

// The file is saved first, so that a reader who closes the table early doesn't lose it.
fn deliver(renumbered: renumber.Renumbered, out: Path?) {
  if out is some(path) { io.save(path, renumbered.output) }
  io.with_stdout(add => add(renumbered.table_text))
}

fn say(message: Str) { io.print_error("renumber: {message}") }

fn main() -> u8 {
  options = cli.read<Options>("renumber") catch e { return cli.report(e) }
  exit = run(options.file.path(), options.out?.path()) catch failure {
    say(failure.message)
    failure.exit
  }

  exit.code
}
