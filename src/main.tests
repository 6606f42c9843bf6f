// These tests run the real main on a simulated machine.
import server/scenarios { CommandResult, check_all_or_nothing, read_file, run_command, write_file }
import ./samples { chain_of, seqres }

const header = seqres("A", "MET ALA GLY SER") + seqres("B", "GLY GLY")
const two_chains = header + chain_of("ALA 52, GLY 52A") + chain_of("GLY 8, GLY 9", "B")

fn with_input(input: Str, scene: fn()) {
  scenarios.run(main, autostart: false, files: [("in", input)], scene)
}

const chain_a_table = """
  chain  residue  old  new  note
  A      ALA       52    2
  A      GLY      52A    3

  """

test "saves the new file and prints the table" with scenarios {
  with_input(two_chains, () => {
    stdout = chain_a_table + "B      GLY        8    1\nB      GLY        9    2\n"
    expect run_command("in") == CommandResult { stdout }
    expect run_command("in -o out") == CommandResult { stdout }
    expect read_file("out") == header + chain_of("ALA 2, GLY 3") + chain_of("GLY 1, GLY 2", "B")
    expect read_file("in") == two_chains
  })
}

test "a chain that aligns in two ways is reported and left unchanged" with scenarios {
  with_input(header + chain_of("ALA 52, GLY 52A") + chain_of("GLY 8", "B"), () => {
    stderr = "renumber: chain B is left unchanged: it aligns equally well in two ways, "
      + "with GLY B 8 as number 1 or 2\n"
    expect run_command("in -o out") == CommandResult { exit_code: 1, stdout: chain_a_table, stderr }
    expect read_file("out") == header + chain_of("ALA 2, GLY 3") + chain_of("GLY 8", "B")
  })
}

test "a gap between bonded residues gets a warning" with scenarios {
  with_input(seqres("A", "MET ALA GLY") + chain_of("MET 1, GLY 2"), () => {
    ran = run_command("in")
    expect ran.exit_code == 0
    expect ran.stderr
      == "renumber: warning: the backbone's breaks and the sequence's gaps differ "
        + "in 1 place, first before GLY A 2\n"
  })
}

fn refusal(exit_code: Int, message: Str) -> CommandResult {
  CommandResult { exit_code, stderr: "renumber: {message}\n" }
}

test "nothing is saved when the input or the command line is wrong" with scenarios {
  with_input(two_chains, () => {
    write_file("empty", "")
    expect run_command("empty -o out") == refusal(2, "there are no ATOM or HETATM records")
    write_file("cut", two_chains[..two_chains.size - 30])
    expect run_command("cut -o out")
      == refusal(2, "line 14: expected three coordinates in columns 31-54")
    expect run_command("x -o out") == refusal(2, `"x": no such file or folder`)
    expect run_command("in -o ./in") == refusal(2, "--out names the input file")
    expect run_command("in -o x/out") == refusal(3, `"x/out": no such file or folder`)
    expect run_command("-o out").exit_code == 2
    expect read_file("out") is none and read_file("in") == two_chains
  })
}

test "whatever fails, the output is the old file or the whole new one" with scenarios {
  with_input(two_chains, () => {
    write_file("out", "an earlier result")
    check_all_or_nothing("in -o out")
  })
}

test "remarks are updated where they have columns, and get a warning elsewhere" with scenarios {
  in_prose = """
    REMARK   3    SELECTION: CHAIN A AND RESID 52:53
    REMARK 999 NEAR ALA A 52
    REMARK 999 NEAR GLY B 1 AND FOR A  100 DAYS
    REMARK 500    TRP A  77

    """
  seen = chain_of("GLY 1, GLY 2", "B")
  before = "REMARK   3    RESIDUE RANGE :   A    52        A    53\nREMARK 470     GLY A  53    O\n"
  after = "REMARK   3    RESIDUE RANGE :   A     2        A     3\nREMARK 470     GLY A   3    O\n"
  with_input(in_prose + before + header + chain_of("ALA 52, GLY 53") + seen, () => {
    expect run_command("in -o out").stderr
      == "renumber: warning: remarks may still have old numbers, on lines 1, 2, 4\n"
    expect read_file("out") == in_prose + after + header + chain_of("ALA 2, GLY 3") + seen
    expect run_command("out").stderr == ""
  })
}

const example: [u8] = embed "../examples/small.pdb"

test "the README's example" with scenarios {
  with_input("", () => {
    write_file("in", example)
    ran = run_command("in -o out")
    expect ran.exit_code == 1 and ran.stderr.contains("PRO B 11 as number 2 or 4")
    expect ran.stdout == """
      chain  residue  old  new  note
      A      MET       -1    1  not seen
      A      CYS       51    2
      A      ALA       52    3
      A      SER      52A    4
      A      GLY       53    5  not seen
      A      GLY       54    6
      A      CYS       55    7
      A      HOH        1    8  not in the sequence

      """
  })
}
