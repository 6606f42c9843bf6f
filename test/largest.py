#!/usr/bin/env python3
"""Runs the built program on the largest chains that the format's columns allow."""
import os
import random
import string
import subprocess

NAMES = "ALA ARG ASN ASP CYS GLN GLU GLY HIS ILE LEU LYS MET PHE PRO SER THR TRP TYR VAL".split()
LONGEST = 9999


def chain_text(chain, sequence, places, number_of, selected):
    lines = [
        f"REMARK   3    SELECTION: CHAIN {chain} AND RESID {number_of(0):4}:{number_of(place):4}\n"
        for place in selected
    ]
    lines += [
        f"SEQRES {at // 13 + 1:3} {chain} {len(sequence):4}  {' '.join(sequence[at:at + 13])}\n"
        for at in range(0, len(sequence), 13)
    ]
    for place in places:
        residue = f"{sequence[place]} {chain}{number_of(place):4}"
        lines.append(f"ATOM      1  CA  {residue}    {place * 3.8:8.1f}   0.000   0.000\n")
    return "".join(lines)


def run(before, after, decisions=()):
    """Expects the program to turn one text into the other. Returns its table and its messages."""
    with open("in.pdb", "w") as file:
        file.write("".join(before))

    command = [os.environ["PROGRAM"], "in.pdb", "--out", "out.pdb"]
    if decisions:
        with open("place.txt", "w") as file:
            file.write("".join(decisions))
        command += ["--place", "place.txt"]

    ran = subprocess.run(command, check=True, capture_output=True, text=True)
    with open("out.pdb") as file:
        assert file.read() == "".join(after)
    return ran.stdout, ran.stderr


def check(chains, places, placed=(), selected=(), old=lambda place: 9000 - place):
    rng = random.Random(1)
    before, after, decisions = [], [], []
    for chain in chains:
        sequence = rng.choices(NAMES, k=LONGEST)
        before.append(chain_text(chain, sequence, places, old, selected))
        after.append(chain_text(chain, sequence, places, lambda place: place + 1, selected))
        decisions += [f"{chain} {sequence[place]} {old(place)} {place + 1}\n" for place in placed]

    table, messages = run(before, after, decisions)
    assert len(table.splitlines()) == 1 + len(chains) * len({*places, *placed})
    assert table.count("placed") == len(decisions)
    return messages


# Every chain identifier, with every residue seen.
check(string.ascii_letters + string.digits, range(LONGEST))

# Alignment has the most to choose from when half of the residues are seen.
HALF = [place for place in range(LONGEST) if place % 100 < 50]
check("AB", HALF)

# A decision for every residue, seen or not.
check(string.ascii_letters + string.digits, range(LONGEST), placed=range(LONGEST))
check("AB", HALF, placed=range(LONGEST))

# A plain selection that ends at every residue. As the old numbers fall, all but each chain's first
# picked nothing, and now pick something.
messages = check(string.ascii_letters + string.digits, range(LONGEST), selected=range(LONGEST))
lines = messages.removeprefix("renumber: warning: ranges now pick other residues, on lines ")
assert len([int(line) for line in lines.split(", ")]) == 62 * (LONGEST - 1)

# If they rise, each range has to be compared to its end.
assert "" == check("ABCDEFGH", range(LONGEST), selected=range(LONGEST), old=lambda place: place - 900)


def atom(name, residue, x, y=0):
    return f"HETATM    1  {name:3} {residue}    {x:8.1f}{y:8.1f}   0.000\n"


def peptide_text(chain, sequence, offset):
    """Every link is nonstandard, all but ten follow a TER, and each has an acetate beside it."""
    text = [chain_text(chain, sequence, (), None, ())]
    for place, name in enumerate(sequence):
        residue, x = f"{name} {chain}{place + 1 + offset:4}", place * 3.8
        backbone = atom("N", residue, x) + atom("CA", residue, x + 1.2) + atom("C", residue, x + 2.5)
        text.append("TER\n" if place == 10 else backbone)
    text += [atom("C", f"ACT {chain}{5000 + at}", at * 3.8, y=3) for at in range(len(sequence))]
    return "".join(text)


# Each residue has to be told from a ligand, by the empty places and by its bonds.
sequence = random.Random(1).choices(["DAL", "DLY", "DVA", "DSN"], k=4999)
_, messages = run(
    [peptide_text(chain, sequence, -900) for chain in string.digits],
    [peptide_text(chain, sequence, 0) for chain in string.digits],
)
assert messages == ""
