#!/usr/bin/env python3
"""Puts every character in a county and a district. It's refused, or it arrives exactly as it is."""
import os
import re
import subprocess

CHECKER = 'printf %s "$COUNTY" > county; sed "s/precinct a \\(.*\\)/fragment \\1 a/"'


def refused_character(name):
    """Returns None if the name is accepted."""
    for file in ["adjacency", "plan"]:
        with open(file, "wb") as out:
            out.write(f"a {name}\n".encode())

    command = [os.environ["PROGRAM"], "--adjacency", "adjacency", "--plan", "plan"]
    variables = {**os.environ, "COUNTY": "inherited", "LC_ALL": "C"}
    ran = subprocess.run([*command, "sh", "-c", CHECKER], capture_output=True, env=variables)
    if ran.returncode == 2:
        return chr(int(re.search(rb"character U\+(\w+)", ran.stderr)[1], 16))

    where = f"U+{ord(name[0]):04X} to U+{ord(name[-1]):04X}"
    with open("county", "rb") as county:
        assert county.read() == name.encode(), f"COUNTY is wrong for {where}"
    assert ran.stdout == f"district {name}: contiguous\n".encode(), f"misprinted {where}"
    return None


for start in range(0, 0x110000, 0x1000):
    if start == 0xE0000:
        continue  # All 4,096 are invisible, as src/characters.tests shows, and each would take a run.

    codes = [code for code in range(start, start + 0x1000) if not 0xD800 <= code <= 0xDFFF]
    name = "".join(chr(code) for code in codes if chr(code) not in " \t\n\r\f")
    while (character := refused_character(name)) is not None:
        assert character in name
        name = name.replace(character, "")
