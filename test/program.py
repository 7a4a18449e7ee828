"""Runs the built program, $PROGRAM, and compares what it prints with the lines from expected.py."""
import os
import subprocess
from itertools import zip_longest


def run(text, args, exit_code=0):
    """Gives the program this text as its standard input, and returns what it prints."""
    answer = subprocess.run([os.environ["PROGRAM"], *map(str, args)], input=text, encoding="utf-8",
                            capture_output=True)
    assert answer.returncode == exit_code, \
        f"expected exit code {exit_code}, not {answer.returncode}, from {args} on\n{text}\n{answer.stderr}"
    return answer.stdout


def compare(text, args, lines, exit_code=0):
    """Like `run`, but also checks every word of every line. Spacing and empty lines don't count."""
    printed = run(text, args, exit_code)
    got_lines = [line.split() for line in printed.splitlines() if line]
    for got, wanted in zip_longest(got_lines, (line.split() for line in lines)):
        assert got == wanted, f"expected {wanted}, not {got}, from {args} on\n{text}\n{printed}"
    return printed
