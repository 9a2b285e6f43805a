"""What the scripts in this folder share. It has no #! line, so it isn't run as one of them."""
import os
import subprocess

PROGRAM = os.environ["PROGRAM"]


def run(*arguments, **options):
    """Returns what the program prints, or raises if it fails. The options are subprocess's."""
    return subprocess.check_output([PROGRAM, *arguments], encoding="utf-8", **options)


def offsets(text, phrase):
    """A plain search, whose matches may overlap."""
    at = text.find(phrase)
    while at >= 0:
        yield at
        at = text.find(phrase, at + 1)
