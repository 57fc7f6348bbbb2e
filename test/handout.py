"""Reads an export's folder, for the scripts beside this file."""
import re
from collections import namedtuple

# `values` is what follows "Version 01: " in the key, and `lines` is the rest of that entry.
Version = namedtuple("Version", "question values lines")


def read_export(folder):
    """Returns the key's heading, and each page's question with its entry in the key. This checks
    that they pair off, under one title and the same numbers."""
    heading, *entries = (folder / "key.txt").read_text().split("\n\n")
    pages = sorted((folder / "questions").iterdir())
    assert len(pages) == len(entries), folder

    set_title = re.match(rf"Key to ({folder.name} \(set [2-9A-HJ-NP-Z]{{6}}\))\n", heading)[1]
    versions = []
    for page, entry in zip(pages, entries):
        title, question = page.read_text().split("\n\n")
        first, *lines = entry.splitlines()
        label, values = first.split(": ")
        assert title == f"{set_title}, version {page.stem}" and label == f"Version {page.stem}", (title, entry)
        versions.append(Version(question, values, lines))
    return heading, versions
