#!/usr/bin/env python3
"""Draws a map for each Latin, Greek and Cyrillic letter, with names and a title made of it, and has Chromium
measure them. All text has to be on the page, a segment's name in its box and clear of the arrow, and a
variety's name clear of the boxes. Unlike the other tests, this doesn't rely on the program's own estimate."""
import html
import json
import os
import re
import shutil
import subprocess
import sys
import unicodedata

from program import run

MEASURE = """<pre id="found"></pre><script>
const area = element => element.getBoundingClientRect();
const holds = (outer, inner) => outer.left <= inner.left && inner.right <= outer.right;
const meet = (a, b) => a.left < b.right && b.left < a.right && a.top < b.bottom && b.top < a.bottom;
const found = [...document.querySelectorAll("svg")].map(svg => {
  const faults = new Set(), boxes = [...svg.querySelectorAll(".segment rect")].map(area);
  for (const text of svg.querySelectorAll("text")) {
    const group = text.parentElement;
    if (!holds(area(svg), area(text))) faults.add("is off the page");
    if (group.matches(".segment")) {
      if (!holds(area(group.querySelector("rect")), area(text))) faults.add("overruns its box");
      if (meet(area(group.querySelector(".forward")), area(text))) faults.add("covers its arrow");
    } else if (boxes.some(box => meet(box, area(text)))) {
      faults.add("covers another box");
    }
  }
  return [...faults];
});
document.getElementById("found").textContent = JSON.stringify(found);
</script>"""


def output_of(*command):
    return subprocess.run(command, input=b"", capture_output=True, check=True, timeout=300).stdout.decode()


def skip(reason):
    with open(os.environ["SKIP_FILE"], "w") as file:
        file.write(reason)
    sys.exit(0)


def is_wanted(character):
    return character.isalpha() and re.search("LATIN|GREEK|CYRILLIC", unicodedata.name(character, ""))


def map_of(letter):
    """The names are long, so that a small error adds up. One box is flipped and has a shortened name, and
    one strand has its tips between boxes."""
    name = letter * 30
    panel = f"{name}: first {name} {name * 2}- last\n{name}2: {name}\n"
    return run(panel, "--short", "40", f"--title={name * 10}")


if not shutil.which("chromium") or not shutil.which("fc-match"):
    skip("it needs Chromium and fontconfig")
if output_of("fc-match", "--format=%{family}", "Helvetica") not in ["Arial", "Liberation Sans"]:
    skip("it needs Arial or Liberation Sans")

letters = [chr(code) for code in range(sys.maxunicode + 1) if is_wanted(chr(code))]
letters += sorted({unicodedata.normalize("NFD", letter) for letter in letters} - set(letters))
letters += [letter + "\u0301" for letter in "mWжшЖЩ"]  # No one code point has these.
letters += ["…", "Ш…", "№", "O—O"]

with open("maps.html", "w", encoding="utf-8") as page:
    page.write('<meta charset="utf-8">' + "".join(f"<div>{map_of(letter)}</div>" for letter in letters) + MEASURE)

shown = output_of("chromium", "--headless", "--no-sandbox", "--user-data-dir=profile", "--dump-dom", "maps.html")
found = json.loads(html.unescape(re.search('<pre id="found">(.*?)</pre>', shown)[1]))
faulty = [f"{letter} {', '.join(faults)}" for letter, faults in zip(letters, found, strict=True) if faults]
assert not faulty, f"{len(faulty)} of {len(letters)} letters don't fit: {'; '.join(faulty[:20])}"
