#!/usr/bin/env python3
"""Asks a browser where it puts each character of the threads to cut."""
import json
import os
import re
import shutil
import subprocess
import sys
import unicodedata
from pathlib import Path
from urllib.parse import unquote

DAISY = (Path(__file__).parent.parent / "examples" / "daisy.plan").read_text()

# Replaces the page with the middle of each character, for every line that ends with "6 of 6".
MEASURE = """<script>
const lines = [...document.querySelectorAll("text")].filter(line => line.textContent.endsWith("6 of 6"));
document.body.textContent = encodeURIComponent(JSON.stringify(lines.map(line => {
  let at = 0;
  return [...line.textContent].map(character => {
    const box = line.getExtentOfChar(at);
    at += character.length;
    return [character, box.x + box.width / 2];
  });
})));
</script>"""


def sheet_with_pink_named(name):
    Path("cord.plan").write_text(DAISY.replace("pink", name), encoding="utf-8")
    printed = subprocess.check_output([os.environ["PROGRAM"], "cord.plan", "cord.svg", "-n", "1"])
    assert f"\n  P {name} (6 of 6): 4 5 12 13 16 32\n".encode() in printed
    return Path("cord.svg").read_text(encoding="utf-8")


def measure(browser, sheets):
    """Returns the characters of each sheet's line for pink, and how far right each one is."""
    page = Path("page.html").absolute()
    page.write_text(f'<meta charset="utf-8"><body>{"".join(sheets)}{MEASURE}', encoding="utf-8")
    shown = subprocess.run(
        [browser, "--headless", "--no-sandbox", "--disable-gpu", "--disable-background-networking",
         f"--user-data-dir={page.parent}/profile", "--dump-dom", page.as_uri()],
        capture_output=True, text=True, check=True, timeout=120).stdout
    lines = json.loads(unquote(re.search("<body>(.*)</body>", shown)[1]))
    return [[(c, x) for c, x in line if unicodedata.category(c) != "Cf"] for line in lines]


def left_to_right(line):
    return "".join(c for c, _ in sorted(line, key=lambda placed: placed[1]))


def characters_of_each_kind():
    """Returns a visible character of each bidirectional class, and of each right-to-left script."""
    kinds = {}
    for c in map(chr, range(sys.maxunicode + 1)):
        if unicodedata.category(c)[0] in "LNPS":
            direction = unicodedata.bidirectional(c)
            script = unicodedata.name(c).split()[0] if direction in ("R", "AL", "AN") else None
            kinds.setdefault((direction, script), c)
    return kinds.values()


browser = shutil.which("chromium") or shutil.which("chromium-browser")
if not browser:
    Path(os.environ["SKIP_FILE"]).write_text("Chromium isn't installed")
    sys.exit()

names = ["ורוד", "وردي فاتح", "桃色", "pink"] + [
    form.format(c) for c in characters_of_each_kind() for form in ["{}", "{} 12", "dark {}!"]]
lines = measure(browser, map(sheet_with_pink_named, names))
assert ["".join(c for c, _ in line) for line in lines] == [f"{name}: 6 of 6" for name in names]
scrambled = [shown for shown in map(left_to_right, lines) if not shown.endswith(": 6 of 6")]
assert not scrambled, f"{len(scrambled)} of {len(names)} are scrambled, such as {scrambled[0]!a}"
