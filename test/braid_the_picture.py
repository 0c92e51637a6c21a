#!/usr/bin/env python3
"""Does what a braider would do with the sheet that the built program saves.

It loads each disk as it's drawn, makes the plan's moves, and compares the stitches with both
previews, the score and the printed slots. It follows README.md, and shares no code with the program.
"""
import math
import os
import re
import subprocess
import unicodedata
import xml.etree.ElementTree as ElementTree
from collections import Counter
from pathlib import Path

PIXELS_PER_STITCH = 22

# The threads don't take equal turns, and the two spirals differ, so every alignment is different.
IRREGULAR = """
slots 9
threads 7 1 2 4 5
cross 1>3 5>1
slide 3>5
cross 2>9 7>2
slide 4>7 9>4
cross 1>8 2>1
slide 8>2
around 6
color A 2 #aa0000
color B 2 #00aa00
color C 3 #0000aa
sketch
A B . C A
 B A A C C
C . B A B
"""

# The moves are listed out of order, and the first spiral takes each of them in turn.
THREE_SPIRALS = """
slots 36
threads 36 1 4 5 8 9 12 13 16 17 20 21 24 25 28 29 32 33
cross 1>11 25>35 13>23
slide 36>1 35>36 12>13 11>12 24>25 23>24
turn -8
color A 7 #aa0000
color B 7 #00aa00
color C 7 #0000aa
sketch
A B . C A
 B A A C C
C . B A B
 A C C B .
"""


class Plan:
    def __init__(self, text):
        settings, _, sketch = re.sub("//.*", "", text).partition("\nsketch\n")
        self.lines = [line.split() for line in settings.splitlines() if line.strip()]
        self.rows = ["".join(row.split()) for row in sketch.splitlines() if row.strip()]
        given = {words[0]: words[1:] for words in self.lines}
        self.slot_count = int(given["slots"][0])
        self.threads = [int(slot) for slot in given["threads"]]
        self.around = int(given.get("around", [len(self.threads) // 2])[0])
        self.spirals = len(given["cross"])
        self.steps_per_row = self.around // self.spirals
        colors = [words for words in self.lines if words[0] == "color"]
        self.stock = Counter({words[1]: int(words[2]) for words in colors})
        self.symbols = {words[3]: words[1] for words in colors}
        self.names = {words[1]: " ".join(words[4:]) or words[3] for words in colors}
        self.background = given.get("background", [None])[0]
        self.fixed = {int(slot): words[1]
                      for words in self.lines if words[0] == "fix" for slot in words[2:]}
        self.swap = given.get("swap")
        self.hand = self.find_hand()

    def work(self, start):
        """Makes the moves on the real disk, until it looks as it did and is held as it was.

        Returns the (from, to, color) of each move of each cross.
        """
        disk, turned, crosses = dict(start), 0, []
        while not crosses or disk != start or turned % self.slot_count:
            for keyword, *words in self.lines:
                if keyword == "turn":
                    turned += int(words[0])
                if keyword in ("cross", "slide"):
                    moved = []
                    for word in words:
                        source, target = ((int(slot) - 1 + turned) % self.slot_count + 1
                                          for slot in word.split(">"))
                        assert target not in disk
                        disk[target] = disk.pop(source)
                        moved.append((source, target, disk[target]))
                    if keyword == "cross":
                        crosses.append(moved)
        return crosses

    def is_evenly_spaced(self, cross):
        starts = sorted(source for source, _, _ in cross)
        return all(b - a == self.slot_count / self.spirals for a, b in zip(starts, starts[1:]))

    def walk(self, slot, way):
        """Returns every slot, going from `slot` clockwise if `way` is 1, and the other way if -1."""
        return [(slot - 1 + way * far) % self.slot_count + 1 for far in range(self.slot_count)]

    def find_hand(self):
        """Returns 1 for a right-handed cord, and -1 for a left-handed one."""
        crosses = self.work(dict.fromkeys(self.threads)) * 2
        if not all(map(self.is_evenly_spaced, crosses)):
            return 1
        first_source, first_target, _ = crosses[0][0]
        for goals in [source for source, _, _ in crosses[1]], [first_target]:
            right, left = (min(map(self.walk(first_source, way).index, goals)) for way in (1, -1))
            if right != left:
                return 1 if right < left else -1
        return 1

    def braid(self, start):
        """Returns the colors on the spirals at each step, for a whole number of repeats."""
        crosses = self.work(start)
        if not all(map(self.is_evenly_spaced, crosses)):
            return [[color for _, _, color in cross] for cross in crosses]
        steps, last = [], crosses[0][0][0]
        for cross in crosses * self.spirals:
            colors = {source: color for source, _, color in cross}
            outward = zip(self.walk(last, self.hand), self.walk(last, -self.hand))
            last = next(slot for pair in outward for slot in pair if slot in colors)
            steps.append([colors[slot] for slot in self.walk(last, self.hand) if slot in colors])
        return steps

    def differences(self, steps, stitches):
        """Returns how many of (step, spiral, color) are wrong, wherever they fit best."""
        return min(
            sum(steps[(k + step) % len(steps)][(j + spiral) % self.spirals] != color
                for step, spiral, color in stitches)
            for k in range(len(steps)) for j in range(self.spirals))

    def is_same_cord(self, disk, other):
        """Says whether one cord can be rolled and slid to match the other, however long they are."""
        steps, other_steps = self.braid(disk), self.braid(other)
        common_repeat = math.lcm(len(steps), len(other_steps))
        stitches = [(step, spiral, color) for step in range(common_repeat)
                    for spiral, color in enumerate(other_steps[step % len(other_steps)])]
        return self.differences(steps, stitches) == 0

    def placements(self, stitches):
        """Yields the starting slots of the threads that make these stitches, at each alignment."""
        steps = self.braid({slot: slot for slot in self.threads})
        for k in range(len(steps)):
            for j in range(self.spirals):
                yield [steps[(k + step) % len(steps)][(j + spiral) % self.spirals]
                       for step, spiral, _ in stitches]

    def strays(self, disk, covered):
        return {slot for slot, symbol in disk.items()
                if self.background not in (None, symbol) and slot not in covered}

    def score(self, disk):
        """Returns the mismatches and the strays, where the sketch fits best."""
        cells = self.sketched()
        return min((sum(disk[slot] != cell[2] for slot, cell in zip(covered, cells)),
                    len(self.strays(disk, covered)))
                   for covered in self.placements(cells))

    def sketched(self):
        cells = [(column + row % 2 / 2, row, symbol)
                 for row, symbols in enumerate(self.rows)
                 for column, symbol in enumerate(symbols) if symbol != "."]
        return [(round(self.hand * x + row / 2) + row * self.steps_per_row, -row, symbol)
                for x, row, symbol in cells]

    def locate(self, marks):
        """Turns (x, y, color) on the flat surface into (step, spiral, color)."""
        first_x, first_y, _ = marks[0]
        stitches = []
        for x, y, color in marks:
            step = (y - first_y) * self.steps_per_row
            spiral = (self.hand * (x - first_x) + (y - first_y) / 2 - step) / self.steps_per_row
            assert abs(step - round(step)) < 0.15 and abs(spiral - round(spiral)) < 0.15
            stitches.append((round(step), round(spiral), color))
        return stitches


def named(element, name):
    return element.findall(f".//*[@class='{name}']")


def marks(plan, picture):
    """Returns one corner of each stitch, in pixels, and its color."""
    for stitch in named(picture, "stitch"):
        x, y = map(float, stitch.get("points").split()[0].split(","))
        yield x, y, plan.symbols[stitch.get("fill")]


def flat_marks(plan, picture):
    return [(x / PIXELS_PER_STITCH, y / PIXELS_PER_STITCH, c) for x, y, c in marks(plan, picture)]


def round_marks(plan, picture):
    """Unwraps the stitches, apart from those that are squeezed against the cord's edges."""
    radius = float(picture.get("width")) / 2
    return [(math.asin(x / radius - 1) / math.tau * plan.around, y / PIXELS_PER_STITCH, color)
            for x, y, color in marks(plan, picture) if abs(x / radius - 1) < 0.9]


def slot_at(plan, x, y):
    angle = math.atan2(float(x), -float(y)) % math.tau
    return int(angle / math.tau * plan.slot_count) + 1


def load_disk(plan, card):
    disk = {}
    for thread in named(card, "thread"):
        slot = slot_at(plan, thread.get("cx"), thread.get("cy"))
        assert slot not in disk
        disk[slot] = plan.symbols[thread.get("fill")]
    return disk


def check_labels(plan, card, disk):
    """Each slot has its number, and each thread its symbol."""
    [picture] = named(card, "disk")
    labels = [(slot_at(plan, label.get("x"), label.get("y")), label.text)
              for label in picture.findall("{*}text")]
    numbers = [(slot, str(slot)) for slot in range(1, plan.slot_count + 1)]
    assert sorted(labels) == sorted(numbers + list(disk.items()))


def check_threads_to_cut(plan, card, disk):
    used = Counter(disk.values())
    visible = [re.sub("\u2068(.*)\u2069", r"\1", text) for text in card.itertext()]
    assert [text for text in visible if re.search(r": \d+ of \d+$", text)] == [
        f"{plan.names[symbol]}: {used[symbol]} of {count}"
        for symbol, count in plan.stock.items() if used[symbol]]


def corners(stitch):
    return [tuple(map(float, corner.split(","))) for corner in stitch.get("points").split()]


def middle(stitch):
    return [sum(values) / len(values) for values in zip(*corners(stitch))]


def translation(element):
    return [float(value) for value in re.findall(r"[-\d.]+", element.get("transform", "0 0"))]


def split_at_border(plan, stitches):
    """Returns a scored picture's stitches as two lists: the whole surface, and the bordered ones.

    The bordered ones are drawn last, over the surface. There's one for each of the sketch's colored
    cells, in the same order.
    """
    first_bordered = len(stitches) - len(plan.sketched())
    assert first_bordered >= 0
    return stitches[:first_bordered], stitches[first_bordered:]


def check_crosses(plan, unrolled):
    """A cross lies on each bordered stitch that differs from the sketch, and on no other."""
    crosses = [translation(cross) for cross in named(unrolled, "mismatch")]
    _, bordered = split_at_border(plan, named(unrolled, "stitch"))
    for stitch, (_, _, symbol) in zip(bordered, plan.sketched()):
        is_crossed = any(math.dist(middle(stitch), cross) < 0.5 for cross in crosses)
        assert is_crossed == (plan.symbols[stitch.get("fill")] != symbol)


def check_rings(plan, unrolled, disk, stray_count):
    """The picture shows an alignment with that many strays, and rings just their stitches."""
    rings = [(float(ring.get("cx")), float(ring.get("cy"))) for ring in named(unrolled, "stray")]
    ringed = [any(math.dist(middle(stitch), ring) < 0.5 for ring in rings)
              for stitch in named(unrolled, "stitch")]
    assert sum(ringed) == len(rings)
    stitches = plan.locate(flat_marks(plan, unrolled))
    for slots in plan.placements(stitches):
        _, covered = split_at_border(plan, slots)
        strays = plan.strays(disk, covered)
        if ([disk[slot] for slot in slots] == [color for _, _, color in stitches]
                and len(strays) == stray_count and ringed == [slot in strays for slot in slots]):
            return
    assert False, "the rings aren't those of any alignment with this score"


def check_padlocks(plan, card, disk):
    assert plan.fixed.items() <= disk.items()
    locked = [slot_at(plan, *translation(padlock)) for padlock in named(card, "fixed")]
    assert sorted(locked) == sorted(plan.fixed)


def check_legend(plan, sheet):
    """A mark is explained just if the plan can have it."""
    text = " ".join(sheet.getroot().itertext())
    assert ("× marks" in text) == bool(plan.rows)
    assert ("ring marks" in text) == bool(plan.rows and plan.background)
    assert ("padlock marks" in text) == bool(plan.fixed)
    assert ("A swapped setup" in text) == bool(plan.rows and plan.swap)


def text_width(text, font_size):
    """East Asian characters are square in any font, and the rest are about half as wide."""
    return font_size * sum(1 if unicodedata.east_asian_width(c) in "WF" else 0.5 for c in text)


def extremes(element, left=0, top=0, inherited={}):
    """Returns the outermost points of each card, picture, circle and line of text in an element."""
    for child in element:
        kind = child.tag.split("}")[1]
        given = inherited | child.attrib
        right, down = translation(child)
        x, y = (start + float(child.get(axis) or child.get("c" + axis) or 0)
                for start, axis in [(left + right, "x"), (top + down, "y")])
        if kind == "g":
            yield from extremes(child, x, y, given)
        elif kind in ("rect", "svg"):
            yield from [(x, y), (x + float(child.get("width")), y + float(child.get("height")))]
        elif kind == "circle":
            radius = float(child.get("r"))
            yield from [(x - radius, y - radius), (x + radius, y + radius)]
        elif kind == "text":
            size = float(given["font-size"])
            width = text_width(child.text, size)
            start = x - width / 2 if given.get("text-anchor") == "middle" else x
            yield from [(start, y - size), (start + width, y)]


def check_inside(frame, points):
    width, height = float(frame.get("width")), float(frame.get("height"))
    for x, y in points:
        assert 0 <= x <= width and 0 <= y <= height, f"{x}, {y} is outside {width} by {height}"


def is_swapped(card):
    return card.find(".//{*}text").text.endswith(" swapped")


def check_nothing_is_cut_off(plan, sheet):
    check_inside(sheet.getroot(), extremes(sheet.getroot()))
    for card in named(sheet, "setup"):
        check_inside(card.find("{*}rect"), extremes(card))
    scored = [named(card, "unrolled")[0] for card in named(sheet, "setup") if not is_swapped(card)]
    for picture in named(sheet, "sketch") + scored:
        _, bordered = split_at_border(plan, named(picture, "stitch"))
        for stitch in bordered:
            check_inside(picture, corners(stitch))


def shape(stitches):
    """Returns where each stitch lies, counted from the first."""
    first_step, first_spiral, _ = stitches[0]
    return [(step - first_step, spiral - first_spiral) for step, spiral, _ in stitches]


def differences_from_sketch(plan, seen):
    """The marks have to lie as the sketch's cells do. Returns how many have another color."""
    stitches, cells = plan.locate(seen), plan.sketched()
    assert shape(stitches) == shape(cells)
    return sum(stitch[2] != cell[2] for stitch, cell in zip(stitches, cells))


def reasons_to_leave_out(plan, disk, originals):
    """Yields each way to say which rule a swapped disk breaks."""
    for slot in plan.threads:
        if plan.fixed.get(slot, disk[slot]) != disk[slot]:
            yield f"change the fixed thread in slot {slot}"
    for symbol, count in plan.stock.items():
        if (needed := list(disk.values()).count(symbol)) > count:
            yield f"need {needed} thread{'s' * (needed != 1)} of {symbol}, but you have {count}"
    for name, original in originals.items():
        if plan.is_same_cord(original, disk):
            yield f"make the same cord as {name.lower()}"


def check_same_stretch(plan, card, above, trade):
    """Both previews have the stitches of the card above, in the other colors, and nothing else."""
    for name in "cord", "unrolled":
        [picture], [original] = named(card, name), named(above, name)
        stitches = [(x, y, trade.get(color, color)) for x, y, color in marks(plan, original)]
        if name == "unrolled":
            stitches, _ = split_at_border(plan, stitches)
        assert list(marks(plan, picture)) == stitches
        assert picture.attrib == original.attrib
    [unrolled] = named(card, "unrolled")
    assert list(unrolled) == named(unrolled, "stitch")


def check_swaps(plan, cards, paragraphs):
    """Each setup is followed by its swap if that keeps the rules, and otherwise by the reason.

    Returns the outcomes that were seen: "shown", or the first word of a reason.
    """
    first, second = plan.swap
    trade = {first: second, second: first}
    originals = {paragraph.splitlines()[0].split(":")[0]: printed_disk(paragraph)
                 for paragraph in paragraphs[::2]}
    cards, outcomes = iter(cards), set()
    for (name, original), paragraph in zip(originals.items(), paragraphs[1::2], strict=True):
        above = next(cards)
        disk = {slot: trade.get(symbol, symbol) for slot, symbol in original.items()}
        if reason := next(reasons_to_leave_out(plan, disk, originals), None):
            assert paragraph.strip() == f"No swap of {first} and {second}: it would {reason}"
            assert paragraph.strip() in above.itertext()
            outcomes.add(reason.split()[0])
        else:
            assert paragraph.startswith(f"{name} with {first} and {second} swapped\n")
            assert printed_disk(paragraph) == disk
            check_same_stretch(plan, next(cards), above, trade)
            outcomes.add("shown")
    return outcomes


def printed_disk(paragraph):
    return {int(slot): line.split()[0]
            for line in paragraph.splitlines()[1:] for slot in line.split(":")[1].split()}


def mirrored(text):
    """Returns the plan with its threads and moves as they look in a mirror."""
    beyond_last = Plan(text).slot_count + 1
    lines = []
    for line in text.splitlines():
        if line.startswith(("threads", "cross", "slide", "fix")):
            line = re.sub(r"\d+", lambda slot: str(beyond_last - int(slot[0])), line)
        if line.startswith("turn"):
            line = f"turn {-int(line.split()[1])}"
        lines.append(line)
    return "\n".join(lines)


def check_setup_count(plan, paragraphs):
    """A search shows several setups, and a plan with no sketch just its own."""
    setup_count = len(paragraphs) // 2 if plan.swap else len(paragraphs)
    assert setup_count > 1 if plan.rows else setup_count == 1


def check_sketch(plan, sheet, svg):
    """The sheet shows the sketch as it's written, and with no sketch, says nothing of scores."""
    if plan.rows:
        [sketch] = named(sheet, "sketch")
        assert differences_from_sketch(plan, flat_marks(plan, sketch)) == 0
    else:
        assert not re.search("sketch|mismatch|stray", svg)


def check_disk(plan, card, disk):
    """The disk has the plan's threads, keeps to its counts and fixes, and is labeled to match."""
    assert sorted(disk) == sorted(plan.threads)
    assert not Counter(disk.values()) - plan.stock
    check_labels(plan, card, disk)
    check_padlocks(plan, card, disk)
    check_threads_to_cut(plan, card, disk)


def check_previews(plan, card, disk):
    """Braiding the disk gives the stitches of both previews."""
    steps = plan.braid(disk)
    [cord], [unrolled] = named(card, "cord"), named(card, "unrolled")
    for seen in round_marks(plan, cord), flat_marks(plan, unrolled):
        assert len(seen) >= 10
        assert plan.differences(steps, plan.locate(seen)) == 0


def check_score(plan, card, disk, title):
    """The title has the disk's score, and the unrolled cord's marks agree with it."""
    mismatch_count, stray_count = plan.score(disk)
    numbers = [int(number) for number in re.findall(r"\d+", title)[1:]]
    assert numbers == ([mismatch_count, stray_count] if plan.background else [mismatch_count])
    assert len(named(card, "mismatch")) == mismatch_count
    [unrolled] = named(card, "unrolled")
    _, bordered = split_at_border(plan, flat_marks(plan, unrolled))
    assert differences_from_sketch(plan, bordered) == mismatch_count
    check_crosses(plan, unrolled)
    check_rings(plan, unrolled, disk, stray_count)


def check_card(plan, card, paragraph):
    title, disk = paragraph.splitlines()[0], load_disk(plan, card)
    assert title in card.itertext()
    assert disk == printed_disk(paragraph)
    check_disk(plan, card, disk)
    check_previews(plan, card, disk)
    if plan.rows and not is_swapped(card):
        check_score(plan, card, disk, title)


def check_sheet(plan, sheet, svg, paragraphs):
    check_nothing_is_cut_off(plan, sheet)
    check_legend(plan, sheet)
    check_sketch(plan, sheet, svg)
    shown = [paragraph for paragraph in paragraphs
             if not (plan.swap and paragraph.startswith("No swap"))]
    for card, paragraph in zip(named(sheet, "setup"), shown, strict=True):
        check_card(plan, card, paragraph)


def check_telling_cords_apart():
    """Tests this script's own is_same_cord, on cords whose repeats differ in length."""
    plan = Plan(IRREGULAR)
    plain = dict.fromkeys(plan.threads, "A")
    dotted = plain | {5: "B"}
    assert len(plan.braid(plain)) < len(plan.braid(dotted))
    assert plan.is_same_cord(dotted, dotted)
    assert not plan.is_same_cord(plain, dotted) and not plan.is_same_cord(dotted, plain)


def run_program(name, text):
    """Returns the paragraphs that are printed after the summary, and the sheet's text."""
    Path(f"{name}.plan").write_text(text)
    command = [os.environ["PROGRAM"], f"{name}.plan", "out.svg", "-n", "12"]
    printed = subprocess.check_output(command, text=True)
    return printed.split("\n\n")[1:], Path("out.svg").read_text()


def plans_to_try():
    examples = sorted((Path(__file__).parent.parent / "examples").glob("*.plan"))
    plans = {path.stem: path.read_text() for path in examples}
    plans["irregular"] = IRREGULAR
    plans["three-spirals"] = THREE_SPIRALS
    plans["flowers-turned-back"] = plans["flowers"].replace("turn 4", "turn -12")
    plans["long-spiral"] = plans["spiral"] + "N W N W\n W N W N\nW N W N\n N W N W\n" * 5
    plans["japanese"] = plans["flowers"].replace("leaf green", "オリムパス刺繍糸エメラルドグリーン")
    plans["irregular-background"] = "background C" + IRREGULAR.split("sketch")[0] + "sketch\nA . B\n"
    plans["irregular-fixed"] = "fix B 7\n" + plans["irregular-background"]
    plans["irregular-own"] = "fix A 7 2\nfix C 1 4 5" + IRREGULAR.split("sketch")[0]
    plans["three-spirals-background"] = "background B\nfix A 36 5" + THREE_SPIRALS
    plans["plain"] = plans["dot"].split("\nsketch")[0]
    plans["spiral-swap"] = "swap W N\n" + plans["spiral"]
    plans["dot-swap"] = "swap R W\n" + plans["dot"]
    plans["daisy-swap"] = "swap G P\n" + plans["daisy"].replace("color P 6", "color P 9")
    plans["irregular-swap"] = "swap A B" + IRREGULAR
    plans["irregular-fixed-swap"] = "swap C B\n" + plans["irregular-fixed"]
    plans["three-spirals-swap"] = "swap B C\nfix A 36 5" + THREE_SPIRALS
    plans["own-swap"] = "swap W T\ncolor T 14 #008080 teal\n" + plans["own"]
    plans["own-fixed-swap"] = "swap R W\n" + plans["own"]
    return plans | {f"{name}-mirrored": mirrored(text) for name, text in plans.items()}


def main():
    check_telling_cords_apart()
    outcomes = set()
    for name, text in plans_to_try().items():
        print(name)
        plan = Plan(text)
        paragraphs, svg = run_program(name, text)
        sheet = ElementTree.ElementTree(ElementTree.fromstring(svg))
        check_setup_count(plan, paragraphs)
        check_sheet(plan, sheet, svg, paragraphs)
        if plan.swap:
            outcomes |= check_swaps(plan, named(sheet, "setup"), paragraphs)
    assert outcomes == {"shown", "change", "need", "make"}, "some outcome of a swap wasn't tried"


if __name__ == "__main__":
    main()
