#!/usr/bin/env python3
"""Checks that a chart's title shows in full and covers nothing, as DejaVu Sans Bold would draw it."""
import json
import random
import string
import xml.etree.ElementTree
from pathlib import Path

from checker import audit
from model import Ending
from reports import SVG, title_lines

# The font's own measures, in 2048ths of its size. Kerning that narrows a pair is left out.
ASCENT, DESCENT = 1901, 483
ADVANCES = {
    "ijl": 702, " ": 713, "IJ": 762, ",.": 778, ":": 819, "-": 850, "f": 891, "t": 979, "r": 1010, "_": 1024,
    "z": 1192, "c": 1214, "s": 1219, "L": 1305, "x": 1321, "vy": 1335, "k": 1362, "a": 1382, "e": 1389,
    "T": 1397, "EF": 1399, "o": 1407, "0123456789": 1425, "hnu": 1458, "bdgpq": 1466, "S": 1475, "Y": 1483,
    "Z": 1485, "P": 1501, "C": 1503, "B": 1561, "R": 1577, "X": 1579, "AV": 1585, "K": 1587, "U": 1663,
    "G": 1681, "D": 1700, "HN": 1714, "OQ": 1741, "w": 1892, "M": 2038, "m": 2134, "W": 2259,
}
KERNING = {
    "A,": 38, "A.": 38, "A:": 38, "C-": 47, "CS": 38, "D-": 38, "O-": 38, "Py": 38, "Q-": 38, "R,": 38,
    "R.": 38, "TT": 47,
}
ADVANCE = {character: advance for characters, advance in ADVANCES.items() for character in characters}


def width(line, size):
    units = sum(ADVANCE[line[at]] + KERNING.get(line[at : at + 2], 0) for at in range(len(line)))
    return units * size / 2048


def top_and_bottom(text):
    baseline, size = float(text.get("y")), float(text.get("font-size"))
    return baseline - ASCENT * size / 2048, baseline + DESCENT * size / 2048


def check_title(label, name, low_mhz, high_mhz):
    """The audit checks the title's words, and this where they're drawn."""
    band = {"name": name, "low_mhz": low_mhz, "high_mhz": high_mhz}
    survey = {
        "range": {"min_dm": 0, "max_dm": 10},
        "goal": {"pulse_width_us": 500, "spacing_blur_us": 150, "sampling_loss_percent": 3},
        "constants": {"dispersion": 4148.808},
        "memory": {"batch_mib": 4096},
        "bands": [{**band, "channels": 4, "sample_us": 64, "observation_s": 540}],
    }
    settings, folder = Path(f"{label}.json"), Path(f"plan-{label}")
    settings.write_text(json.dumps(survey))
    assert audit(settings, folder) == [Ending.PLANNED]

    root = xml.etree.ElementTree.parse(folder / name / "sensitivity.svg").getroot()
    title = title_lines(root)
    for line in title:
        assert line.get("font-size") == "19", "the title has shrunk"
        right = float(line.get("x")) + width(line.text, 19)
        assert right <= float(root.get("width")), f"{line.text!r} runs off the chart"
    assert len(title) == 1 or width("".join(line.text for line in title), 19) > 800, "it needn't wrap"

    # From the top of the page to its foot, nothing starts until what's above it has ended.
    subtitle, *_, caption = root.findall(SVG + "text")[len(title) :]
    edges = [0] + [edge for text in [*title, subtitle] for edge in top_and_bottom(text)]
    for panel in root.findall(SVG + "g"):
        top = float(panel.get("transform").removesuffix(")").split()[1])
        edges += [top + edge for edge in top_and_bottom(panel.find(SVG + "text"))]
        edges.append(top + float(panel.find(SVG + "rect").get("height")))
    strip_top = float(root.find(SVG + "path").get("d").split()[1].split("H")[0])
    edges += [strip_top, *top_and_bottom(caption), float(root.get("viewBox").split()[3])]
    assert edges == sorted(edges), f"something in {name}'s chart is covered"


if __name__ == "__main__":
    check_title("effelsberg", "effelsberg-galactic-centre-x-band-2027", 8100.195312, 8600.195312)

    # A name is a folder's, so it may have up to 255 characters.
    allowed = string.ascii_letters + string.digits + "-_"
    names = [character * 255 for character in allowed] + ["CS" * 127, "Py" * 127, "O-" * 127]
    names += ["W" * length for length in range(1, 45)]
    rng = random.Random(0)
    names += ["".join(rng.choices(allowed, k=rng.randint(1, 255))) for _ in range(40)]
    for label, name in enumerate(names):
        check_title(label, name, *rng.choice([(1182, 1582), (999998.999999, 999999.999999)]))
