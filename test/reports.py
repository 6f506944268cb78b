"""Checks the numbers that a person reads, in the summary and the chart, for checker.py."""
import bisect
import itertools
import math
import re
import xml.etree.ElementTree
from fractions import Fraction

from model import MEBIBYTE, MILLIONTH, Ending

SVG = "{http://www.w3.org/2000/svg}"
UNITS = {"": 1, "%": 1, "µs": 1, "ms": 10**3, "s": 10**6}

# A point is rounded to a tenth of a pixel, and so are the ticks that it's read against.
PIXELS = 0.2


def headline(model):
    trials, batches = len(model.trials), len(model.batches)
    return (
        f"{model.band['name']}: {trials:,} {'trial' if trials == 1 else 'trials'}"
        f" in {batches:,} {'batch' if batches == 1 else 'batches'},"
        f" over {float(model.band['low_mhz']):.13g} to {float(model.band['high_mhz']):.13g} MHz"
    )


def crossing_line(crossing):
    """Each figure counts the halves, 0.05%, 0.15% and so on, that it reaches."""
    halves = [Fraction(odd, 2000) for odd in range(1, 2000, 2)]
    time = sum(half <= crossing for half in halves)
    signal = sum(1 - crossing <= (1 - half) ** 2 for half in halves)
    return (
        f"At max_dm, crossing the band takes {time / 10:.1f}% of the observation"
        f" and costs {signal / 10:.1f}% of the signal."
    )


def unbalanced_lines(model, rows):
    """A line for each run that isn't shared equally, as a person would find them in the table."""
    lines = []
    for _, run in itertools.groupby(map(str.split, rows), lambda cells: (cells[-3], model.unit and cells[-4])):
        numbers, counts = zip(*((cells[0], int(cells[3])) for cells in run))
        if max(counts) - min(counts) > 1:
            batches = f"Batches {numbers[0]} to {numbers[-1]}"
            lines.append(f"{batches} aren't balanced, since equal shares wouldn't fit in memory.")
    return lines


def audit_summary(model, text):
    title, _, *rows = text.splitlines()
    if model.unit:
        trials = "1 trial" if model.uneven_count == 1 else f"{model.uneven_count:,} trials"
        assert rows.pop() == f"Without step_unit, this band would have {trials}."
    if (crossing := model.crossing(model.max_dm)) > Fraction(1, 10):
        assert rows.pop() == crossing_line(crossing)
    rows, named = rows[: len(model.batches)], rows[len(model.batches) :]
    assert named == (unbalanced_lines(model, rows) if model.goal.get("balance_batches") else []), named
    assert len(named) == model.run_endings.count(Ending.RUN_LACKS_ROOM), "memory isn't the reason"
    assert title == headline(model) and len(rows) == len(model.batches)
    last_dm = []
    for number, (row, batch) in enumerate(zip(rows, model.batches), 1):
        *cells, loss = row.split()
        dms = last_dm + [trial.dm for trial in batch]
        last_dm = dms[-1:]
        widest_step = max((above - below for below, above in zip(dms, dms[1:])), default=None)
        assert [None if cell == "-" else Fraction(cell) for cell in cells] == [
            number,
            batch[0].bottom,
            batch[-1].top,
            len(batch),
            *([batch[0].dm, batch[0].step] if model.unit else [widest_step]),
            batch[0].downsample,
            math.ceil(Fraction(model.memory(len(batch), batch[-1]), MEBIBYTE)),
        ], row
        worst = max(
            model.loss(pulsar, trial) for trial in batch for pulsar in model.candidates(trial, trial.bottom, trial.top)
        )
        assert abs(float(loss.removesuffix("%")) - 100 * worst) <= 0.05 + 1e-9, row


def curves_at(model, pulsar, trial):
    """What each panel should show for a pulsar, by the labels in its legend."""
    pulse, smear = float(model.goal["pulse_width_us"]), float(model.channel_smear(pulsar))
    sample, blur = float(model.band["sample_us"]), float(abs(pulsar - trial.dm) * model.sweep)
    sampling = math.sqrt(2) * sample * trial.downsample

    def signal(*blurs):
        return 100 * math.sqrt(pulse / math.hypot(pulse, smear, *blurs))

    recorded = signal(sample, sample)
    coarsened = recorded * float(model.coarsening_widens(pulsar, trial.downsample)) ** -0.25
    kept = coarsened * signal(sampling, blur) / signal(sampling)
    after_crossing = math.sqrt(1 - model.crossing(pulsar))
    shares = {
        "lost in the telescope": 100,
        "lost crossing the band": recorded,
        "lost to coarser sampling": recorded * after_crossing,
        "lost to trial spacing": coarsened * after_crossing,
        "kept": kept * after_crossing,
    }
    losses = {
        "trial spacing": 100 * (1 - kept / recorded),
        "coarser sampling": 100 * (1 - coarsened / recorded),
    }
    widths = {
        "the pulse's own width": pulse,
        "smearing in a channel": smear,
        "sampling": sampling,
        "trial spacing": blur,
    }
    if "scattering" in model.constants:
        widths["scattering"] = model.scattering(pulsar)
        scattered = coarsened * signal(sampling, blur, widths["scattering"]) / signal(sampling)
        shares["kept, if scattered"] = scattered * after_crossing
    return shares, losses, widths


def worst_pulsars(model, slice_index, slices):
    """The pulsars that lose most in one slice of the range, with their trials. They may tie."""
    low, high = (
        model.min_dm + (model.max_dm - model.min_dm) * edge // (slices * MILLIONTH) * MILLIONTH
        for edge in (slice_index, slice_index + 1)
    )
    first = bisect.bisect_left(model.trials, low, key=lambda trial: trial.top)
    end = bisect.bisect_right(model.trials, high, key=lambda trial: trial.bottom)
    losses = {
        (pulsar, trial): model.loss(pulsar, trial)
        for trial in model.trials[first:end]
        for pulsar in model.candidates(trial, max(low, trial.bottom), min(high, trial.top))
    }
    return [place for place, loss in losses.items() if loss >= max(losses.values()) - 1e-12]


class Panel:
    """One of the chart's panels, as a person would read it from its ticks and its legend."""

    def __init__(self, group):
        texts = group.findall(SVG + "text")[1:]
        self.dm_ticks = [
            (float(text.text), float(text.get("x"))) for text in texts if text.get("text-anchor") == "middle"
        ]
        ticks = [text for text in texts if text.get("text-anchor") == "end"]
        self.is_logarithmic = ticks[0].text.endswith("s")
        self.ticks = [(self.read_tick(tick.text), float(tick.get("y")) - 4) for tick in ticks]
        labels = [text.text for text in texts if text.get("text-anchor") is None]
        colors = [shape.get("fill") for shape in group.iter(SVG + "polygon")]
        assert len(set(colors)) == len(colors), "two areas have the same color"
        self.curves = {}
        for label, shape in zip(labels, group.find(SVG + "svg"), strict=True):
            points = [tuple(map(float, point.split(","))) for point in shape.get("points").split()]
            self.curves[label] = points[:-2] if shape.tag == SVG + "polygon" else points

    def read_tick(self, label):
        number, unit = re.fullmatch(r"([\d.]+) ?(.*)", label).groups()
        return self.scaled(float(number) * UNITS[unit])

    def scaled(self, value):
        return math.log10(max(value, 1e-99)) if self.is_logarithmic else value

    def shows(self, index, values):
        (low, floor), (high, ceiling) = self.ticks[0], self.ticks[-1]
        assert list(self.curves) == list(values), "a curve is missing, or drawn out of order"
        for label, value in values.items():
            height = (self.scaled(value) - low) / (high - low)
            assert height <= 1.001 or label == "scattering", f"{label} is off the scale"
            y = floor + (ceiling - floor) * min(max(height, -0.05), 1.05)
            if abs(self.curves[label][index][1] - y) > PIXELS:
                return False
        return True


def title_lines(root):
    return root.findall(SVG + "text[@font-weight='bold']")


def audit_chart(model, path):
    root = xml.etree.ElementTree.parse(path).getroot()
    assert "".join(line.text for line in title_lines(root)) == headline(model)
    panels = [Panel(group) for group in root.findall(SVG + "g")]
    points = panels[0].curves["kept"]
    for index in range(len(points)):
        assert any(
            all(panel.shows(index, values) for panel, values in zip(panels, curves, strict=True))
            for curves in (curves_at(model, *place) for place in worst_pulsars(model, index, len(points)))
        ), f"point {index} of {path} isn't the worst pulsar in its slice"

    if model.min_dm == model.max_dm:
        return
    (left, _), (right, _) = points[0], points[-1]

    def across(dm):
        return left + (right - left) * float((dm - model.min_dm) / (model.max_dm - model.min_dm))

    assert all(abs(x - across(dm)) <= PIXELS for panel in panels for dm, x in panel.dm_ticks)

    # The strip has a block for each batch that's wide enough to see.
    spans = [(across(batch[0].bottom), across(batch[-1].top)) for batch in model.batches]
    blocks = [re.match(r"M(\S+) \d+H([\d.]+)", block.get("d")) for block in root.findall(SVG + "path")]
    blocks = [(float(block[1]), float(block[2])) for block in blocks]
    assert all(any(math.dist(block, span) <= PIXELS for span in spans) for block in blocks)
    for span in spans:
        assert span[1] - span[0] <= PIXELS or any(math.dist(block, span) <= PIXELS for block in blocks)
