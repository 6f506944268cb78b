"""A slow model of a band's plan, for checker.py.

It works from README.md's formulas, in exact fractions, and shares nothing with the program. It finds
trials by searching, where the program solves for them. Times are in µs.
"""
import enum
import functools
import itertools
import math
from collections import namedtuple
from fractions import Fraction

MILLIONTH = Fraction(1, 10**6)
MEBIBYTE = 2**20

# A trial at `dm` answers for the pulsars from `bottom` to `top`. Only even ones have a step.
Trial = namedtuple("Trial", "bottom dm top downsample step", defaults=[None])

Refusal = namedtuple("Refusal", "reason message")


class Ending(enum.Enum):
    """What came of a survey, or of balancing one of its runs."""

    PLANNED = enum.auto()

    OBSERVATION_TOO_SHORT = enum.auto()
    ALLOWANCE_TOO_FINE = enum.auto()
    UNIT_TOO_LARGE = enum.auto()
    TOO_MANY_TRIALS = enum.auto()
    NEEDS_MEMORY = enum.auto()

    RUN_SHARED = enum.auto()
    RUN_ALREADY_EQUAL = enum.auto()
    RUN_LACKS_ROOM = enum.auto()


def highest(start, limit, holds):
    """The highest DM from start to limit for which `holds` is true, as it is at start."""
    step = MILLIONTH
    while start + step <= limit and holds(start + step):
        step *= 2
    while step >= MILLIONTH:
        if start + step <= limit and holds(start + step):
            start += step
        step /= 2
    return start


class Model:
    def __init__(self, survey, band):
        self.band, self.goal, self.constants = band, survey["goal"], survey["constants"]
        self.min_dm, self.max_dm = survey["range"]["min_dm"], survey["range"]["max_dm"]
        self.unit = self.goal.get("step_unit")
        self.batch_bytes = survey["memory"]["batch_mib"] * MEBIBYTE
        self.input_bytes = survey["memory"].get("bytes_per_sample", 4)
        self.series_bytes = survey["memory"].get("series_bytes_per_sample", max(4, self.input_bytes))
        self.channels = channels = band["channels"]
        self.run_endings = []  # What balancing did with each run.
        self.peaks = functools.cache(self.find_peaks)

        def delay(frequency):  # For each unit of DM.
            return self.constants["dispersion"] * 10**6 / frequency**2

        low, high = Fraction(band["low_mhz"]), Fraction(band["high_mhz"])
        centers = [high - (high - low) * Fraction(2 * c + 1, 2 * channels) for c in range(channels)]
        self.sweep = delay(low) - delay(high)
        self.lags = [delay(center) - delay(centers[0]) for center in centers]

        # The smear that coarsening is judged by, for each unit of DM.
        self.is_wide, middle = high > 2 * low, (low + high) / 2
        middle_smear = 2 * self.constants["dispersion"] * 10**6 * (high - low) / (channels * middle**3)
        self.judged_smear = middle_smear if self.is_wide else self.channel_smear(1)

    def channel_smear(self, dm):
        return dm * self.sweep / self.channels

    def crossing(self, dm):
        return self.sweep * dm / (self.band["observation_s"] * 10**6)

    def finds(self, trial_dm, pulsar):
        blur = abs(pulsar - trial_dm) * self.sweep
        percent = self.goal.get("spacing_blur_percent", 0)
        return blur <= self.goal["spacing_blur_us"] or 100 * blur <= percent * self.channel_smear(pulsar)

    def width_squared(self, smear, downsample):
        sample = self.band["sample_us"] * downsample
        return self.goal["pulse_width_us"] ** 2 + 2 * sample**2 + smear**2

    def coarsening_widens(self, dm, downsample):
        """The factor by which coarsening is judged to raise width²."""
        smear = self.judged_smear * dm
        return Fraction(self.width_squared(smear, downsample), self.width_squared(smear, 1))

    def may_coarsen(self, dm, downsample):
        kept = 1 - Fraction(self.goal["sampling_loss_percent"]) / 100
        return (
            downsample <= self.goal.get("max_downsample", 10**9)
            and self.band["sample_us"] * downsample <= self.band["observation_s"] * 10**6
            and self.coarsening_widens(dm, downsample) * kept**4 <= 1
        )

    def coarsest(self, dm):
        downsample = 1
        while self.may_coarsen(dm, 2 * downsample):
            downsample *= 2
        return downsample

    def shift(self, channel, dm, downsample):
        delay = self.lags[channel] * dm
        return math.floor(delay / (self.band["sample_us"] * downsample) + Fraction(1, 2))

    def series_samples(self, downsample):
        observation = Fraction(self.band["observation_s"]) * 10**6
        return math.ceil(observation / (self.band["sample_us"] * downsample))

    def memory(self, count, last):
        """The bytes for `count` trials, of which `last` is the highest."""
        per_trial = self.series_samples(last.downsample) * self.series_bytes + 8 * self.channels
        window = self.shift(-1, last.dm, last.downsample) + 1
        return count * per_trial + self.channels * window * self.input_bytes

    def plan_widens(self, pulsar, trial):
        blur = (pulsar - trial.dm) * self.sweep
        coarsened = self.width_squared(self.channel_smear(pulsar), trial.downsample)
        return self.coarsening_widens(pulsar, trial.downsample) * (coarsened + blur**2) / coarsened

    def loss(self, pulsar, trial):
        """The share of the recorded signal that spacing and coarsening lose together."""
        return 1 - float(self.plan_widens(pulsar, trial)) ** -0.25

    def find_peaks(self, trial):
        """The DMs above a wide band's trial where the loss stops rising, looked for every 10%."""

        def is_rising(dm):
            return self.plan_widens(dm - MILLIONTH, trial) < self.plan_widens(dm, trial)

        marks = [trial.dm + MILLIONTH]
        while marks[-1] < trial.top:
            marks.append(min(math.ceil(marks[-1] * 1_100_000) * MILLIONTH, trial.top))
        return [
            highest(below, above, is_rising)
            for below, above in itertools.pairwise(marks)
            if not is_rising(above) and is_rising(below)
        ]

    def candidates(self, trial, low, high):
        """The DMs from low to high at which a trial's loss may be greatest."""
        peaks = self.peaks(trial) if self.is_wide else []
        return [low, high] + [peak for peak in peaks if low < peak < high]

    def scattering(self, dm):
        formula = {name: float(value) for name, value in self.constants["scattering"].items()}
        if dm == 0:
            return 0
        log_dm = max(math.log10(dm), -formula["b"] / (2 * formula["c"]))
        log_ghz = math.log10((self.band["low_mhz"] + self.band["high_mhz"]) / 2000)
        log_ms = formula["a"] + formula["b"] * log_dm + formula["c"] * log_dm**2
        return 1000 * 10 ** (log_ms - formula["frequency_index"] * log_ghz)

    def place_trials(self):
        self.trials, bottom, dm = [], self.min_dm, self.min_dm
        while True:
            top = highest(dm, self.max_dm, lambda pulsar: self.finds(dm, pulsar))
            self.trials.append(Trial(bottom, dm, top, self.coarsest(bottom)))
            if top == self.max_dm:
                return
            bottom = top
            dm = highest(bottom, self.max_dm, lambda trial_dm: self.finds(trial_dm, bottom))

    def reach(self, dm):
        """Beyond 1,000, it makes no difference to a step."""
        return highest(0, 1000, lambda error: self.finds(dm + error, dm))

    def widest_step(self, dm):
        return min(2 * self.reach(dm), 1000) // self.unit * self.unit

    def place_even_trials(self):
        self.trials, bottom, dm = [], self.min_dm, self.min_dm
        step = self.unit if self.min_dm == self.max_dm else self.widest_step(dm)
        while True:
            downsample = self.coarsest(bottom)
            if self.trials:
                widest = self.widest_step(dm)
                if downsample != self.trials[-1].downsample or widest >= Fraction(3, 2) * step:
                    step = widest
            halfway = (dm + Fraction(step) / 2) // MILLIONTH * MILLIONTH
            self.trials.append(Trial(bottom, dm, min(halfway, self.max_dm), downsample, step))
            if halfway >= self.max_dm:
                return
            bottom, dm = halfway, dm + step

    def group(self):
        self.batches = [[self.trials[0]]]
        for trial in self.trials[1:]:
            batch = self.batches[-1]
            has_room = self.memory(len(batch) + 1, trial) <= self.batch_bytes
            if has_room and (trial.downsample, trial.step) == (batch[0].downsample, batch[0].step):
                batch.append(trial)
            else:
                self.batches.append([trial])

    def balance(self):
        """Deals each run's places round its batches like cards, and then fills them in order."""
        full, self.batches = self.batches, []
        for _, run in itertools.groupby(full, lambda batch: (batch[0].downsample, batch[0].step)):
            run = list(run)
            trials = [trial for batch in run for trial in batch]
            counts = [len(trials[seat :: len(run)]) for seat in range(len(run))]
            waiting = iter(trials)
            shares = [list(itertools.islice(waiting, count)) for count in counts]
            fits = all(self.memory(len(share), share[-1]) <= self.batch_bytes for share in shares)
            self.batches += shares if fits else run
            if fits:
                self.run_endings.append(Ending.RUN_ALREADY_EQUAL if shares == run else Ending.RUN_SHARED)
            else:
                self.run_endings.append(Ending.RUN_LACKS_ROOM)

    def plan(self):
        """Sets `trials` and `batches`, or returns a Refusal."""
        if self.max_dm * self.sweep > self.band["observation_s"] * 10**6:
            message = "at max_dm, a pulse takes longer than observation_s to cross the band"
            return Refusal(Ending.OBSERVATION_TOO_SHORT, message)
        too_fine = "spacing_blur_us must be at least the blur from missing a DM by 0.000001"
        if self.min_dm < self.max_dm and not self.finds(self.min_dm, self.min_dm + MILLIONTH):
            return Refusal(Ending.ALLOWANCE_TOO_FINE, too_fine)
        if self.unit and self.min_dm < self.max_dm and self.widest_step(self.min_dm) == 0:
            if largest := 2 * self.reach(self.min_dm):
                message = f"step_unit must be at most {float(largest):.6f} to keep the allowance at min_dm"
                return Refusal(Ending.UNIT_TOO_LARGE, message)
            message = f"step_unit would have to be 0.000000, so {too_fine}"
            return Refusal(Ending.UNIT_TOO_LARGE, message)
        self.place_trials()
        if self.unit:
            self.uneven_count = len(self.trials)
            self.place_even_trials()
        if len(self.trials) > (limit := self.goal.get("max_trials", 10**6)):
            message = f"max_trials is {limit}, but this range and allowance need more"
            return Refusal(Ending.TOO_MANY_TRIALS, message)
        least = max(self.memory(1, trial) for trial in self.trials)
        if least > self.batch_bytes:
            mebibytes = math.ceil(Fraction(least, MEBIBYTE))
            message = f"batch_mib must be at least {mebibytes} to hold a single trial"
            return Refusal(Ending.NEEDS_MEMORY, message)
        self.group()
        if self.goal.get("balance_batches"):
            self.balance()
        return None
