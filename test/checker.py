"""Runs $PROGRAM on one survey, and checks what it writes against the rules and model.py's plan."""
import csv
import json
import os
import subprocess
from fractions import Fraction

from model import Ending, Model
from reports import audit_chart, audit_summary


def read_exactly(path):
    return json.loads(path.read_text(), parse_float=Fraction)


def audit_table(model, job, path):
    """Returns the table's largest shift."""
    dms, downsample = job["trial_dms"], job["downsample"]
    with open(path, newline="") as table:
        heading, *rows = csv.reader(table)
    assert heading == ["dm"] + [f"ch{channel}" for channel in range(model.channels)]
    assert [Fraction(row[0]) for row in rows] == dms

    lags = [float(lag / (model.band["sample_us"] * downsample)) for lag in model.lags]
    largest = 0
    for dm, row in zip(dms, rows):
        shifts, scale = [int(cell) for cell in row[1:]], float(dm)
        assert len(shifts) == model.channels and shifts[0] == 0 and shifts == sorted(shifts)
        for channel, (shift, lag) in enumerate(zip(shifts, lags)):
            # Floats are quicker, and settle all but the shifts that are close to a half.
            assert abs(shift - lag * scale) < 0.499 or shift == model.shift(channel, dm, downsample)
        largest = max(largest, shifts[-1])
    return largest


def audit_rules(model, jobs, folder):
    """Checks NOTES.md's rules on the files alone, without the model's plan."""
    reached, all_dms = model.min_dm, []
    for job in jobs:
        dms, downsample = job["trial_dms"], job["downsample"]
        assert job["from_dm"] == reached, "the batches leave a gap, or overlap"
        assert job["from_dm"] <= dms[0]
        if model.unit:
            assert dms == [job["first_dm"] + i * job["step"] for i in range(job["count"])], "uneven"
            assert all((dm - model.min_dm) % model.unit == 0 for dm in dms), "a trial isn't round"
        may_overshoot = model.unit and job is jobs[-1]
        assert all(dm <= job["to_dm"] for dm in (dms[:-1] if may_overshoot else dms))
        reached = job["to_dm"]
        all_dms += dms

        # The batch's own trials must find every pulsar in its part of the range.
        assert model.finds(dms[0], job["from_dm"]) and model.finds(dms[-1], job["to_dm"])
        for below, above in zip(dms, dms[1:]):
            assert model.finds(below, (below + above) / 2), "the spacing blurs too much"

        assert downsample == 1 or model.may_coarsen(job["from_dm"], downsample), "too coarse"

        window = audit_table(model, job, folder / job["shift_table"]) + 1
        per_trial = model.series_samples(downsample) * model.series_bytes + 8 * model.channels
        needed = len(dms) * per_trial + model.channels * window * model.input_bytes
        assert job["memory_bytes"] == needed <= model.batch_bytes

    assert reached == model.max_dm, "the batches stop short"
    assert all_dms == sorted(set(all_dms)), "a trial is in two batches"
    assert len(all_dms) <= model.goal.get("max_trials", 10**6), "there are too many trials"


def audit_steps(jobs, path):
    rows = [
        f"{job['batch']},{float(job['first_dm']):.6f},{float(job['step']):.6f},{job['count']},{job['downsample']}"
        for job in jobs
    ]
    assert path.read_text().splitlines() == ["batch,first_dm,step,count,downsample", *rows]


def audit_band(model, folder):
    paths = sorted(folder.glob("*.job.json"))
    jobs = [read_exactly(path) for path in paths]
    audit_rules(model, jobs, folder)

    # The model's spacing is the widest, its sampling the coarsest, and its batches the fullest, or
    # those shared out.
    assert len(jobs) == len(model.batches)
    for number, (path, job, batch) in enumerate(zip(paths, jobs, model.batches), 1):
        steps = {"first_dm": batch[0].dm, "step": batch[0].step, "count": len(batch)}
        assert job == {
            **(steps if model.unit else {}),
            "band": model.band,
            "dispersion_constant": model.constants["dispersion"],
            "batch": number,
            "batch_count": len(jobs),
            "from_dm": batch[0].bottom,
            "to_dm": batch[-1].top,
            "downsample": batch[0].downsample,
            "series_samples": model.series_samples(batch[0].downsample),
            "memory_bytes": model.memory(len(batch), batch[-1]),
            "shift_table": path.name.replace(".job.json", ".shifts.csv"),
            "trial_dms": [trial.dm for trial in batch],
        }, f"{path} isn't the model's batch"

    if model.unit:
        audit_steps(jobs, folder / "steps.csv")
    assert len(list(folder.iterdir())) == 2 * len(jobs) + (2 if model.unit else 1), "there's a stray file"
    audit_chart(model, folder / "sensitivity.svg")


def audit(settings, folder):
    """Returns the survey's Endings: PLANNED and what balancing did with each run, or why it's refused."""
    command = [os.environ["PROGRAM"], settings, "--out", folder]
    run = subprocess.run(command, capture_output=True, encoding="utf-8")
    survey = read_exactly(settings)
    models = [Model(survey, band) for band in survey["bands"]]
    for model in models:
        if refusal := model.plan():
            message = f"trialgrid: band {model.band['name']}: {refusal.message}\n"
            assert (run.returncode, run.stdout, run.stderr) == (1, "", message), (run, message)
            assert not folder.exists(), "a refused survey left files"
            return [refusal.reason]

    assert (run.returncode, run.stderr) == (0, ""), run
    assert run.stdout == (folder / "summary.txt").read_text()
    for model, summary in zip(models, run.stdout.split("\n\n"), strict=True):
        audit_summary(model, summary)
        audit_band(model, folder / model.band["name"])
    return [Ending.PLANNED] + [ending for model in models for ending in model.run_endings]
