"""Plans a long job with the built program, and audits its spreadsheets against the rules.

The season_*.py scripts each call `audit` for one kind of job.
"""
import csv
import json
import math
import os
import random
import subprocess
from concurrent.futures import ThreadPoolExecutor
from datetime import date, datetime, timedelta
from decimal import Decimal

START = date(2027, 11, 1)
RENTS = {"walls": Decimal("385.17"), "decks": Decimal("612.49")}
MOVE_HOURS = 16

# The totals of 40 pours with no trips. The owner gave the first, and the owner's separate model
# gives the second.
PLAIN_TOTAL = Decimal("105157.23")
PROTECTED_TOTAL = Decimal("125486.88")


def write_inputs(pour_count, protect, round_trip):
    rng = random.Random(1)
    with open("weather.csv", "w") as file:
        file.write("date,low_f,high_f,wind_mph\n")
        for day in range(pour_count * 5 + 30):
            low = round(38 - 25 * math.cos((day - 75) / 365 * math.tau)) + rng.randint(-8, 8)
            file.write(f"{START + timedelta(day)},{low},{low + 16},{rng.randint(0, 20)}\n")

    with open(os.path.join(os.path.dirname(__file__), "../examples/job.json")) as file:
        job = json.load(file)
    job["forms"] = [
        {"name": name, "rent_per_day": float(rent), "r_value": 0.9, "move_hours": MOVE_HOURS}
        for name, rent in RENTS.items()
    ]
    if round_trip is not None:
        for forms in job["forms"]:
            forms["round_trip"] = float(round_trip)
    job["pours"] = [
        {
            "name": f"pour {number}",
            "forms": ["walls", "decks"][number % 2],
            "shape": ["wall", "deck"][number % 2],
            "earliest": str(START + timedelta(number * 2)),
            "thickness_in": rng.choice([6, 8, 12, 24, 48]),
            "area_sq_ft": rng.randint(300, 3000),
            "placed_f": 60,
            "required_psi": rng.choice([1500, 2000, 3000]),
            "max_gap_f": rng.choice([20, 35]),
            "protect": protect,
        }
        for number in range(pour_count)
    ]
    with open("job.json", "w") as file:
        json.dump(job, file)
    return job["pours"]


def sheet(name):
    command = [os.environ["PROGRAM"], "job.json", "weather.csv", "--csv", name]
    result = subprocess.run(command, capture_output=True, text=True)
    assert result.returncode == 0, result.stderr
    return list(csv.DictReader(result.stdout.splitlines()))


def audit_pours(pours, costs, hours):
    for pour in pours:
        [row] = [row for row in costs if row["pour"] == pour["name"]]
        covered = {hour["time"]: hour for hour in hours if hour["pour"] == pour["name"]}
        at_release = covered[row["released"]]
        assert int(at_release["weakest_psi"]) >= pour["required_psi"], at_release
        assert float(at_release["gap_f"]) <= pour["max_gap_f"], at_release
        assert list(covered)[-1] == row["bare" if pour["protect"] else "released"], row
        parts = [Decimal(row[name]) for name in ("form_rent", "heating", "blankets", "mix_extra")]
        assert sum(parts) == Decimal(row["total"]), row
        if pour["protect"]:
            for hour in covered.values():
                assert float(hour["gap_f"]) <= pour["max_gap_f"], hour
                assert float(hour["coldest_f"]) >= 32 or int(hour["weakest_psi"]) >= 500, hour


def audit_forms(pours, costs, round_trip):
    for forms, rent in RENTS.items():
        rows = [row for row in costs if row["forms"] == forms]
        assert [row["pour"] for row in rows] == [p["name"] for p in pours if p["forms"] == forms]
        placed = [datetime.fromisoformat(row["placed"]) for row in rows]
        released = [datetime.fromisoformat(row["released"]) for row in rows]
        assert all(moment.weekday() < 5 for moment in placed + released)
        for freed, filled in zip(released, placed[1:]):
            assert freed + timedelta(hours=MOVE_HOURS) <= filled, (freed, filled)
        due = rent * ((released[-1].date() - placed[0].date()).days + 1)
        if round_trip is not None:
            for freed, filled in zip(released, placed[1:]):
                due -= max(rent * ((filled.date() - freed.date()).days - 1) - round_trip, 0)
        assert sum(Decimal(row["form_rent"]) for row in rows) == due, forms


def audit(pour_count=40, protect=False, round_trip=None):
    """Returns the job's total."""
    pours = write_inputs(pour_count, protect, round_trip)
    with ThreadPoolExecutor() as pool:  # Each sheet plans the job again, and leaves cores idle.
        costs, hours = pool.map(sheet, ["costs", "hours"])
    audit_pours(pours, costs, hours)
    audit_forms(pours, costs, round_trip)
    return sum(Decimal(row["total"]) for row in costs)
