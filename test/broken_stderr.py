#!/usr/bin/env python3
"""Ends the built program in each way that it can, with standard error broken in several ways."""
import os
import subprocess
from pathlib import Path

PROJECT = Path(__file__).resolve().parent.parent
EXAMPLE = [PROJECT / "examples/job.json", PROJECT / "examples/weather.csv"]


def golden(name):
    return [PROJECT / f"test/golden/{name}.json", PROJECT / f"test/golden/{name}.csv"]


def full_disk():
    os.dup2(os.open("/dev/full", os.O_WRONLY), 2)


def pipe_with_no_reader():
    reader, writer = os.pipe()
    os.close(reader)
    os.dup2(writer, 2)


def read_only():
    os.dup2(os.open(os.devnull, os.O_RDONLY), 2)


def closed():
    os.close(2)


FAULTS = [pipe_with_no_reader, read_only, closed]
if os.access("/dev/full", os.W_OK):
    FAULTS.append(full_disk)

# The arguments, and the exit codes for the report and for a sheet.
CASES = [
    (EXAMPLE, 0, 3),  # one warning
    (golden("wall"), 0, 3),  # a pour's warning and a set's
    (golden("thin_protected"), 0, 0),  # no warning
    (golden("steel_frozen"), 1, 1),  # no plan
    (["no_job.json", "no_weather.csv"], 2, 2),
    (["--no-such-option"], 2, 2),
]

for arguments, report_code, sheet_code in CASES:
    for sheet in [[], ["--csv", "costs"], ["--csv", "hours"]]:
        command = [os.environ["PROGRAM"], *arguments, *sheet]
        whole = subprocess.run(command, capture_output=True).stdout
        for fault in FAULTS:
            ran = subprocess.run(command, stdout=subprocess.PIPE, preexec_fn=fault)
            story = f"{fault.__name__} gave exit code {ran.returncode}: {command[1:]}"
            assert ran.returncode == (sheet_code if sheet else report_code), story
            assert ran.stdout == whole, story
