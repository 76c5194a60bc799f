#!/usr/bin/env python3
"""Gives the built program an --out that's spelled in every way, from up to three names.

With --replace, the answers only differ for a full folder that's given by its own name.
"""
import itertools
import os
import shutil
import subprocess
from pathlib import Path

NAMES = [".", "..", "empty", "dot.", "full", "link", "file", "new"]
EXAMPLE = Path(__file__).resolve().parent.parent / "example"
TOP = Path("top").resolve()
HERE = TOP / "a/b/here"  # It's deep enough that no path leads out of TOP.


def set_up(has_plan):
    shutil.rmtree(TOP, ignore_errors=True)
    for folder in ["empty", "dot.", "full/empty"]:
        (HERE / folder).mkdir(parents=True)
    (HERE / "link").symlink_to("empty")
    (HERE / "file").touch()
    if has_plan:
        (HERE / "plan").mkdir()
        (HERE / "plan/plan.txt").write_text("A block of")
        (HERE / "latest").symlink_to("plan")
        (HERE / "broken").symlink_to("nowhere")


def snapshot():
    return {path: path.lstat().st_ino for path in [TOP, *TOP.rglob("*")]}


def check(names, ending, replace):
    set_up(has_plan=replace)
    out, before = "/".join(names) + ending, snapshot()
    if out.endswith("/./") and not os.path.isdir(f"{HERE}/{out}"):
        while names[-1] == ".":  # If there's no such folder, new/./ just means new.
            names = names[:-1]
    target = os.path.join(HERE, *names)  # A Path would drop the dots.
    is_there = os.path.lexists(target)
    is_empty = os.path.isdir(target) and not os.path.islink(target) and not os.listdir(target)
    is_free = names[-1] not in (".", "..") and (
        is_empty or not is_there and os.path.isdir(os.path.dirname(target)))
    is_checked = replace and names[-1] in ("plan", "full") and is_there

    command = [os.environ["PROGRAM"], EXAMPLE / "maguey.png", EXAMPLE / "inks.txt", "-r", "1", "-o", out]
    command += ["--replace"] if replace else []
    result = subprocess.run(command, cwd=HERE, capture_output=True, text=True, timeout=60)
    report = f"--out {out} gave exit code {result.returncode}: {result.stderr}"
    if is_free or is_checked and names[-1] == "plan":
        assert result.returncode == 0 and os.path.exists(f"{target}/plan.txt"), report
        assert os.path.exists(f"{target}/5-negro.png"), report
    else:
        assert result.returncode == 3 and result.stdout == "" and snapshot() == before, report
        assert ("it's already there. Name a new folder" in result.stderr) == (is_there and not is_checked), report
        assert ("isn't an earlier plan" in result.stderr) == is_checked, report


for count in (1, 2, 3):
    for names in itertools.product(NAMES, repeat=count):
        for ending in ("", "/"):
            check(names, ending, replace=False)

    for names in itertools.product(NAMES + ["plan", "latest", "broken"], repeat=count):
        for ending in ("", "/"):
            check(names, ending, replace=True)
