#!/usr/bin/env python3
"""Plans the maguey again into the folder of an earlier plan, on a real disk.

Each check starts in a folder of its own, where g has an earlier plan and new has what g should get.
"""
import itertools
import os
import shutil
import subprocess
import tempfile
from pathlib import Path

from inputs import families, write_inks, write_png

EXAMPLE = Path(__file__).resolve().parent.parent / "example"
G = Path("g")
REPLACE = "--ridge 4 --out g --replace"
FROM_INSIDE = {"options": "-r4 --out ../g --replace", "cwd": G}
CHECKS = []


def run(options, picture=EXAMPLE / "maguey.png", inks=EXAMPLE / "inks.txt", **process):
    command = [os.environ["PROGRAM"], picture, inks, *options.split()]
    return subprocess.run(command, capture_output=True, text=True, timeout=60, **process)


def contents(folder):
    return {path.name: path.is_file() and path.read_bytes() for path in Path(folder).iterdir()}


def check(*choices):
    """Lists a check, to be run once for each way to pick its arguments from these choices."""
    return lambda function: CHECKS.extend((function, picked) for picked in itertools.product(*choices))


def expect_replaced(**inputs):
    result = run(REPLACE, **inputs)
    assert (result.returncode, result.stdout, result.stderr) == (0, TABLE, ""), result
    assert contents(G) == contents("new") and not list(Path().glob(".partial*"))


def expect_refused(code, words, options=REPLACE, **inputs):
    before = contents(G), G.stat().st_ino, contents(".")
    result = run(options, **inputs)
    assert (result.returncode, result.stdout) == (code, ""), result
    assert all(word in result.stderr for word in words) and result.stderr.count("\n") == 1, result
    assert (contents(G), G.stat().st_ino, contents(".")) == before


def expect_named(name):
    expect_refused(3, ["isn't an earlier plan", name])


def empty_the_folder():
    shutil.rmtree(G)
    G.mkdir()


def inks_with_no_order():
    path = Path("strict").resolve()
    path.write_bytes((EXAMPLE / "inks.txt").read_bytes().replace(b" covers all", b""))
    return path


def piped_maguey():
    return subprocess.Popen(["cat", EXAMPLE / "maguey.png"], stdout=subprocess.PIPE).stdout


def copied_maguey(path):
    return open(shutil.copy(EXAMPLE / "maguey.png", path))


def removed(file):
    os.remove(file.name)
    return file


def inherited(file):
    """Names an open file as the picture, as a shell does for <(...)."""
    return {"picture": f"/dev/fd/{file.fileno()}", "pass_fds": [file.fileno()]}


# What counts as an earlier plan.

@check()
def a_plan_with_other_files_is_replaced_and_so_is_the_same_plan():
    assert {"3-añil.png", "4-verde.png", "repaired.png", "changes.png"} < set(contents(G))
    expect_replaced()
    expect_replaced()


@check()
def a_guide_may_be_missing():
    (G / "2-grana.png").unlink()
    expect_replaced()


@check(["añil", "an\u0303il"], ["", "\ufeff"], ["añil", "an\u0303il"])
def changes_that_cant_be_seen_dont_count(name, start, ink):
    (G / "3-añil.png").rename(G / f"3-{name}.png")
    text = (G / "plan.txt").read_text()
    (G / "plan.txt").write_text(start + text.replace("añil", ink))
    expect_replaced()


@check()
def a_guide_with_its_accent_stored_both_ways_is_removed_twice():
    shutil.copy(G / "3-añil.png", G / "3-an\u0303il.png")
    assert {"3-añil.png", "3-an\u0303il.png"} < set(contents(G))
    expect_replaced()


@check([9, 10, 99, 100, 256])
def guides_with_padded_numbers_belong(count):
    write_png("row.png", [range(count)], range(count))
    write_inks("inks.txt", families(*[1] * count))
    first = run("-r1 --out long", "row.png", "inks.txt")
    again = run("-r1 --out long --replace", "row.png", "inks.txt")
    assert (first.returncode, again.returncode, again.stdout) == (0, 0, first.stdout), again


@check(["3-anil.png", "3-Añil.png"])
def case_and_accents_count(name):
    (G / "3-añil.png").rename(G / name)
    expect_named(name)


@check()
def the_first_stray_file_is_named():
    (G / "notes.txt").write_text("Buy ink")
    (G / "1-proof.png").touch()
    expect_named("1-proof.png")


@check()
def a_stray_folder_is_named():
    (G / "scans").mkdir()
    expect_named("scans")


@check()
def a_name_that_isnt_utf8_is_named():
    (G / os.fsdecode(b"caf\xe9")).touch()
    expect_named("caf")


@check([lambda path: path.write_text("Buy ink"), Path.unlink])
def a_wrong_or_missing_plan_txt_is_named(spoil):
    spoil(G / "plan.txt")
    expect_named("plan.txt")


@check(["plan.txt", "2-grana.png"], [os.mkdir, os.mkfifo, lambda path: path.symlink_to(f"../new/{path.name}")])
def only_an_ordinary_file_belongs(name, make):
    (G / name).unlink()
    make(G / name)
    expect_named(name)


@check()
def a_plan_is_kept_if_there_is_no_order():
    expect_refused(1, ["no order"], inks=inks_with_no_order())


@check()
def a_plan_is_kept_without_replace():
    expect_refused(3, ["it's already there"], "--ridge 4 --out g")


# The working folder.

@check([True, False], [G, "here/g"])
def the_working_folder_is_kept_however_it_is_reached_and_spelled(is_empty, cwd):
    os.symlink(".", "here")
    if is_empty:
        empty_the_folder()
    words = "run it from outside" if is_empty else "it's already there"
    for out in ["../g", "../g/", "./../new/../g", "../here/g", G.resolve(), Path("here/g").absolute()]:
        expect_refused(3, ["run it from outside"], f"-r4 --out {out} --replace", cwd=cwd)
        expect_refused(3, [words], f"-r4 --out {out}", cwd=cwd)
        expect_refused(3, [words], f"-r4 --repair trim --out {out}", cwd=cwd)


@check([True, False], [".", "../g/."])
def a_dotted_name_for_the_working_folder_is_already_there(is_empty, out):
    if is_empty:
        empty_the_folder()
    expect_refused(3, ["it's already there"], f"-r4 --out {out} --replace", cwd=G)


@check()
def refusals_of_the_input_come_before_the_working_folders():
    expect_refused(1, ["no order"], inks=inks_with_no_order(), **FROM_INSIDE)
    expect_refused(2, ["PNG"], picture="plan.txt", **FROM_INSIDE)
    expect_refused(2, ["PNG"], "-r2 --out . --replace", picture="plan.txt", cwd=G)
    expect_refused(3, ["would remove your picture"], picture="repaired.png", **FROM_INSIDE)


@check()
def a_stray_is_named_before_the_working_folder():
    (G / "scans").mkdir()
    expect_refused(3, ["scans doesn't belong"], **FROM_INSIDE)
    expect_refused(3, ["scans doesn't belong"], "-r4 --out ../../g --replace", cwd=G / "scans")


# The picture that's being planned.

@check(["g/repaired.png", "soft.png", "latest/repaired.png"])
def the_picture_is_kept_however_it_is_reached(picture):
    os.symlink("g/repaired.png", "soft.png")
    os.symlink("g", "latest")
    expect_refused(3, ["would remove your picture"], picture=picture)


@check()
def a_hard_link_to_the_picture_outlives_the_folder():
    os.link("g/repaired.png", "hard.png")
    before = Path("hard.png").read_bytes()
    assert run(REPLACE, picture="hard.png").returncode == 0
    assert Path("hard.png").read_bytes() == before


@check(["/dev/stdin", "/dev/fd/0"])
def a_picture_may_be_piped_to_standard_input(name):
    expect_replaced(picture=name, stdin=piped_maguey())


@check()
def a_picture_may_come_through_an_inherited_pipe():
    with piped_maguey() as pipe:
        expect_replaced(**inherited(pipe))


@check()
def a_picture_may_come_through_a_named_pipe():
    os.mkfifo("named")
    with subprocess.Popen(["timeout", "60", "cp", EXAMPLE / "maguey.png", "named"]):
        expect_replaced(picture="named")


@check()
def a_piped_picture_doesnt_excuse_a_stray():
    (G / "notes.txt").write_text("Buy ink")
    expect_refused(3, ["notes.txt"], picture="/dev/fd/0", stdin=piped_maguey())
    with piped_maguey() as pipe:
        expect_refused(3, ["notes.txt"], **inherited(pipe))


@check()
def a_plan_is_kept_if_what_is_piped_isnt_a_picture():
    expect_refused(2, ["PNG"], picture="/dev/fd/0", input="not a picture\n")


@check()
def an_inherited_picture_from_the_folder_is_kept():
    with open(G / "repaired.png") as file:
        expect_refused(3, ["would remove your picture"], **inherited(file))


@check(
    [
        (False, piped_maguey),
        (False, lambda: copied_maguey("copy.png")),
        (False, lambda: removed(copied_maguey("copy.png"))),
        (False, lambda: removed(copied_maguey("g/repaired.png"))),
        (True, lambda: copied_maguey("g/repaired.png")),
    ],
    ["/dev/stdin", "/dev/fd/0", "/dev/fd/{}", "/proc/self/fd/{}"],
)
def only_where_an_open_picture_is_decides_and_not_its_kind_or_name(kind, name):
    is_in_folder, open_picture = kind
    with open_picture() as file:
        inputs = {"picture": name.format(file.fileno()), "stdin": file, "pass_fds": [file.fileno()]}
        if is_in_folder:
            expect_refused(3, ["would remove your picture"], **inputs)
        else:
            expect_replaced(**inputs)


TOP = Path.cwd()
TABLE = run("--ridge 4 --out new").stdout
assert TABLE.split()[-2:] == ["total", "1,351"]
assert sorted(contents("new")) == [
    "1-amarillo.png", "2-grana.png", "3-verde.png", "4-añil.png", "5-negro.png", "plan.txt"]

for function, picked in CHECKS:
    print(function.__name__, *map(ascii, picked), flush=True)
    os.chdir(tempfile.mkdtemp(dir=TOP))
    shutil.copytree(TOP / "new", "new")
    assert run("--ridge 6 --repair trim --out g").returncode == 0
    function(*picked)
