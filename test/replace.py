#!/usr/bin/env python3
"""Plans the maguey again into the folder of an earlier plan, on a real disk."""
import itertools
import os
import shutil
import subprocess
from pathlib import Path

EXAMPLE = Path(__file__).resolve().parent.parent / "example"
G = Path("g")


def run(options, picture=EXAMPLE / "maguey.png", inks=EXAMPLE / "inks.txt", **process):
    command = [os.environ["PROGRAM"], picture, inks, *options.split()]
    return subprocess.run(command, capture_output=True, text=True, timeout=60, **process)


def set_up():
    shutil.rmtree(G, ignore_errors=True)
    assert run("--ridge 6 --repair trim --out g").returncode == 0


def contents(folder):
    return {path.name: path.is_file() and path.read_bytes() for path in Path(folder).iterdir()}


def expect_replaced(**inputs):
    result = run("--ridge 4 --out g --replace", **inputs)
    assert (result.returncode, result.stdout, result.stderr) == (0, TABLE, ""), result
    assert contents(G) == contents("new") and not list(Path().glob(".partial*"))


def expect_refused(code, words, options="--ridge 4 --out g --replace", **inputs):
    before = contents(G), contents(".")
    result = run(options, **inputs)
    assert (result.returncode, result.stdout) == (code, ""), result
    assert all(word in result.stderr for word in words) and result.stderr.count("\n") == 1, result
    assert (contents(G), contents(".")) == before


def expect_named(name):
    expect_refused(3, ["isn't an earlier plan", name])


def piped_maguey():
    return subprocess.Popen(["cat", EXAMPLE / "maguey.png"], stdout=subprocess.PIPE).stdout


def inherited(file):
    """Names an open file as the picture, as a shell does for <(...)."""
    return {"picture": f"/dev/fd/{file.fileno()}", "pass_fds": [file.fileno()]}


TABLE = run("--ridge 4 --out new").stdout
assert TABLE.split()[-2:] == ["total", "1,351"]
assert sorted(contents("new")) == [
    "1-amarillo.png", "2-grana.png", "3-verde.png", "4-añil.png", "5-negro.png", "plan.txt"]

set_up()
assert {"3-añil.png", "4-verde.png", "repaired.png", "changes.png"} < set(contents(G))
expect_replaced()
expect_replaced()

set_up()
(G / "2-grana.png").unlink()
expect_replaced()

for name, start, ink in itertools.product(["añil", "an\u0303il"], ["", "\ufeff"], ["añil", "an\u0303il"]):
    set_up()
    (G / "3-añil.png").rename(G / f"3-{name}.png")
    text = (G / "plan.txt").read_text()
    (G / "plan.txt").write_text(start + text.replace("añil", ink))
    expect_replaced()

# A guide that's there twice, with its accent stored both ways, is removed twice.
set_up()
shutil.copy(G / "3-añil.png", G / "3-an\u0303il.png")
assert {"3-añil.png", "3-an\u0303il.png"} < set(contents(G))
expect_replaced()

for name in ["3-anil.png", "3-Añil.png"]:
    set_up()
    (G / "3-añil.png").rename(G / name)
    expect_named(name)

set_up()
(G / "notes.txt").write_text("Buy ink")
(G / "1-proof.png").touch()
expect_named("1-proof.png")

set_up()
(G / "scans").mkdir()
expect_named("scans")

set_up()
(G / "plan.txt").write_text("Buy ink")
expect_named("plan.txt")
(G / "plan.txt").unlink()
expect_named("plan.txt")

set_up()
Path("strict").write_bytes((EXAMPLE / "inks.txt").read_bytes().replace(b" covers all", b""))
expect_refused(1, ["no order"], inks="strict")
expect_refused(3, ["it's already there"], "--ridge 4 --out g")
expect_refused(3, ["it's already there"], "--ridge 4 --out . --replace", cwd=G)

set_up()
expect_refused(3, ["it's already there"], "--ridge 4 --out ../g", cwd=G)
expect_refused(3, ["run it from outside"], "--ridge 4 --out ../g --replace", cwd=G)
shutil.rmtree(G)
G.mkdir()
expect_refused(3, ["run it from outside"], "--ridge 4 --out ../g", cwd=G)
expect_refused(3, ["run it from outside"], "--ridge 4 --out ../g --replace", cwd=G)

# The working folder is kept however it's reached, and however --out spells it.
os.symlink(".", "here")
for is_empty in [True, False]:
    if not is_empty:
        set_up()
    inode = G.stat().st_ino
    for cwd in [G, "here/g"]:
        for out in ["../g/", "./../new/../g", "../here/g", G.resolve(), Path("here/g").absolute()]:
            expect_refused(3, ["run it from outside"], f"-r4 --out {out} --replace", cwd=cwd)
            words = "run it from outside" if is_empty else "it's already there"
            expect_refused(3, [words], f"-r4 --repair trim --out {out}", cwd=cwd)
    for out in [".", "../g/."]:
        expect_refused(3, ["it's already there"], f"-r4 --out {out} --replace", cwd=G)
    assert G.stat().st_ino == inode

# Every other refusal comes first.
INSIDE = {"options": "-r4 --out ../g --replace", "cwd": G}
expect_refused(1, ["no order"], inks="../strict", **INSIDE)
expect_refused(2, ["PNG"], picture="plan.txt", **INSIDE)
expect_refused(2, ["PNG"], "-r2 --out . --replace", picture="plan.txt", cwd=G)
expect_refused(3, ["would remove your picture"], picture="repaired.png", **INSIDE)
(G / "scans").mkdir()
expect_refused(3, ["scans doesn't belong"], **INSIDE)
expect_refused(3, ["scans doesn't belong"], "-r4 --out ../../g --replace", cwd=G / "scans")

# Only an ordinary file belongs, whatever its name.
for name in ["plan.txt", "2-grana.png"]:
    for make in [os.mkdir, os.mkfifo, lambda path: path.symlink_to(f"../new/{name}")]:
        set_up()
        (G / name).unlink()
        make(G / name)
        expect_named(name)

set_up()
(G / os.fsdecode(b"caf\xe9")).touch()
expect_named("caf")

# The picture is kept however it's reached. A hard link outlives the folder.
set_up()
os.symlink("g/repaired.png", "soft.png")
os.symlink("g", "latest")
os.link("g/repaired.png", "hard.png")
for picture in ["g/repaired.png", "soft.png", "latest/repaired.png"]:
    expect_refused(3, ["would remove your picture"], picture=picture)
before = Path("hard.png").read_bytes()
assert run("--ridge 4 --out g --replace", picture="hard.png").returncode == 0
assert Path("hard.png").read_bytes() == before

# A picture that comes through a pipe is in no folder.
set_up()
command = [os.environ["PROGRAM"], "/dev/stdin", EXAMPLE / "inks.txt", "-r4", "-og", "--replace"]
subprocess.check_output(command, input=(EXAMPLE / "maguey.png").read_bytes(), timeout=60)
assert contents(G) == contents("new")

set_up()
with piped_maguey() as pipe:
    expect_replaced(**inherited(pipe))

set_up()
expect_replaced(picture="/dev/fd/0", stdin=piped_maguey())

set_up()
(G / "notes.txt").write_text("Buy ink")
expect_refused(3, ["notes.txt"], picture="/dev/fd/0", stdin=piped_maguey())
with piped_maguey() as pipe:
    expect_refused(3, ["notes.txt"], **inherited(pipe))

set_up()
expect_refused(2, ["PNG"], picture="/dev/fd/0", input="not a picture\n")
with open(G / "repaired.png") as file:
    expect_refused(3, ["would remove your picture"], **inherited(file))


def copied_maguey(path):
    return open(shutil.copy(EXAMPLE / "maguey.png", path))


def removed(file):
    os.remove(file.name)
    return file


# Only where a picture is decides whether it stops a replacement, and not its kind or its name.
for is_in_folder, open_picture in [
    (False, piped_maguey),
    (False, lambda: copied_maguey("copy.png")),
    (False, lambda: removed(copied_maguey("copy.png"))),
    (False, lambda: removed(copied_maguey("g/repaired.png"))),
    (True, lambda: copied_maguey("g/repaired.png")),
]:
    for name in ["/dev/stdin", "/dev/fd/0", "/dev/fd/{}", "/proc/self/fd/{}"]:
        set_up()
        with open_picture() as file:
            inputs = {"picture": name.format(file.fileno()), "stdin": file, "pass_fds": [file.fileno()]}
            if is_in_folder:
                expect_refused(3, ["would remove your picture"], **inputs)
            else:
                expect_replaced(**inputs)

set_up()
os.mkfifo("named")
with subprocess.Popen(["timeout", "60", "cp", EXAMPLE / "maguey.png", "named"]):
    expect_replaced(picture="named")
