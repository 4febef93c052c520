#!/usr/bin/env python3
"""Replaces earlier results on a real disk, with real links, pipes and processes."""
import os
import plistlib
import shutil
import subprocess
from concurrent.futures import ThreadPoolExecutor
from pathlib import Path

from checks import flatten
from harness import LEFT, RIGHT, load, load_entries, make_font, run, run_tests, save, save_classes, snapshot, start

glyphs, pairs = make_font()
mended = {**pairs, ("Aacute", "V"): -80, ("V", "V"): 5, ("W", "V"): 5}
save("mended", glyphs, mended)


def mend_after_first_run(folder):
    save(folder, glyphs, pairs)
    run(folder)
    shutil.copy("mended/kerning.plist", folder)


def test_same_as_a_first_run():
    save("first", glyphs, mended)
    report = run("first").stdout.splitlines()
    mend_after_first_run("again")
    assert snapshot("again/classes") != snapshot("first/classes")
    assert run("again", "--replace", "--kerning", ".//kerning.plist").stdout.splitlines() == [
        *report[:-1],
        "Replaced groups.plist and kerning.plist in again/classes",
    ]
    assert snapshot("again") == snapshot("first")


def test_own_files_are_never_replaced():
    mend_after_first_run("own")
    mend_after_first_run("outside")
    os.mkdir("own/empty")
    os.symlink("classes", "own/link")
    os.symlink("nowhere", "own/dangling")
    os.symlink("../outside/classes", "own/escaping")
    os.symlink("classes/groups.plist", "own/relative.plist")
    os.symlink(os.path.abspath("own/classes/groups.plist"), "own/absolute.plist")
    before = snapshot("own"), snapshot("outside")
    for out in "kerning.plist", "empty", "link", "dangling", "escaping":
        assert "won't replace" in run("own", "--replace", "--out", out, exit_code=2).stderr
    for groups in "classes/groups.plist", "link/groups.plist", "relative.plist", "absolute.plist":
        assert "which this run reads" in run("own", "--replace", "--groups", groups, exit_code=2).stderr
    assert (snapshot("own"), snapshot("outside")) == before


def test_edited_or_unmarked_result():
    mend_after_first_run("edited")
    path = Path("edited/classes/kerning.plist")
    written = path.read_bytes()
    for contents in written.replace(b"-80", b"-75", 1), plistlib.dumps(plistlib.loads(written), sort_keys=False):
        path.write_bytes(contents)
        before = snapshot("edited")
        assert "--replace" not in run("edited", exit_code=2).stderr
        assert "edited/classes: kerning.plist" in run("edited", "--replace", exit_code=2).stderr
        run("edited", "--kerning", "classes/kerning.plist", "--groups", "classes/groups.plist", "--dry-run")
        assert snapshot("edited") == before


def test_input_that_is_a_link_to_my_own_file():
    mend_after_first_run("linked")
    os.symlink("kerning.plist", "linked/relative.plist")
    os.symlink(os.path.abspath("linked/kerning.plist"), "linked/absolute.plist")
    for kerning in "relative.plist", "absolute.plist":
        run("linked", "--replace", "--kerning", kerning)


def test_input_that_cannot_be_followed():
    mend_after_first_run("far")
    os.symlink("../far/kerning.plist", "far/mine.plist")
    os.symlink("../far/classes/groups.plist", "far/groups.plist")
    before = snapshot("far")
    assert "groups.plist" in run("far", "--replace", exit_code=2).stderr
    assert snapshot("far") == before

    os.remove("far/groups.plist")
    assert "mine.plist may be in it" in run("far", "--replace", "--kerning", "mine.plist", exit_code=2).stderr


def test_lost_report():
    mend_after_first_run("lost")
    before = snapshot("lost")
    reader, closed_pipe = os.pipe()
    os.close(reader)
    for stdout in closed_pipe, os.open("/dev/full", os.O_WRONLY):
        assert "the report is incomplete" in run("lost", "--replace", stdout=stdout, exit_code=3).stderr
        assert snapshot("lost") == before


def first_run_with_long_report(folder):
    """The report doesn't fit in a pipe, so a run has to wait for its reader."""
    numbers = range(130)
    groups = {f"{prefix}c{i}": [f"g{3 * i + k}" for k in range(3)] for prefix in (LEFT, RIGHT) for i in numbers}
    entries = {(f"{LEFT}c{i}", f"{RIGHT}c{j}"): -50 for i in numbers for j in numbers}
    entries |= {(f"g{3 * i}", f"g{3 * j}"): -20 for i in numbers for j in numbers}
    save_classes(folder, [f"g{i}" for i in range(390)], groups, entries)
    run(folder)


def start_report(folder):
    process = start(folder, "--replace")
    assert process.stdout.readline().startswith("Pairs read:")
    return process


def check_survives(folder, name, contents, message):
    places = [path.parent.name for path in Path(folder).glob(f"*/{name}") if path.read_bytes() == contents]
    assert any(place == "classes" or place in message for place in places), (places, message)


def kept_folder(folder):
    [kept] = Path(folder).glob("kept-" + "[0-9a-f]" * 16)
    return kept


def test_note_saved_before_the_report_is_lost():
    first_run_with_long_report("noted")
    before = snapshot("noted/classes")
    with start_report("noted") as process:
        Path("noted/classes/notes.txt").write_bytes(b"mine")
        process.stdout.close()
        message = process.stderr.read()
    assert process.returncode == 3 and "the report is incomplete" in message
    assert snapshot("noted/classes") == before
    check_survives("noted", "notes.txt", b"mine", message)
    assert message.startswith(f"kernclass: what you saved in noted/classes during this run is in {kept_folder('noted')}\n")


def test_edit_that_is_still_being_written():
    first_run_with_long_report("open")
    with start_report("open") as process, open("open/classes/kerning.plist", "r+b") as file:
        process.stdout.close()
        message = process.stderr.read()
        file.write(b"mine")
        file.truncate()
    assert process.returncode == 3
    check_survives("open", "kerning.plist", b"mine", message)


def test_edit_from_a_shell_inside_the_earlier_result():
    first_run_with_long_report("shell")
    shell = subprocess.Popen("read line; printf mine > kerning.plist", shell=True, cwd="shell/classes", stdin=subprocess.PIPE)
    with start_report("shell") as process:
        shell.communicate(b"\n")
        message = process.communicate()[1]
    assert process.returncode == 3 and "replaced shell/classes, but kept" in message
    check_survives("shell", "kerning.plist", b"mine", message)
    assert message.endswith(f"the earlier result in {kept_folder('shell')}, since you were saving in it\n")


def test_runs_at_once():
    save("busy", glyphs, pairs)
    runs = [start("busy", "--replace") for _ in range(6)]
    verbs = [each.communicate()[0].splitlines()[-1].split()[0] for each in runs]
    assert sorted(verbs) == ["Replaced"] * 5 + ["Wrote"]
    assert [each.returncode for each in runs] == [0] * 6
    assert sorted(os.listdir("busy")) == ["classes", "glyphs.plist", "kerning.plist"]


def test_reading_during_replacements():
    usual = {(left, right): -80 for left in ("A", "Aacute", "Agrave") for right in "VW"}
    looser = {**usual, ("Agrave", "V"): -40, ("Agrave", "W"): -40}
    for folder, kerning in ("racing", usual), ("racing/looser", looser):
        save(folder, ["A", "Aacute", "Agrave", "V", "W"], kerning)
    run("racing")

    def keep_replacing():
        for kerning in ["looser/kerning.plist", "kerning.plist"] * 20:
            run("racing", "--replace", "--kerning", kerning)

    def keep_reading(out):
        options = "--kerning", "classes/kerning.plist", "--groups", "classes/groups.plist", "--out", out
        for _ in range(40):
            done = run("racing", "--replace", *options, exit_code=None)
            if done.returncode != 0:
                assert done.returncode == 2 and "classes/" in done.stderr and not os.path.exists(f"racing/{out}"), done
                continue
            entries = load_entries("racing", f"{out}/kerning.plist")
            assert flatten(load("racing", f"{out}/groups.plist"), entries) in (usual, looser)
            shutil.rmtree(f"racing/{out}")

    with ThreadPoolExecutor() as pool:
        for job in [pool.submit(keep_replacing), pool.submit(keep_reading, "a"), pool.submit(keep_reading, "b")]:
            job.result()


run_tests(globals())
