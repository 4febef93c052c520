"""How the scripts set up a font, start the built program and look at its files. checks.py judges what it wrote."""
import os
import plistlib
import subprocess
import sys
from pathlib import Path

PROJECT = Path(__file__).resolve().parent.parent

sys.dont_write_bytecode = True
sys.path.insert(0, str(PROJECT / "sample"))
from make_font import SLIPS, make_font, save

LEFT, RIGHT = "public.kern1.", "public.kern2."


def start(folder, *options, stdout=subprocess.PIPE):
    """Starts the program on a font, and returns its process at once."""
    command = [os.environ["PROGRAM"], "--folder", folder, *options]
    return subprocess.Popen(command, stdout=stdout, stderr=subprocess.PIPE, text=True)


def run(folder, *options, exit_code=0, stdout=subprocess.PIPE, timeout=None):
    """Runs the program to its end. With `exit_code=None`, it's for the caller to check the code."""
    with start(folder, *options, stdout=stdout) as process:
        try:
            output = process.communicate(timeout=timeout)
        except subprocess.TimeoutExpired:
            process.kill()
            raise

    done = subprocess.CompletedProcess(process.args, process.returncode, *output)
    assert exit_code in (None, done.returncode), done
    return done


def save_classes(folder, glyphs, groups, entries):
    save(folder, glyphs, entries)
    Path(folder, "groups.plist").write_bytes(plistlib.dumps(groups, sort_keys=False))


def load(folder, name):
    return plistlib.loads(Path(folder, name).read_bytes())


def load_entries(folder, name):
    """Reads a kerning file into the form that `save` takes."""
    return {(left, right): units for left, row in load(folder, name).items() for right, units in row.items()}


def snapshot(folder, with_stamps=False):
    """Everything in the folder, by its path there. The stamps also show a file that was rewritten or moved and put back."""

    def state(path):
        contents = path.is_file() and path.read_bytes()
        return (path.lstat().st_ino, path.lstat().st_ctime_ns, contents) if with_stamps else contents

    return {path.relative_to(folder): state(path) for path in Path(folder).rglob("*")}


def run_tests(names):
    """Calls each function whose name begins with test_, in order. A script passes its `globals()`."""
    for name, test in list(names.items()):
        if name.startswith("test_"):
            test()
