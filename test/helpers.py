"""What the scripts in this folder share. With no #! line, this isn't run as one of them."""
import contextlib
import os
import plistlib
import subprocess
import tempfile
from pathlib import Path
from plistlib import FMT_BINARY, FMT_XML


def run_checks(*checks):
    """Each check gets an empty folder, so that none can depend on the files that another leaves."""
    for check in checks:
        with tempfile.TemporaryDirectory(dir=".") as folder, contextlib.chdir(folder):
            check()


def run(*arguments, exit_code=0, timeout=120):
    """Runs the built program, $PROGRAM, and checks its exit code."""
    done = subprocess.run([os.environ["PROGRAM"], *arguments], capture_output=True, text=True, timeout=timeout)
    assert done.returncode == exit_code, (arguments, done.returncode, done.stderr)
    return done


def save(path, contents):
    Path(path).parent.mkdir(parents=True, exist_ok=True)
    Path(path).write_bytes(contents)


def load(path):
    return plistlib.loads(Path(path).read_bytes())


def binary(root):
    """plistlib stores equal strings and data once, and so too an array that it's given twice."""
    return plistlib.dumps(root, fmt=FMT_BINARY, sort_keys=False)


def xml(root):
    return plistlib.dumps(root, fmt=FMT_XML, sort_keys=False)


def in_either_format(root, rng):
    try:
        return rng.choice([xml, binary])(root)
    except TypeError:  # XML can't hold a UID.
        return binary(root)


def in_layers(value, rng, chance):
    """Leaves the value inline, or encodes it any number of times. `chance` is that of each further layer."""
    while rng.random() < chance:
        value = in_either_format(value, rng)
    return value


def is_encoded(value):
    return isinstance(value, bytes) and value.startswith((b"bplist00", b"<?xml"))


def without_layers(value):
    return without_layers(plistlib.loads(value)) if is_encoded(value) else value


def layers_of(value):
    """Returns the format of each layer around the value, the outermost first."""
    if not is_encoded(value):
        return []
    return [FMT_BINARY if value.startswith(b"bplist00") else FMT_XML, *layers_of(plistlib.loads(value))]


def typed(value):
    """Gives each leaf as its repr, since Python's == says that True, 1 and 1.0 are equal."""
    if isinstance(value, dict):
        return {key: typed(child) for key, child in value.items()}
    return [typed(item) for item in value] if isinstance(value, list) else repr(value)
