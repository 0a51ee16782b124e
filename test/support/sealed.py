"""Two real HTTP mirrors, the built program, and a sealed repository to import its discs into."""
import functools
import hashlib
import http.server
import math
import os
import random
import re
import shutil
import subprocess
import tempfile
import threading
from pathlib import Path


class Handler(http.server.SimpleHTTPRequestHandler):
    protocol_version = "HTTP/1.1"
    disable_nagle_algorithm = True

    def log_message(self, *_):
        pass


class Server(http.server.ThreadingHTTPServer):
    request_queue_size = 64


def serve(folder):
    server = Server(("127.0.0.1", 0), functools.partial(Handler, directory="."))
    threading.Thread(target=server.serve_forever, daemon=True).start()
    return f"http://127.0.0.1:{server.server_port}/{folder}"


@functools.cache
def mirrors():
    """The URLs of the folders that `publish` fills."""
    return [serve("one"), serve("two/")]


COPIES = ["import.sh", "import-order.txt"]

# Permissions bind this shell, even for root.
IS_ROOT = os.geteuid() == 0
UNPRIVILEGED = ["setpriv", "--bounding-set=-all", "--inh-caps=-all", "sh"] if IS_ROOT else ["sh"]


@functools.cache
def library(name):
    """Builds the C file with that name, and returns a path for LD_PRELOAD."""
    built = Path(f"{name}.so").resolve()
    subprocess.run(["cc", "-shared", "-fPIC", "-o", built, Path(__file__).with_name(f"{name}.c"), "-ldl"], check=True)
    return str(built)


def listing(files):
    lines = (f"{hashlib.sha256(data).hexdigest()} {len(data)} {path}\n" for path, data in files.items())
    return "".join(lines).encode()


def edition(number, **sections):
    tree = {f"{name}/index": listing(files) for name, files in sections.items()}
    tree["index"] = b"edition %d\n%send\n" % (number, listing(tree))
    for files in sections.values():
        tree.update(files)
    return tree


def publish(folder, tree):
    shutil.rmtree(folder, ignore_errors=True)
    add_files(folder, tree)


def add_files(folder, tree):
    for path, data in tree.items():
        Path(folder, path).parent.mkdir(parents=True, exist_ok=True)
        Path(folder, path).write_bytes(data)


def read_tree(folder):
    return {str(p.relative_to(folder)): p.read_bytes() for p in folder.rglob("*") if p.is_file()}


def folders_above(paths):
    return {str(folder) for path in paths for folder in Path(path).parents} - {"."}


def load_of(disc, sector):
    return sector * sum(2 if p.is_dir() else math.ceil(p.stat().st_size / sector) + 1 for p in disc.rglob("*"))


def noise(size, seed=0):
    return random.Random(seed).randbytes(size)


def new_folder():
    return Path(tempfile.mkdtemp(dir=".")).resolve()


def drive_with(disc, leftovers):
    drive = shutil.copytree(disc, new_folder() / "drive")
    add_files(drive, leftovers)
    return drive


def named_in(reason):
    """The paths that import.sh gave above its reason for refusing."""
    return {line.removeprefix("./") for line in reason.splitlines()[:-1]}


class Snapshot:
    """What the program writes for the mirrors as they are now. `base` is the Snapshot inside."""

    def __init__(self, base, capacity, sector=None, max_file=None, with_script=False):
        out = new_folder()
        inside = ["--inside", base.folder / "indexes"] if base else ["--first"]
        command = [os.environ["PROGRAM"], *mirrors(), *inside, "--capacity", str(capacity), "--out", out]
        if sector:
            command += ["--sector", str(sector)]
        if max_file:
            command += ["--max-file", str(max_file)]
        if with_script:
            command += ["--with-script"]
        self.summary = subprocess.check_output(command, timeout=500, text=True)

        [self.folder] = out.iterdir()
        self.number = self.folder.name.removeprefix("edition-")
        self.order = (self.folder / "import-order.txt").read_text()
        self.discs = [self.folder / name for name in re.findall(r"contents of (disc-\d+)", self.order)]
        self.split = re.findall(r"^(.*) is in pieces on ", self.order, re.M)
        self.obsolete = (self.folder / "obsolete.txt").read_text().splitlines()
        for disc in self.discs:
            sizes = [len(data) for data in read_tree(disc).values()]
            assert sum(sizes) <= capacity and max(sizes) <= (max_file or capacity), disc
            assert not sector or load_of(disc, sector) <= capacity, disc

        self.with_script = with_script
        self.script = (self.discs[0] if with_script else self.folder) / "import.sh"
        if with_script:
            for name in COPIES:
                assert (self.discs[0] / name).read_bytes() == (self.folder / name).read_bytes()
                assert not any((disc / name).exists() for disc in self.discs[1:])
        for disc in self.discs:
            sizes = [len(data) for data in self.imported_from(disc).values()]
            assert f"{disc.name} in ({len(sizes):,} files, {sum(sizes):,} bytes)" in self.order, disc

    def imported_from(self, disc):
        return {path: data for path, data in read_tree(disc).items() if not (self.with_script and path in COPIES)}


def snapshot_of(tree, base, capacity=2000, sector=None, max_file=None, with_script=False):
    publish("one", tree)
    publish("two", tree)
    return Snapshot(base, capacity, sector, max_file, with_script)


class Repository:
    """The repository inside. Its methods check the rules after each step that they take."""

    shell = ["sh"]

    def __init__(self, tree=None):
        self.folder = new_folder()
        if tree:
            publish(self.folder, tree)

    @classmethod
    def clone_of(cls, other):
        clone = cls()
        shutil.copytree(other.folder, clone.folder, symlinks=True, dirs_exist_ok=True)
        return clone

    def files(self):
        return read_tree(self.folder)

    def folders(self):
        return {str(p.relative_to(self.folder)) for p in self.folder.rglob("*") if p.is_dir()}

    def set_aside(self):
        """What's in .incoming-strays, without the folder that's made there for each move."""
        return {path.split("/", 1)[1]: data for path, data in read_tree(self.folder / ".incoming-strays").items()}

    def installed(self):
        """The indexes that are installed and the files that they list, which have to be as listed."""
        files = self.files()

        def listed_in(index):
            lines = re.findall(r"^(\w{64}) (\d+) ([^\r\n]+)", files[index].decode("utf-8-sig"), re.M)
            for checksum, size, path in lines:
                assert path in files, f"{index} points at {path}, which is missing"
                found = (hashlib.sha256(files[path]).hexdigest(), len(files[path]))
                assert found == (checksum.lower(), int(size)), f"{path} isn't as {index} lists it"
            return [path for _, _, path in lines]

        if "index" not in files:
            return {}
        sections = listed_in("index")
        paths = ["index", *sections, *(path for section in sections for path in listed_in(section))]
        return {path: files[path] for path in paths}

    def check_is_just(self, tree):
        """It has those files and no others, and no empty folder."""
        assert (self.files(), self.folders()) == (tree, folders_above(tree))

    def run(self, snapshot, *arguments, **options):
        command = [*self.shell, snapshot.script, *arguments]
        return subprocess.run(
            command, cwd=self.folder, capture_output=True, text=True, timeout=500, **options
        )

    def copy(self, snapshot, discs):
        installed, before = self.installed(), self.files()
        for disc in discs:
            run = self.run(snapshot, "disc", disc)
            assert run.returncode == 0, run
            now = self.files()
            assert installed.items() <= now.items(), f"{disc} changed an installed file"
            arrived = [path for path in now.keys() - before.keys() if not path.startswith(".incoming-")]
            assert not any(path.endswith("index") for path in arrived), f"{disc} installed an index"

    def switch(self, snapshot):
        run = self.run(snapshot, "switch", snapshot.number)
        assert (run.returncode, run.stderr) == (0, ""), run
        return run

    def finish(self, snapshot, discs):
        self.copy(snapshot, discs)
        self.switch(snapshot)

    def refuses(self, snapshot, *arguments):
        """Expects import.sh to change nothing, and returns its reason."""
        before = self.files(), self.folders()
        run = self.run(snapshot, *arguments)
        assert run.returncode == 1 and "Nothing was changed" in run.stderr, run
        assert (self.files(), self.folders()) == before
        return run.stderr
