#!/usr/bin/env python3
"""Runs the built program against two real HTTP servers, and imports its discs as README.md says.

FILE_COUNT and LARGE_BYTES set the size of the large edition.
"""
import functools
import hashlib
import http.server
import os
import re
import shutil
import subprocess
import threading
from pathlib import Path

FILE_COUNT = int(os.environ.get("FILE_COUNT", 2000))
LARGE_BYTES = int(os.environ.get("LARGE_BYTES", 40_000_000))
README = (Path(__file__).resolve().parent.parent / "README.md").read_text()
COPY_DISC, SWITCH = re.findall(r"```sh\n(.*?)```", README.split("## Importing")[1], re.DOTALL)
SEALED = Path("sealed")


class Handler(http.server.SimpleHTTPRequestHandler):
    protocol_version = "HTTP/1.1"
    disable_nagle_algorithm = True

    def log_message(self, *_):
        pass


class Server(http.server.ThreadingHTTPServer):
    request_queue_size = 64


def serve(folder):
    server = Server(("127.0.0.1", 0), functools.partial(Handler, directory="."))
    threading.Thread(target=server.serve_forever, daemon=True).start()
    return f"http://127.0.0.1:{server.server_port}/{folder}"


MIRRORS = [serve("one"), serve("two/")]


def listing(files):
    lines = (f"{hashlib.sha256(data).hexdigest()} {len(data)} {path}\n" for path, data in files.items())
    return "".join(lines).encode()


def edition(number, **sections):
    tree = {f"{name}/index": listing(files) for name, files in sections.items()}
    tree["index"] = b"edition %d\n%send\n" % (number, listing(tree))
    for files in sections.values():
        tree.update(files)
    return tree


def publish(folder, tree):
    shutil.rmtree(folder, ignore_errors=True)
    for path, data in tree.items():
        Path(folder, path).parent.mkdir(parents=True, exist_ok=True)
        Path(folder, path).write_bytes(data)


def read_tree(folder):
    return {str(p.relative_to(folder)): p.read_bytes() for p in folder.rglob("*") if p.is_file()}


def run_inside(commands, **variables):
    subprocess.run(["sh", "-ec", commands], cwd=SEALED, env=os.environ | variables, check=True)


def carry(number, expected, capacity, in_the_way=frozenset()):
    """Takes a snapshot and imports it, checking the rules after each disc."""
    base = ["--first"] if number == 1 else ["--inside", f"out/edition-{number - 1}/indexes"]
    options = [*base, "--capacity", str(capacity), "--out", "out"]
    subprocess.run([os.environ["PROGRAM"], *MIRRORS, *options], check=True, timeout=500)

    snapshot = Path(f"out/edition-{number}").resolve()
    before = read_tree(SEALED)
    for disc in re.findall(r"disc-\d+", (snapshot / "import-order.txt").read_text()):
        assert sum(map(len, read_tree(snapshot / disc).values())) <= capacity, disc
        run_inside(COPY_DISC, DISC=str(snapshot / disc))
        now = read_tree(SEALED)
        assert before.items() <= now.items(), f"{disc} changed an installed file"
        arrived = [path for path in now.keys() - before.keys() if not path.startswith(".incoming-")]
        assert not any(path.endswith("index") for path in arrived), f"{disc} installed an index"

    run_inside(SWITCH, EDITION=str(number))
    assert read_tree(SEALED) == expected
    obsolete = (snapshot / "obsolete.txt").read_text().splitlines()
    assert obsolete == sorted(before.keys() - expected.keys() - in_the_way)


SEALED.mkdir()
odd_names = {f"pool/{name}": name.encode() for name in ["a b", "c++", "100%", "%41", "q?#&", "é", "'$x"]}
docs = {"pool/empty": b"", "pool/twin-1": b"twin", "pool/twin-2": b"twin"}
first = edition(1, main={"-rf": b"1", "a": b"1", "b/c": b"1", "x": b"1", "y": b"1"}, odd=odd_names, docs=docs)
publish("one", first)
carry(1, first, 800)

# A file becomes a folder and a folder a file, and the replacements need more than one disc. Each
# mirror has a different half of the update.
second = edition(2, main={"a/d": b"2", "b": b"22", "x": b"x" * 800, "y": b"y" * 800}, docs=docs)
publish("one", first | {path: second[path] for path in ["index", "x"]})
publish("two", second | {"index": first["index"], "x": b"x" * 100})
carry(2, second, 800, in_the_way={"a", "b/c"})

many = {f"pool/{n % 100}/{n}.tar": b"%d " % n * 200 for n in range(FILE_COUNT)}
third = edition(3, main=many, images={"pool/large": b"z" * LARGE_BYTES})
publish("two", third)
carry(3, third, LARGE_BYTES)
