"""Draws a run of editions, imports each with its discs in any order, and abandons some of the imports."""
import itertools
import os
import shutil

from .sealed import Repository, add_files, edition, folders_above, new_folder, read_tree, snapshot_of

# With so few names, a path often comes back with other contents, or as a folder.
NAMES = ["a", "ab", "-b c"]
CONTENTS = [b"", b"1", b"2", b"x" * 400, b"y" * 400]


def clashes(path, others):
    return any(path.startswith(f"{other}/") or other.startswith(f"{path}/") for other in others)


def draw_edition(rng, number, installed, names):
    paths = ["/".join(parts) for depth in (1, 2, 3) for parts in itertools.product(names, repeat=depth)]
    weights = [3 ** -path.count("/") for path in paths]
    sections = {name: {} for name in rng.sample(["main", *names], rng.choice([0, 1, 1, 1, 2, 2]))}
    kept = [(path, data) for path, data in installed.items() if path in paths and rng.random() < 0.5]
    drawn = [(path, rng.choice(CONTENTS)) for path in rng.choices(paths, weights, k=4)]
    taken = [f"{name}/index" for name in sections]
    for path, data in (kept + drawn)[:6]:
        if sections and path not in taken and not clashes(path, taken):
            taken.append(path)
            rng.choice(list(sections.values()))[path] = data
    return edition(number, **sections)


def check_carried(snapshot, tree, installed):
    """Each new file is on one disc or in pieces, and nothing else is but the import's own files."""
    incoming = f".incoming-{snapshot.number}/"
    carried = [
        ("index" if path == f"{incoming}index" else path.removeprefix(f"{incoming}held/"), data)
        for disc in snapshot.discs
        for path, data in snapshot.imported_from(disc).items()
    ]
    files = [(path, data) for path, data in carried if not path.startswith(incoming)]
    split = {}
    pieces = [(path.split(".")[2:4], data) for path, data in carried if path.startswith(f"{incoming}piece.")]
    for (position, _), data in sorted(pieces, key=lambda piece: int(piece[0][1])):
        split[position] = split.get(position, b"") + data
    assert sorted(split.values()) == sorted(tree[path] for path in snapshot.split)
    files += [(path, tree[path]) for path in snapshot.split]
    assert sorted(files) == sorted(tree.items() - installed.items())


def check_switch(sealed, snapshot, tree, installed):
    """The switch loses no file that is neither edition's, and sets none of theirs aside."""

    def unlisted(listed):
        paths = {path for path, data in sealed.files().items() if path not in listed and tree.get(path) != data}
        incoming = f".incoming-{snapshot.number}/"
        return {(sealed.folder / path).stat().st_ino for path in paths if not path.startswith(incoming)}

    before, set_aside = unlisted(installed), len(read_tree(sealed.folder / ".incoming-strays"))
    said = sealed.switch(snapshot).stdout
    assert unlisted({}) == before
    assert (".incoming-strays" in said) == (len(read_tree(sealed.folder / ".incoming-strays")) > set_aside)


def import_drawn_editions(rng, media, names=NAMES):
    """Each of `media` is a capacity, a sector's size and a limit on each file, and may go on to ask for the script."""
    sealed, base, installed = Repository(), None, {}
    strays = set()  # what the abandoned imports copied in
    own_folders = set()  # empty ones that the operator made
    own_files = set()
    for number in range(7, 13):
        tree = draw_edition(rng, number, installed, names)
        snapshot = snapshot_of(tree, base, *rng.choice(media))
        check_carried(snapshot, tree, installed)
        dropped = installed.keys() - tree.keys()
        assert snapshot.obsolete == sorted(path for path in dropped if not clashes(path, tree))

        own = f"{rng.choice(['.', *sorted(folders_above(installed))])}/own-{number}".removeprefix("./")
        (sealed.folder / own).mkdir()
        own_folders.add(own)
        mine = {f"{folder}/mine-{number}": b"1" for folder in sorted(folders_above(installed)) if rng.random() < 0.3}
        add_files(sealed.folder, mine)
        own_files |= mine.keys()

        # An import never writes into a file that's there, so its other names keep what they had.
        before = sealed.files()
        backup = shutil.copytree(sealed.folder, new_folder() / "backup", copy_function=os.link)

        discs = rng.sample(snapshot.discs, len(snapshot.discs))
        pause = rng.randint(1, len(discs))
        sealed.copy(snapshot, discs[:pause])
        if discs[pause:] and not strays:  # A stray could stand in for a missed file.
            sealed.refuses(snapshot, "switch", snapshot.number)
        if rng.random() < 0.4:
            strays |= {path for disc in discs[:pause] for path in snapshot.imported_from(disc)}
        else:
            sealed.copy(snapshot, discs[pause:])
            check_switch(sealed, snapshot, tree, installed)
            base, installed = snapshot, tree
            strays -= tree.keys()

        assert sealed.installed() == installed
        assert read_tree(backup) == before
        unlisted = sealed.files().keys() - installed.keys() - own_files
        assert all(path in strays or path.startswith(".incoming-strays/") for path in unlisted)

        # The only folders that go are those that were left empty, or that a file has replaced.
        files = sealed.files()
        own_folders = {own for own in own_folders if not clashes(own, files)}
        expected = own_folders | folders_above([*own_folders, *files])
        assert all(folder.startswith(".incoming-strays") for folder in sealed.folders() ^ expected)
