# Reviews

## 2027-01-08, at 6e7a544

I ran the built program against local mirrors, and imported its discs with dash and coreutils 9.1. I tried:
- About 55 odd names as files, folders, sections and split files, and 40 drawn runs of editions with pieces and `--with-script`.
- Mirrors that are down, reset the connection, send junk or gzip, redirect, answer 503 or 429, list a huge size, or share an edition number.
- Links and odd paths for `--inside` and `--out`, two runs at once, and a run after a kill.
- Leftovers on a drive, the operator's own files, and a switch at a terminal.
- 100,000 files, 20,000 changed folders, and 20,000 sections.

I didn't try a power cut, a repository that spans disks, or a real disc or FAT32 drive. I found nothing wrong in how files are divided among discs, or in the two copies.

### Bugs, worst first

Unless it says otherwise, each edition has one section, `main/index`, and the options are `--capacity 1M --with-script`.

**1. A folder with `{}` in its name stops the switch halfway, every time.**
- Input: edition 1 is inside, with `a` and `tpl/{}/x`. Edition 2 changes both. Copy its disc in, and run `switch 2`. A folder named `x{}y` does the same.
- Right: edition 2 is installed, since the path is allowed. Failing that, nothing changes (rule 8 in NOTES.md).
- Seen: exit 1, with "find: Only one instance of {} is supported with -exec ... +". `a` and `main/index` are edition 2's, and `index` is edition 1's. Running it again fails the same way, so the repository stays mixed. A first snapshot with a split file in such a folder fails with that message too.

**2. At a terminal, the switch can exit with 0 and leave two editions mixed.**
- Input: the operator isn't root, and can write to every folder but not to the file `index`, which has mode 0444. Edition 1 has `a` and `gone`. Edition 2 changes `a`, adds `b` and drops `gone`. Copy its disc in, run `switch 2` at a terminal, and answer its question with Enter or `n`.
- Right: it installs edition 2 without asking, or refuses and changes nothing (rule 8). It mustn't report success with the old top index installed.
- Seen: it asks "mv: replace 'index', overriding mode 0444 (r--r--r--)?", and then exits with 0 and says no more. `a` and `main/index` are edition 2's, `index` is edition 1's, and `gone` is still there. `.incoming-2` has been deleted, with the new top index, so a second switch refuses until the disc is copied in again. Answering `y` works.
- I could only run as root. So I dropped its capabilities, as test/read_only.py does, and preloaded a `geteuid` that returns 1000, which is how `mv` tells that it isn't root.

**3. If no temporary file can be written, the disc step overwrites an installed file.**
- Input: 100,000 files are inside, at `pool/some-package-name-N/some-package-name-N_1.0-1_amd64.deb`. Edition 2 changes the one for N = 0. Its drive has a leftover, with other contents, at the path for N = 5. Run the disc step with `TMPDIR=/nonexistent`, which stands for a full or read-only /tmp.
- Right: it exits with 1 and changes nothing, as it does with a working /tmp. Rule 4 says that whatever else is on the drive, the installed edition stays whole.
- Seen: it prints "sort: cannot create temporary file" twice, replaces the installed file with the leftover, and exits with 0. No disc of this snapshot has the lost contents.

**4. With many sections, each step takes minutes.**
- Input: 20,000 sections, `pkg/pN/index`, each listing one tiny file. The top index is about a tenth of its 16 MiB limit. Edition 2 changes one file, so its one disc has 3 files.
- Right: seconds. Checksumming the whole repository takes 1.3 s, and with 100,000 files in one section the two steps take 2 s and 9 s.
- Seen: the disc step took 131 s, and the switch 118 s. A switch that replaces a tiny file in each of 20,000 folders, all in one section, took 83 s.

**5. The switch never finishes if an obsolete file has become a folder inside.**
- Input: edition 1 lists the file `d`, and edition 2 drops it. The operator has replaced `d` with a folder that holds `d/mine`. Copy the disc in, and run `switch 2`.
- Right: it leaves the folder and finishes, or refuses and changes nothing (rule 8).
- Seen: it installs edition 2, and then exits with 123 and "rm: cannot remove 'd': Is a directory". So does each later run, and `.incoming-2` stays. Nothing is lost.

**6. A few allowed paths can't be fetched.**
- Input: both mirrors have all of an edition that lists `p/%2e/x` or `a%2f..%2fb`, spelled just so. `p/%2e%2e` and `p/..;x` do the same.
- Right: it's carried, since NOTES.md allows those paths.
- Seen: the edition is passed over, with "not a valid URL" for each mirror.

**7. `--out c/.` is refused.**
- Input: `--out c/.`, where `c` is new.
- Right: it writes the snapshot in `c`, as it does for `--out c/`.
- Seen: exit 3, with a message about an invalid path that doesn't name it.

### For the owner to decide

I saw each of these. They could hurt a user, though they may be meant.

- **A disc replaces the operator's own file without a word.** With an unlisted `notes` inside, and a new edition that adds `notes`, the disc step overwrote it and exited with 0. README.md says "A disc only adds files", and an own file that clashes with a folder is set aside. Should this one be too?
- **An unreadable `lost+found` on the drive makes the disc step exit with 1 every time.** An ext4 drive has one. The files are copied all the same, and the switch works, but the operator sees only "Permission denied". Should it be skipped?
- **A torn top index with a plain `end` is carried, and then can't be put right.** One with edition 2's `main/index` and edition 1's `docs/index` was written as edition 2. With that inside, the true edition 2 got "Nothing to carry". Should a plain `end` bring a warning, or a different top index under the number that's inside?
- **An import.sh from before `--with-script` copies the two copies into the repository.** It exits with 0, and it replaced an unlisted `import.sh` there. README.md warns of it. Is that enough for operators who have the old one in their home folder?
- **If the import order is too large for its copy, an older edition is written.** With 400 split files and `--max-file 20K`, it passed over edition 2 with the reason, wrote edition 1 and exited with 0. This is the open question in NOTES.md.

These behave as NOTES.md says that the owner has decided:
- One mirror's edition 18446744073709551615 was believed, and then shut out the true one.
- With one mirror down and the other stale, it warned, and exited with 0 and nothing to carry.
- A mirror that sent a byte every 10 s held up the run, though the other had the file.
- With a kept file missing inside, the switch named it and refused.
