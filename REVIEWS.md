# Reviews

## 2027-01-08, at 6e7a544

I ran the built program against local mirrors, and imported its discs with dash and coreutils 9.1. I tried:
- About 55 odd names as files, folders, sections and split files, and 40 drawn runs of editions with pieces and `--with-script`.
- Mirrors that are down, reset the connection, send junk or gzip, redirect, answer 503 or 429, list a huge size, or share an edition number.
- Links and odd paths for `--inside` and `--out`, two runs at once, and a run after a kill.
- Leftovers on a drive, the operator's own files, and a switch at a terminal.
- 100,000 files, 20,000 changed folders, and 20,000 sections.

I didn't try a power cut, a repository that spans disks, or a real disc or FAT32 drive. I found nothing wrong in how files are divided among discs, or in the two copies.

### Bugs, worst first

Unless it says otherwise, each edition has one section, `main/index`, and the options are `--capacity 1M --with-script`.

**1. A folder with `{}` in its name stops the switch halfway, every time.**
- Input: edition 1 is inside, with `a` and `tpl/{}/x`. Edition 2 changes both. Copy its disc in, and run `switch 2`. A folder named `x{}y` does the same.
- Right: edition 2 is installed, since the path is allowed. Failing that, nothing changes (rule 8 in NOTES.md).
- Seen: exit 1, with "find: Only one instance of {} is supported with -exec ... +". `a` and `main/index` are edition 2's, and `index` is edition 1's. Running it again fails the same way, so the repository stays mixed. A first snapshot with a split file in such a folder fails with that message too.

**2. At a terminal, the switch can exit with 0 and leave two editions mixed.**
- Input: the operator isn't root, and can write to every folder but not to the file `index`, which has mode 0444. Edition 1 has `a` and `gone`. Edition 2 changes `a`, adds `b` and drops `gone`. Copy its disc in, run `switch 2` at a terminal, and answer its question with Enter or `n`.
- Right: it installs edition 2 without asking, or refuses and changes nothing (rule 8). It mustn't report success with the old top index installed.
- Seen: it asks "mv: replace 'index', overriding mode 0444 (r--r--r--)?", and then exits with 0 and says no more. `a` and `main/index` are edition 2's, `index` is edition 1's, and `gone` is still there. `.incoming-2` has been deleted, with the new top index, so a second switch refuses until the disc is copied in again. Answering `y` works.
- I could only run as root. So I dropped its capabilities, as test/read_only.py does, and preloaded a `geteuid` that returns 1000, which is how `mv` tells that it isn't root.

**3. If no temporary file can be written, the disc step overwrites an installed file.**
- Input: 100,000 files are inside, at `pool/some-package-name-N/some-package-name-N_1.0-1_amd64.deb`. Edition 2 changes the one for N = 0. Its drive has a leftover, with other contents, at the path for N = 5. Run the disc step with `TMPDIR=/nonexistent`, which stands for a full or read-only /tmp.
- Right: it exits with 1 and changes nothing, as it does with a working /tmp. Rule 4 says that whatever else is on the drive, the installed edition stays whole.
- Seen: it prints "sort: cannot create temporary file" twice, replaces the installed file with the leftover, and exits with 0. No disc of this snapshot has the lost contents.

**4. With many sections, each step takes minutes.**
- Input: 20,000 sections, `pkg/pN/index`, each listing one tiny file. The top index is about a tenth of its 16 MiB limit. Edition 2 changes one file, so its one disc has 3 files.
- Right: seconds. Checksumming the whole repository takes 1.3 s, and with 100,000 files in one section the two steps take 2 s and 9 s.
- Seen: the disc step took 131 s, and the switch 118 s. A switch that replaces a tiny file in each of 20,000 folders, all in one section, took 83 s.

**5. The switch never finishes if an obsolete file has become a folder inside.**
- Input: edition 1 lists the file `d`, and edition 2 drops it. The operator has replaced `d` with a folder that holds `d/mine`. Copy the disc in, and run `switch 2`.
- Right: it leaves the folder and finishes, or refuses and changes nothing (rule 8).
- Seen: it installs edition 2, and then exits with 123 and "rm: cannot remove 'd': Is a directory". So does each later run, and `.incoming-2` stays. Nothing is lost.

**6. A few allowed paths can't be fetched.**
- Input: both mirrors have all of an edition that lists `p/%2e/x` or `a%2f..%2fb`, spelled just so. `p/%2e%2e` and `p/..;x` do the same.
- Right: it's carried, since NOTES.md allows those paths.
- Seen: the edition is passed over, with "not a valid URL" for each mirror.

**7. `--out c/.` is refused.**
- Input: `--out c/.`, where `c` is new.
- Right: it writes the snapshot in `c`, as it does for `--out c/`.
- Seen: exit 3, with a message about an invalid path that doesn't name it.

### For the owner to decide

I saw each of these. They could hurt a user, though they may be meant.

- **A disc replaces the operator's own file without a word.** With an unlisted `notes` inside, and a new edition that adds `notes`, the disc step overwrote it and exited with 0. README.md says "A disc only adds files", and an own file that clashes with a folder is set aside. Should this one be too?
- **An unreadable `lost+found` on the drive makes the disc step exit with 1 every time.** An ext4 drive has one. The files are copied all the same, and the switch works, but the operator sees only "Permission denied". Should it be skipped?
- **A torn top index with a plain `end` is carried, and then can't be put right.** One with edition 2's `main/index` and edition 1's `docs/index` was written as edition 2. With that inside, the true edition 2 got "Nothing to carry". Should a plain `end` bring a warning, or a different top index under the number that's inside?
- **An import.sh from before `--with-script` copies the two copies into the repository.** It exits with 0, and it replaced an unlisted `import.sh` there. README.md warns of it. Is that enough for operators who have the old one in their home folder?
- **If the import order is too large for its copy, an older edition is written.** With 400 split files and `--max-file 20K`, it passed over edition 2 with the reason, wrote edition 1 and exited with 0. This is the open question in NOTES.md.

These behave as NOTES.md says that the owner has decided:
- One mirror's edition 18446744073709551615 was believed, and then shut out the true one.
- With one mirror down and the other stale, it warned, and exited with 0 and nothing to carry.
- A mirror that sent a byte every 10 s held up the run, though the other had the file.
- With a kept file missing inside, the switch named it and refused.

## 2027-01-08, second review, at e919101

The code hasn't changed since the review above, so its bugs stand. I looked elsewhere, and tried:
- HTTPS mirrors, trusted and not, bodies with no length, Retry-After, brief outages, a file that's replaced while it's fetched, and a top index that's slow or cut short.
- Forms of the URLs, options and sizes, signals, and low limits on open files and on a file's size.
- Names of 255 bytes and more, paths of about 4,000, empty editions, and many files with the same contents.
- A file of 5 GB with README.md's options, 1,000,000 files inside, and 2,000 split files.
- Importing with bash, from a disc inside the repository, from the repository itself, and with two snapshots under way.
- Groups, umasks and immutable files inside.

I didn't try a power cut, a repository that spans disks, or a real disc or FAT32 drive either. No run lost data.

### Bugs, worst first

They're numbered on from those above, and have the same section and options unless it says otherwise.

**8. Replaced and joined files don't get their folder's group, so the readers can be locked out.**
- Input: edition 1 is inside, with `pool/a`. The folders `pool` and `main` and their files have group 1234, which stands for the readers, and those folders are setgid. The top folder isn't. Edition 2 changes `pool/a` and adds `pool/b`. Import it with umask 027.
- Right: `pool/a` has group 1234, like `pool/b`. NOTES.md says that a replaced file "has the owner and permissions of any other that the import adds".
- Seen: exit 0, with no message. `pool/b` has group 1234, but `pool/a` and `main/index` have the importer's group and mode 0640, so group 1234 can no longer read them. The same goes for a new file that came in pieces.

**9. A top index that takes over 30 s to arrive is never read, and the edition is missed.**
- Input: edition 1 is inside and on mirror 2. Mirror 1 has all of edition 2, with 3,000 sections. It sends that top index, of 236 KB, evenly over 40 s, and is never silent for more than 1 s.
- Right: edition 2 is written. NOTES.md says that each try "may be silent for up to 30 s", and that a slow mirror doesn't change the outcome. A section index of that size, sent at that rate, is carried.
- Seen: after 90 s it warns that "the call's timeout (10 s by default) ran out", prints "Nothing to carry", and exits with 0.

**10. With one mirror down, giving up on an edition takes 2 s for each copy of a missing file.**
- Input: `--first`. Mirror 1 has edition 2's indexes, and none of its files yet. It lists `pkg0/LICENSE` to `pkg99/LICENSE`, all with the same contents. Mirror 2 refuses connections.
- Right: it passes over the edition in seconds. If the 100 files all differ, that takes 2 s.
- Seen: it took 221 s, and said nothing of that edition until the end. With 500 copies I stopped it after 300 s. If mirror 2 accepts calls and never answers, each copy adds about 90 s: four copies took 550 s, and four different files 273 s.

**11. An immutable file stops the switch halfway.**
- Input: edition 1 has `a/x` and `z/y`, and edition 2 changes both. Inside, `a/x` has been protected with `chattr +i`. Copy the disc in, and run `switch 2`.
- Right: it names `a/x`, refuses and changes nothing (rule 8), as it does for a folder that it can't write to.
- Seen: exit 1, with mv's "Operation not permitted". `main/index` and `z/y` are edition 2's, and `index` and `a/x` are edition 1's. Running it again fails the same way until the flag is cleared. An immutable `index` also leaves the editions mixed.

**12. One name of over 255 bytes ends every run, with a message that blames the wrong file.**
- Input: `--first`. Mirror 2 has edition 1. Mirror 1 has edition 2, which lists a file named with 90 of `文` and then `.pdf`. That's 274 bytes, which a mirror on Windows or an object store can hold.
- Right: it names that path, passes over edition 2 as one that can't be carried, and writes edition 1. The path is allowed, and nothing is wrong with `--out`.
- Seen: exit 3, with `.work/downloads/2d7116…-1": the path or the operation is invalid`. It doesn't name the listed path or the edition, and a second run does the same. So does a path of 4,061 bytes with shorter names.

**13. The switch says that the right snapshot is for another edition.**
- Input: edition 1 is inside. Editions 1, 2 and 3 each have just `pool/a`, which differs in each, and one file that stays. Copy in the disc of a snapshot of 3 that was made for 1. Import edition 2 in full. Then copy in the disc of a new snapshot of 3, made for 2, and run `switch 3`.
- Right: it installs edition 3, or says to delete `.incoming-3` and copy the disc again, as it does for other mixed discs.
- Seen: the disc step exits with 0. The switch then exits with 1 and "This snapshot wasn't made for the edition that's installed", though it was, and gives no way out.

**14. With many split files, the switch takes minutes.**
- Input: 50,000 tiny files are inside. Edition 2 adds 2,000 files of 12,000 bytes, with `--capacity 1G --max-file 10K`.
- Right: seconds, for 24 MB. Without `--max-file`, the same switch takes 3 s.
- Seen: 137 s. With no other files inside it took 56 s, against 0.4 s.

### For the owner to decide

- **A disc may have names that FAT32 can't hold.** With `--max-file 4095MiB`, `inc/xt_MARK.h`, `inc/xt_mark.h` and `a:b` went on one disc, with no warning. FAT32 takes the first two for one name, and doesn't allow the third. Should the command warn, or README.md give that limit?
- **A stray file in a disc's `.incoming-N/held` blocks the switch, and isn't named.** With a `.DS_Store` there, as a Mac may leave, the disc step exited with 0. The switch said that `.incoming-2` "is incomplete or mixed", and to delete it and copy them all, which would bring that file back. NOTES.md gives the refusal. Should it name the file?
- **Two kinds of sound mirror count as unreadable.** One redirects from http to https, and NOTES.md allows only redirects below its URL. The other ends its top index by closing an HTTPS connection, with no length and no TLS close, though the `end` line's checksum shows that it's whole. With the other mirror stale, each gave a warning, "Nothing to carry" and exit 0. The warnings say to call `web.send_listed` or set `Request.allow_close_delimited`, which an operator can't do. Should those mirrors be read?
