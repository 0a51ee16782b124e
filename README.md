# snapshot

Captures one coherent edition of a software repository from two mirrors, either of which may be stale, down or halfway through an update. It takes the newest edition that they can complete between them, subtracts what the sealed network already has, and divides the rest among discs.

## Running it

`stet release -o out/snapshot` builds it. Ship the whole of out/.

    snapshot https://one.example/repo https://two.example/repo --first --capacity 4600M --sector 2KiB --max-file 4095MiB --with-script --out carried
    snapshot https://one.example/repo https://two.example/repo --inside carried/edition-6/indexes --capacity 4600M --sector 2KiB --max-file 4095MiB --with-script --out carried

`--inside` is a folder with the indexes of the last edition that was imported in full. `--capacity` is in bytes, with K, M and G for powers of 1,000, or KiB, MiB and GiB for powers of 1,024. By itself it counts only the files' bytes. With `--sector`, which has the same units, what has to fit is the disc's load:
- each file's size, rounded up to whole sectors,
- one more sector for each file, even an empty one,
- and two sectors for each folder on that disc, apart from its top.

That includes the stamps, the lists and the hidden folders. The load is an estimate, which leaves out the file system's fixed header, so leave room for that.

A file that's too large for a disc is carried in pieces, which use up the room that the whole files leave. So is one that's larger than `--max-file`, which is optional, has the same units, and is meant for FAT32 drives. With it, no file on a disc is larger. Only the top index, a line of a list and an empty file can't be split, and an edition is passed over if one of those doesn't fit. `--out` needs room for each split file twice while it's cut.

With `--with-script`, the top of the first disc also has import.sh and import-order.txt, so the discs are all that has to be carried. Those two copies count toward that disc's capacity, its load and `--max-file`, and take about 26 KB with a short import order. They can't be split, and an edition is passed over if they don't fit. The summary line and the import order don't count them.

| In carried/edition-7/ | |
|-|-|
| disc-001/, disc-002/ … | Burn the contents of each, hidden folders included. |
| import-order.txt | The steps to follow inside, which discs have each split file, and the spare room that the switch needs. Without `--with-script`, print it. |
| import.sh | The script that takes those steps. |
| obsolete.txt | The files to delete afterward. The discs carry a copy, within their capacity. |
| indexes/ | The next run's `--inside`, once this snapshot has been imported. |

| Exit code | |
|-|-|
| 0 | It wrote a snapshot, or no mirror that answered has a newer edition. It prints which. |
| 1 | No newer edition can be completed, or neither top index can be read. |
| 2 | An argument is wrong, or the indexes in `--inside` are missing, mixed or torn. |
| 3 | `--out` can't be written, is in use, or already has that edition. |

Each edition that it passes over is named on standard error, with the reason.

## The repository

The top index is the file `index` at a mirror's URL. It lists the section indexes, and a higher number is a newer edition.

    edition 7
    SHA256 SIZE main/index
    SHA256 SIZE docs/index
    end SHA256

The last line has the checksum of every byte before that line. If it doesn't match, the top index can't be read, and in `--inside` that's exit 2. A plain `end` is believed too, but then **a top index that's read while it's overwritten can mix two editions,** and nothing notices.

A section index has just a `SHA256 SIZE PATH` line for each file. Checksums are in hex, sizes in bytes, and all paths start at the top of the repository.

## Importing

A disc only adds files. Indexes, pieces, and files that replace others, wait in a folder such as `.incoming-7` until every disc is in, so the old edition stays whole wherever the import stops.

Each snapshot comes with [import.sh](src/import.sh), which needs GNU's tools (coreutils 8.30 or later) and flock. With `--with-script`, copy it from the first disc to your home folder, or run it from that disc. Otherwise it isn't on the discs, so carry it in once, and again when it changes. Keep it outside the repository. At the top of the repository, copy in each disc from where it's mounted, and then switch to the new edition:

    sh ~/import.sh disc /media/disc
    sh ~/import.sh switch 7

The disc step leaves the two copies on the first disc, which it knows by the empty file `.incoming-7/with-script`. An import.sh from before that option would take them for leftovers on the drive. If the edition has its own `import.sh` or `import-order.txt`, that waits in `.incoming-7`, and the switch installs it.

Both steps exit with 1, and change nothing, unless the installed top index is the one that the snapshot was made for and none of the files that they use is reached by a symbolic link. The switch also refuses if a list of what to delete is incomplete, if it finds another snapshot's files waiting, or if any file of the new edition is missing or damaged, as after a missed disc. To find out, it reads the whole edition, including the files that were inside already. It refuses too, and names each one, if it would have to change a folder that it can't write to.

A step that can't finish one of its checks exits with 1 and changes nothing too, as when it can't read a folder on the drive or has no room for temporary files. A large repository needs those, and `TMPDIR` says where they go. Neither step ever asks a question.

Once it has checked everything, the switch joins the split files in `.incoming-7`, one at a time, so it needs as much spare room as the largest has bytes. If it can't write one, it names it and exits with 1, having changed nothing outside that folder. Make room, and run it again. If a piece is missing or damaged, it refuses and names the file. For a damaged piece it also names the disc to copy in again. If discs that were cut for different capacities have been mixed, it may ask you to delete `.incoming-7` and copy one set again.

A piece is named `piece.POSITION.START.DISC.SHA256`. POSITION is where its file is first listed, counting from 1 through the top index's entries and then each section's. START is its offset in that file, and the checksum is its own.

The disc step copies whatever else is on the drive too. But it refuses, and names each path, if that would replace or set aside a file or an index of the installed edition, or if the drive has anything named `index` at its top.

A file that the installed edition doesn't list is never overwritten with other contents. The step that needs its path moves it into `.incoming-strays`, and names it. So it does where a folder has to go there, or where the file is in a folder that becomes a file. The import can't tell whose a file is, so what an abandoned or cut-short import left may go there too. Look through that folder, and delete what you don't need.

Each file that's installed gets the group of a new file in its folder: the folder's if that's setgid, and otherwise the importer's. If the importer isn't allowed to give it that group, the step finishes, but warns and names the folder. Access control lists aren't handled, so a replaced or joined file doesn't get its folder's default list.

A step waits for any other that's still running in the repository. If either is cut short, run it again. Do that at once for the switch, which isn't atomic: until it has moved the top index, the repository may have parts of both editions. Once that edition is installed, the switch only finishes tidying up.

In a repository that spans disks, a switch that's killed may leave part of a joined file at its path until it's run again.

## Limits

- The disc step refuses a drive with a folder that it can't read, such as ext4's `lost+found`. Remove that folder, or make it readable.
- On a file system that passes a folder's group on without the setgid bit, as with `grpid`, make the folders setgid all the same. Otherwise replaced and joined files get the importer's group, with no warning.

## What's proved, and what's tested

The proofs cover reading the indexes, and the plan that says what goes on each disc. **Writing the discs and importing them are only tested.** So it's proved that the plan lets an import stop after any disc, but not that import.sh keeps the repository whole. Nor is it proved that a good edition is ever accepted.

In this section:
- A file is *inside* if the indexes in `--inside` list it.
- The *copies* are import.sh and import-order.txt on the first disc.
- The *lists* are the two that tell the switch what to delete.
- The *stamps* are empty files on each disc, which tell import.sh what snapshot it's from.

**Proved of reading the indexes,** whether they're a mirror's or those in `--inside`:
- An edition's number, sections and files are exactly those in its indexes' text. No line is dropped, and no file is added.
- Its section indexes are exactly those that its top index lists, by path, size and checksum.
- Its top index ends with the checksum of every byte before that line, or with a plain `end`, which vouches for nothing.
- None of its paths is empty or absolute, has a `.` or `..` part, or is both a file and a folder.

**Proved of the plan:**
- **It follows the options.** It's made for the edition in `--inside`, or for none with `--first`, and for the given `--capacity`, `--sector`, `--max-file` and `--with-script`.
- **It never goes back.** Its edition is newer than the one inside.
- **Every disc fits.** Its bytes are within the capacity, and with `--sector` so is its load. Nothing on it is larger than `--max-file`.
- **No disc disturbs what's inside.** No whole file or list lands on a file or folder that's inside, below such a file, or at the path of a new index.
- **Nothing is missing.** Every file of the new edition is inside with the same contents, is whole on a disc, or is split.
- **Nothing is extra.** Besides the copies, lists and stamps, the discs have only the edition's new and changed files. Each is carried once, either whole or in pieces. No two whole files or lists have the same path.
- **Pieces are exact.** Each byte of a split file is in exactly one piece, and the pieces have nothing else. The top index and empty files are never split. Without `--sector`, a file is split only if it's larger than the capacity or `--max-file`.
- **The lists are exact, and are on the discs.** One names the paths that are a file in one edition and a folder in the other. The other names the obsolete files, which the new edition has dropped, unless the first list already covers them.
- **Deleting loses nothing that's needed.** No file or folder of the new edition is called obsolete. If a file of the new edition is at or below a path in the first list, it waits for the switch, whole or in pieces.
- **The copies have room.** With `--with-script`, the first disc keeps enough room for them, and no whole file or list on any disc is at or below their paths. No other disc keeps such room, and without the option none does.

**Checked on every run:** each download's size and checksum, each joined file's checksum before its pieces are deleted, and all that import.sh checks above. So is the import order's size: if it outgrows its room, the discs are filled again with more.

**Only tested:**
- Parsing the arguments and their units, loading the indexes' text, splitting the lists into parts that fit a disc, and finding and accepting the newest edition that can be completed.
- Which files are split with `--sector`, and that a disc is added for pieces only when the others are full.
- Cutting and naming the pieces, and putting them beside the stamps.
- Writing the copies, that they're the same as those beside the discs, and that little room is wasted on them.
- Writing the plan's folders and lists, the discs' stamps, import-order.txt and the obsolete.txt beside it, and that a written disc has no more load than the plan's. Simulated crashes, power cuts, failing disks and failing mirrors test that a snapshot is whole or absent, and that a run that's killed while it cuts a file doesn't fetch it again.
- All of import.sh. The scripts in test/ run it on the built program's discs. They need Python, a C compiler and, as root, setpriv. The one for groups only runs as root. They try:
  - Random editions, files under the copies' names, and the script run from the first disc.
  - Discs in any order, missed discs, leftovers on a reused drive, damaged files and pieces, and discs that were cut for another capacity.
  - The wrong installed edition, hard and symbolic links, the operator's own files and folders, and an abandoned import followed by a later one.
  - Folders that the importer can't write to, and a switch that can't write a byte or a joined file.
  - Paths with every sign in them, read-only files at a terminal, and setgid folders whose groups the importer is or isn't in.
  - No room for temporary files, and the steps' programs and forks failing one at a time. test/ tries a sample of those, and slow/failing_everywhere.py tries them all.
  - An import that's killed or paused at each copy, rename and removal, and then run again. The kills also test that a split file is whole or absent, that the files' bytes stay within the spare room, and that no unlisted file's contents are lost.

A power cut during an import isn't tested, though the switch syncs between its steps. Nor is a repository that spans several disks.
