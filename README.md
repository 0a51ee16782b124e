# snapshot

This command carries a software repository into a sealed network, which only receives software on discs.

It reads two mirrors, either of which may be stale, down or halfway through an update, and takes the newest edition that they can complete between them. It subtracts what the sealed network already has, and divides the rest among discs. The result is a *snapshot*. Inside, the script import.sh copies in each disc and then switches to the new edition. The old edition stays whole until that switch, so an import can stop after any disc.

## An example

This runs on one machine, and needs Python for the mirror. At the top of this project, build the command and move to an empty folder:

```sh
stet build
snapshot=$PWD/tmp/main
cd "$(mktemp -d)"
```

In the same shell, make a tiny repository and serve it. `publish` writes its indexes, and one server stands in for both mirrors.

```sh
publish() (
  cd mirror
  entry() { echo "$(sha256sum <"$1" | cut -c -64) $(wc -c <"$1") $1"; }
  for file in pool/*; do entry "$file"; done >main/index
  { echo "edition $1"; entry main/index; } >index
  echo "end $(sha256sum <index | cut -c -64)" >>index
)

mkdir -p mirror/main mirror/pool
echo one >mirror/pool/greeting
echo old >mirror/pool/retired
publish 1

python3 -m http.server 8000 --bind 127.0.0.1 --directory mirror >server.log 2>&1 &
url=http://127.0.0.1:8000
sleep 1
```

Take a first snapshot, and import it. The folder `sealed` stands for the repository inside, and `disc-001` for a mounted disc.

```sh
"$snapshot" $url $url --first --capacity 1M --out carried
# Wrote edition-1: 4 files on 1 disc, 0 obsolete.

mkdir sealed
cd sealed
sh ../carried/edition-1/import.sh disc ../carried/edition-1/disc-001
sh ../carried/edition-1/import.sh switch 1
cat pool/greeting
# one
cd ..
```

Now publish a second edition, and carry just what has changed. `--inside` says what the sealed network has already.

```sh
echo two >mirror/pool/greeting
rm mirror/pool/retired
publish 2

"$snapshot" $url $url --inside carried/edition-1/indexes --capacity 1M --out carried
# Wrote edition-2: 3 files on 1 disc, 1 obsolete.

cd sealed
sh ../carried/edition-2/import.sh disc ../carried/edition-2/disc-001
sh ../carried/edition-2/import.sh switch 2
cat pool/greeting
# two
ls pool
# greeting
kill $!
```

## Taking a snapshot

For real use, build the command with `stet release -o out/snapshot`, and ship the whole of out/. Its first two arguments are the mirrors' URLs.

| Option | |
|-|-|
| `--inside DIR` or `--first` | Give the folder with the indexes of the last edition that was imported in full, or say that there's none. |
| `--capacity SIZE` | A disc holds this many bytes. K, M and G are powers of 1,000, and KiB, MiB and GiB of 1,024. |
| `--out DIR` | The snapshot is written in this folder. |
| `--sector SIZE` | Optional. Count whole sectors and folders against the capacity, and not just the files' bytes. For a DVD, give `--capacity 4600M --sector 2KiB`. |
| `--max-file SIZE` | Optional. No file on a disc is larger than this. For a FAT32 drive, give `4095MiB`. |
| `--with-script` | Optional. Put copies of import.sh and the import order on the first disc, so that the discs are all that has to be carried. They take about 32 KB. |

A file that's too large for a disc, or larger than `--max-file`, is carried in pieces, and the switch joins them.

| In carried/edition-2/ | |
|-|-|
| disc-001/, disc-002/ … | Burn the contents of each, hidden folders included. |
| import-order.txt | This has the steps to follow inside, which discs have each split file, and the spare room that the switch needs. Without `--with-script`, print it. |
| import.sh | This script takes those steps. |
| obsolete.txt | This lists the files that the switch deletes. The discs carry a copy, within their capacity. |
| indexes/ | This is the next run's `--inside`, once this snapshot has been imported. |

| Exit code | |
|-|-|
| 0 | It wrote a snapshot, or no mirror that answered has a newer edition. It prints which. |
| 1 | No newer edition can be completed, or neither top index can be read. |
| 2 | An argument is wrong, or the indexes in `--inside` are missing, mixed or torn. |
| 3 | `--out` can't be written, is in use, or already has that edition. |

Each edition that it passes over is named on standard error, with the reason.

## Importing it

[import.sh](src/import.sh) needs dash or bash as `sh`, GNU's tools (coreutils 8.30 or later) and flock. With `--with-script`, copy it from the first disc to your home folder, or run it from that disc. Otherwise carry it in once, and again when it changes. Keep it outside the repository.

At the top of the repository, copy in each disc from where it's mounted, in any order, and then switch:

    sh ~/import.sh disc /media/disc
    sh ~/import.sh switch 2

The disc step never changes a file of the installed edition. Indexes, pieces and replacements wait in a folder such as `.incoming-2`. The switch reads the whole new edition, installs it, and deletes the obsolete files.

Each step checks before it changes anything. If a check fails, as after a missed disc or with the wrong edition installed, the step says why, changes nothing and exits with 1. If a step is cut short, run it again.

If a file that no installed index lists is in the way, the import moves it into `.incoming-strays` and names it. Look through that folder afterward, and delete what you don't need.

[NOTES.md](NOTES.md) has the detailed rules for both the command and the import.

## The repository's format

The top index is the file `index` at a mirror's URL. It lists the section indexes, and a higher number is a newer edition.

    edition 7
    SHA256 SIZE main/index
    SHA256 SIZE docs/index
    end SHA256

The last line has the checksum of every byte before that line, or is a plain `end`. If the checksum doesn't match, the top index can't be read.

A section index has just a `SHA256 SIZE PATH` line for each file. Checksums are in hex, sizes are in bytes, and all paths start at the top of the repository.

## Limits

**Reading the mirrors**
- The format is unsigned, so a mirror that lies is believed, and a very high number, once imported, shuts out every later edition. Use mirrors that you trust.
- A top index with a plain `end` can mix two editions if it's read while it's overwritten, and nothing notices. Have the mirrors end it with a checksum.
- An edition that's republished under the installed number is ignored. Have it published under a higher one.
- Three kinds of top index can't be read. If the other mirror is stale, the command then only warns, and exits with 0 and nothing to carry.
  - One takes over 30 s to arrive. Use a faster mirror, or serve a local copy.
  - One is redirected from http to https. Give the https URL.
  - One is ended by closing an HTTPS connection, with no length and no TLS close. Use another mirror.
- If one mirror is down, giving up on an edition takes about 2 s for each copy of a missing file, or 90 s if that mirror hangs. Give the working mirror's URL twice. That also helps if one trickles a file, since a download has no limit on its whole time.
- A few allowed paths can't be fetched, such as `p/%2e/x`, `a%2f..%2fb` and `p/..;x`, so their edition is passed over.

**Writing the discs**
- A name of over 255 bytes, or a path of about 4,000, ends every run with exit 3, and the message may blame another file.
- `--out c/.` is refused with exit 3 if `c` is new. Write `--out c`.
- `--sector` gives an estimate, which leaves out the file system's fixed header. Leave room for that.
- A disc may have names that FAT32 can't hold, such as `a:b` or two that differ only in case, and there's no warning. Use a file system that can hold them.

**Importing**
- The switch isn't atomic. If it's cut short, the repository may have parts of both editions, so run it again at once.
- The disc step refuses a drive with a folder that it can't read, such as ext4's `lost+found`. Remove that folder, or make it readable.
- A stray file in a disc's `.incoming-N/held`, such as a `.DS_Store`, makes the switch refuse as "incomplete or mixed", without naming it. Delete it from `.incoming-N/held` inside.
- If `.incoming-N` has discs that were made for an earlier installed edition, the switch says that even the right snapshot "wasn't made for" this one. Delete `.incoming-N`, and copy the right discs again.
- If an obsolete file has been replaced by a folder inside, the switch installs the edition, and then names that folder and exits with 1. Move it away, and run the switch again.
- An immutable file (`chattr +i`) that has to be replaced stops the switch halfway. Clear the flag, and run it again.
- In a repository that spans disks, a disk that fills up can stop the switch halfway, and a kill may leave part of a joined file at its path. Make room, and run it again.
- Many thousands of sections or changed folders, or thousands of split files, can make a step take minutes. A larger `--max-file` splits fewer files.
- A large repository needs room for temporary files, or the step refuses. `TMPDIR` says where they go.
- On a file system that passes a folder's group on without the setgid bit, as with `grpid`, make the folders setgid all the same. Otherwise replaced and joined files get the importer's group, with no warning.
- Access control lists aren't handled, so a replaced or joined file doesn't get its folder's default list. Apply it again after the switch.
- An import.sh from before `--with-script` copies the two copies into the repository. Use the one that came with the snapshot.

## What's proved, and what's tested

The proofs cover reading the indexes, and the plan that says what goes on each disc. **Writing the discs and importing them are only tested.** So it's proved that the plan lets an import stop after any disc, but not that import.sh keeps the repository whole. Nor is it proved that a good edition is ever accepted.

In this section:
- A file is *inside* if the indexes in `--inside` list it.
- The *copies* are import.sh and import-order.txt on the first disc.
- The *lists* are the two that tell the switch what to delete.
- The *stamps* are empty files on each disc, which tell import.sh what snapshot it's from, and whether it has the copies.
- A disc's *load* is what it takes in whole sectors, as NOTES.md counts it.

**Proved of reading the indexes,** whether they're a mirror's or those in `--inside`:
- An edition's number, sections and files are exactly those in its indexes' text. No line is dropped, and no file is added.
- Its section indexes are exactly those that its top index lists, by path, size and checksum.
- Its top index ends with the checksum of every byte before that line, or with a plain `end`, which vouches for nothing.
- None of its paths is empty or absolute, has a `.` or `..` part, or is both a file and a folder.

**Proved of the plan:**
- **It follows the options.** It's made for the edition in `--inside`, or for none with `--first`, and for the given `--capacity`, `--sector`, `--max-file` and `--with-script`.
- **It never goes back.** Its edition is newer than the one inside.
- **Every disc fits.** Its bytes are within the capacity, and with `--sector` so is its load. Nothing on it is larger than `--max-file`, and no disc is planned with only its stamps.
- **No disc disturbs what's inside.** No whole file or list lands on a file or folder that's inside, below such a file, or at the path of a new index.
- **Nothing is missing.** Every file of the new edition is inside with the same contents, is whole on a disc, or is split.
- **Nothing is extra.** Besides the copies, lists and stamps, the discs have only the edition's new and changed files. Each is carried once, either whole or in pieces. No two whole files or lists have the same path.
- **Pieces are exact.** Each byte of a split file is in exactly one piece, and the pieces have nothing else. The top index and empty files are never split. Without `--sector`, a file is split only if it's larger than the capacity or `--max-file`.
- **The lists are exact, and are on the discs.** One names the paths that are a file in one edition and a folder in the other. The other names the obsolete files, which the new edition has dropped, unless the first list already covers them.
- **Deleting loses nothing that's needed.** No file or folder of the new edition is called obsolete. If a file of the new edition is at or below a path in the first list, it waits for the switch, whole or in pieces.
- **The copies have room.** With `--with-script`, the first disc keeps enough room for them, and no whole file or list on any disc is at or below their paths. No other disc keeps such room, and without the option none does.

**Checked on every run:** each download's size and checksum, each joined file's checksum before its pieces are deleted, and all that import.sh checks before it changes anything. So is the import order's size: if it outgrows its room, the discs are filled again with more.

**Only tested:**
- Parsing the arguments and their units, loading the indexes' text, splitting the lists into parts that fit a disc, and finding and accepting the newest edition that can be completed.
- Which files are split with `--sector`, and that a disc is added for pieces only when the others are full.
- Cutting and naming the pieces, and putting them beside the stamps.
- Writing the copies, that they're the same as those beside the discs, and that little room is wasted on them.
- Writing the plan's folders and lists, the discs' stamps, import-order.txt and the obsolete.txt beside it, and that a written disc has no more load than the plan's. Simulated crashes, power cuts, failing disks and failing mirrors test that a snapshot is whole or absent, and that a run that's killed while it cuts a file doesn't fetch it again.
- All of import.sh. The [scripts in test/](test/README.md) run it on the built program's discs. They try:
  - The example above, random editions, files under the copies' names, and the script run from the first disc.
  - Discs in any order, missed discs, leftovers on a reused drive, damaged files and pieces, and discs that were cut for another capacity.
  - The wrong installed edition, hard and symbolic links, the operator's own files and folders, and an abandoned import followed by a later one.
  - Folders that the importer can't write to, and a switch that can't write a byte or a joined file.
  - Paths with every sign in them, read-only files at a terminal, and setgid folders whose groups the importer is or isn't in.
  - No room for temporary files, and the steps' programs and forks failing one at a time. test/ tries a sample of those, and slow/failing_everywhere.py tries them all.
  - An import that's killed or paused at each copy, rename and removal, and then run again. The kills also test that a split file is whole or absent, that the files' bytes stay within the spare room, and that no unlisted file's contents are lost.

A power cut during an import isn't tested, though the switch syncs between its steps. Nor is a repository that spans several disks.
