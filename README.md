# snapshot

Captures one coherent edition of a software repository from two mirrors, either of which may be stale, down or halfway through an update. It takes the newest edition that they can complete between them, subtracts what the sealed network already has, and divides the rest among discs.

## Running it

`stet release -o out/snapshot` builds it. Ship the whole of out/.

    snapshot https://one.example/repo https://two.example/repo --first --capacity 4600M --out carried
    snapshot https://one.example/repo https://two.example/repo --inside carried/edition-6/indexes --capacity 4600M --out carried

`--inside` is a folder with the indexes of the last edition that was imported in full. `--capacity` is in bytes, with K, M and G for powers of 1,000, or KiB, MiB and GiB for powers of 1,024. It counts only the files' bytes, so leave room for the disc's file system.

| In carried/edition-7/ | |
|-|-|
| disc-001/, disc-002/ … | Burn the contents of each, hidden folders included. |
| import-order.txt | The steps to follow inside. Print it. |
| import.sh | The script that takes those steps. |
| obsolete.txt | The files to delete afterward. The discs carry a copy, within their capacity. |
| indexes/ | The next run's `--inside`, once this snapshot has been imported. |

| Exit code | |
|-|-|
| 0 | It wrote a snapshot, or no mirror that answered has a newer edition. It prints which. |
| 1 | No newer edition can be completed, or neither top index can be read. |
| 2 | An argument is wrong, or the indexes in `--inside` are missing or mixed. |
| 3 | `--out` can't be written, is in use, or already has that edition. |

Each edition that it passes over is named on standard error, with the reason.

## The repository

The top index is the file `index` at a mirror's URL. It lists the section indexes, and a higher number is a newer edition.

    edition 7
    SHA256 SIZE main/index
    SHA256 SIZE docs/index
    end

A section index has just a `SHA256 SIZE PATH` line for each file. Checksums are in hex, sizes in bytes, and all paths start at the top of the repository.

## Importing

A disc only adds files. Indexes, and files that replace others, wait in a folder such as `.incoming-7` until every disc is in, so the old edition stays whole wherever the import stops.

Each snapshot comes with [import.sh](src/import.sh), which needs GNU's tools. It isn't on the discs, so carry it in once, and keep it outside the repository. At the top of the repository, copy in each disc from where it's mounted, and then switch to the new edition:

    sh ~/import.sh disc /media/disc
    sh ~/import.sh switch 7

## What's proved, and what's tested

These are proved of the plan that the discs are written from, given each edition's list of files:
- Its section indexes are exactly those that its top index lists, by path, size and checksum.
- Its edition is newer than the one inside.
- The files on a disc never add up to more than the capacity.
- No disc has a file at the path of an installed file, or at the path of one of the new indexes.
- Every file of the new edition is inside already, or is on a disc.
- The obsolete files are exactly those that are inside and not in the new edition, apart from any that the switch deletes first because a file has become a folder, or the reverse.

Each download's size and checksum are checked on every run.

The rest is only tested: reading the arguments, reading those lists from the indexes, choosing the newest edition, finding what the switch deletes first, writing the plan's folders and lists, and import.sh. Simulated crashes, power cuts, failing disks and failing mirrors test that a snapshot is whole or absent.
