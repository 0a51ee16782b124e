# Notes

## Rules that must always hold
1. A snapshot never mixes indexes from different editions. A top index that ends with a plain `end` is taken to be one edition's.
2. A snapshot never goes back before the edition already imported.
3. No disc exceeds its capacity. With `--sector`, no disc's load does. With `--max-file`, no file on a disc is larger, including pieces and lists. The copies that `--with-script` adds count toward all three.
4. Stopping the import after any disc leaves no installed index pointing at a missing file, or at one with other contents. Whatever else is on the drive, copying a disc in leaves the installed edition whole.
5. A finished import has every file of the new edition, with its listed size and checksum, and nothing that was already inside is carried again.
6. No file that the new edition needs is called obsolete.
7. A snapshot folder is whole or isn't there, however the command ends.
8. The switch changes nothing unless it can install the whole edition, over the one that the snapshot was made for. If it can't write a joined file, it has changed nothing outside `.incoming-N`. If it's cut short, even while it joins, running it again finishes it.
9. A split file appears at its listed path whole, with its listed size and checksum, or not at all, wherever the import stops.
10. A file's pieces carry each of its bytes exactly once.
11. With `--with-script`, the discs alone are enough to import the snapshot, and the first disc's `import.sh` and `import-order.txt` are exactly those beside it.
12. Without `--with-script`, no disc has those copies, the import order doesn't mention them, and files with their names are carried and imported like any others.
13. Neither step of the import ever asks a question.
14. A switch that exits with 0 has installed the whole edition, whatever its allowed paths are called.
15. A check that can't be finished never counts as passed. The step exits with 1, and changes nothing.
16. An import never loses the contents of an unlisted file outside `.incoming-N`, wherever it stops.
17. Every file that an import installs has the group of a new file in its folder, or the operator is warned.

## Other rules
The owner has decided these:
- **The format is unsigned.** A mirror that lies in its top index is believed, and a very high number, once imported, shuts out every later edition.
- **`--inside` is the record of what's inside.** The files that its indexes list are taken to be there. If one that the new edition keeps is missing or damaged, the switch names it and refuses, and it has to be restored by hand.
- **With `--with-script`, import.sh and the import order travel on the first disc.** Those copies are the operator's. The disc step doesn't bring them in, and neither the summary line nor the import order counts them.
- **A slow or unreadable mirror doesn't change the outcome.** If one top index can't be read and the other is stale, the command warns, and exits with 0 and nothing to carry. A download has no limit on its whole time, so a mirror that sends a byte every 20 s holds up the run, even if the other has the file.
- **A file is split just when it's too large for a disc, or larger than `--max-file`.** The top index, a line of a list and an empty file aren't split. An edition is passed over as too large only if one of those can't be carried, an empty disc has no room for a piece of one byte, or the copies don't fit.
- **A repository that spans disks isn't checked for room.** If another disk that's mounted inside fills up, the switch can stop halfway until that's put right. That's an exception to rule 8. A switch that's killed there may leave part of a joined file at its path until it's run again, which is an exception to rule 9.

The rest:
- Any file may come from either mirror, if its size and checksum match. One that's already inside needn't be on either.
- "Already inside" means the same contents at the same path. A file that has only moved is carried again.
- If the mirrors publish different top indexes under one number, the first mirror's is tried first. One with the number that's inside is ignored.
- After it passes over an edition, the command reads the top indexes again, up to three times in a run.
- A call asks any cache on the way to check with the mirror. It's tried three times, and each try may be silent for up to 30 s. A redirect is followed only below the mirror's URL. A top index may have up to 16 MiB.
- A path can't have an empty, `.` or `..` part, a backslash or an ASCII control character, or begin with `.incoming-`.
- An edition is passed over if an index is malformed, or if a path is listed with two contents, or as both a file and a folder.
- A step of the import refuses, and names the link, if a file that it would check, add or delete as obsolete is a symbolic link or is below one. Other links are left alone. So a copy that was seeded with links has to have them replaced.
- The disc step refuses if it can't list a folder on the drive, or can't enter one here that the disc has too.
- A drive with a second `.incoming-` name at its top, such as an earlier disc's, is refused as not being a snapshot's disc.
- If an installed section index is missing or isn't the listed one, as after a switch that was cut short, or an installed file is behind a symbolic link or in a folder that can't be entered, any file inside could be the edition's. The disc step then also refuses to set any file aside, or to replace one with other contents, outside `.incoming-N`.
- An import replaces a file, and never writes into it. So its hard links keep the old contents, and the new file has the owner and permissions of any other that the import adds.
- If the importer may not give a file its folder's group, the step names that folder on standard error, installs the file all the same, and exits with 0.
- Where a file becomes a folder or the reverse, the old one is listed as in the way and not as obsolete. The switch begins by deleting the installed edition's files there, and any empty folders. The rest, links included, goes into a new folder in `.incoming-strays`, and each file is named on standard output. So does a file whose section index is missing or damaged.
- Files that an abandoned import added aren't known outside, so no later snapshot lists them as obsolete. They and its `.incoming-N` stay until they're deleted by hand. If a later import needs the path of one, it's treated like the operator's own.
- An unlisted file is set aside by the step that would replace it, which is the switch if the new file waits or is split. A leftover on the drive displaces one just as the edition's file does. If the step can't read the file to compare it, it refuses.
- An unlisted file that has a whole new file's contents is replaced by a rename. The disc step leaves it alone if it has a new file's owner, group and mode, and no other name.
- A switch that's cut short after it has deleted a section index that was in the way can no longer tell that section's files from the operator's. The next run sets aside those that it replaces.
- The folders that the switch has to change include the parent of one that it deletes, a stray folder that it moves, `.incoming-strays` if something goes there, and every folder that isn't empty in `.incoming-N` or in one that becomes a file. It can't change another user's sticky folder where it has to replace or remove another user's file.
- Until a switch has finished tidying up, a file at an obsolete path is taken to be the old edition's.
- The switch deletes a folder that its obsolete files leave empty, and no other empty folder.
- Every disc has two stamps in its `.incoming-N`, which are empty files with a checksum in their names. One identifies the top index that has to be installed, and the other the new top index and the lists.
- The disc with the copies has a third stamp, `.incoming-N/with-script`, which the import order counts like the other two. On a disc without it, `import.sh` and `import-order.txt` are ordinary files.
- An edition may have its own `import.sh` or `import-order.txt` at its top, as a file or a folder. With `--with-script`, a new file there waits in `.incoming-N` for the switch. The copies never disturb what the repository has under those names.
- The copies take their room before any file does, so the first disc may have nothing else but its stamps. They never cause a file to be split. The room that's kept for the import order may be a little more than it needs.
- If discs with one number but different top indexes or lists have been copied in, the switch refuses until `.incoming-N` is deleted and one set is copied again. So it does if a file waits there that the new edition doesn't list.
- Downloads stay in `.work` in the output folder until a snapshot is written, and a later run checks and reuses them. The command owns, and deletes, only `.work/downloads` and `.work/draft` there. A failure of the local disk ends the run, and never leads to an older edition.
- With `--sector`, a file is too large if it wouldn't fit a disc with only the stamps and its folders there, which for one that waits include `.incoming-N/held`.
- Discs are filled with the largest whole files first, which doesn't always give the fewest discs. Split files are then cut in order of their paths, each piece going on the first disc with room. A disc is added only when no other has room for a byte of a piece.
- Two split files with the same contents are each carried in full.
- A split file's download is kept until the snapshot is written, so `--out` needs room for it twice.
- The switch checks everything before it joins anything. It then joins one file at a time and deletes its pieces, so the spare room that it needs is the size of the largest split file. That leaves out the file system's own blocks and folders.
- The switch names each file whose pieces are missing or damaged, once the indexes and lists are sound. It names a disc only if a piece that came on it is there and is damaged or cut short.
- If a split file is already there with its listed checksum, as after a switch that was cut short, the switch doesn't need its pieces, and deletes any that there are.
- If a file has to be joined and has pieces from snapshots that were cut differently, the switch refuses until `.incoming-N` is deleted and one set is copied again.
