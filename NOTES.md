# Notes

## Rules that must always hold
1. A snapshot never mixes indexes from different editions. A top index that ends with a plain `end` is taken to be one edition's.
2. A snapshot never goes back before the edition already imported.
3. No disc exceeds its capacity. With `--sector`, no disc's load does. With `--max-file`, no file on a disc is larger. Pieces, lists and the copies that `--with-script` adds count toward all three.
4. Nothing that's already inside is carried again, and a split file's pieces carry each of its bytes exactly once.
5. No file that the new edition needs is called obsolete.
6. A snapshot folder is whole or isn't there, however the command ends.
7. With `--with-script`, and only then, the first disc has exact copies of the `import.sh` and `import-order.txt` beside it, and the discs alone are enough to import the snapshot.
8. Stopping the import after any disc leaves no installed index pointing at a missing file, or at one with other contents. Whatever else is on the drive, copying a disc in leaves the installed edition whole.
9. The switch changes nothing unless it can install the whole edition, over the one that the snapshot was made for. If it can't write a joined file, it has changed nothing outside `.incoming-N`. If it's cut short, running it again finishes it.
10. A switch that exits with 0 has installed every file of the new edition, with its listed size and checksum, whatever its allowed paths are called.
11. A split file appears at its listed path whole, or not at all, wherever the import stops.
12. A check that can't be finished never counts as passed. The step exits with 1, and changes nothing.
13. An import never loses the contents of an unlisted file outside `.incoming-N`, wherever it stops.
14. Every file that an import installs has the group of a new file in its folder, or the operator is warned.
15. Neither step of the import ever asks a question.

README.md's limits give the known exceptions: to rule 9, an immutable file, a folder where an obsolete file was and a repository that spans disks; to rule 11, that last one too; and to rule 14, `grpid`.

## Other rules

### Choosing an edition
- Any file may come from either mirror, if its size and checksum match.
- "Already inside" means that the indexes in `--inside` list the same contents at the same path. Such a file needn't be on either mirror, and one that has only moved is carried again. If it's missing or damaged inside, the switch names it and refuses, and it has to be restored by hand.
- If the mirrors publish different top indexes under one number, the first mirror's is tried first.
- After it passes over an edition, the command reads the top indexes again, up to three times in a run.
- A call asks any cache on the way to check with the mirror. It's tried three times, and each try may be silent for up to 30 s. A redirect is followed only below the mirror's URL. A top index may have up to 16 MiB. If one can't be read, the command warns, and goes by the other.
- A path can't have an empty, `.` or `..` part, a backslash or an ASCII control character, or begin with `.incoming-`.
- An edition is passed over if an index is malformed, or if a path is listed with two contents, or as both a file and a folder.
- Downloads stay in `.work` in the output folder until a snapshot is written, and a later run checks and reuses them. So `--out` needs room for each split file twice. The command owns, and deletes, only `.work/downloads` and `.work/draft` there. A failure of the local disk ends the run, and never leads to an older edition.

### Filling the discs
- A disc's *load* is each file's size, rounded up to whole sectors, one more sector for each file, even an empty one, and two for each folder apart from its top. That includes the stamps, the lists and the hidden folders.
- A file is split just when it's too large for a disc, or larger than `--max-file`. With `--sector`, it's too large if it wouldn't fit a disc with only the stamps and its folders there, which for one that waits include `.incoming-N/held`. Two split files with the same contents are each carried in full.
- The top index, a line of a list, an empty file and the copies aren't split. An edition is passed over as too large only if one of those can't be carried, or an empty disc has no room for a piece of one byte.
- The copies take their room first, so the first disc may have nothing else but its stamps. They never cause a file to be split, and the room that's kept for the import order may be a little more than it needs. Neither the summary line nor the import order counts them.
- Then come the largest whole files, which doesn't always give the fewest discs. Split files are cut last, in order of their paths, each piece going on the first disc with room. A disc is added only when no other has room for a byte of a piece.
- A piece is named `piece.POSITION.START.DISC.SHA256`. POSITION is where its file is first listed, counting from 1 through the top index's entries and then each section's. START is its offset in that file, and the checksum is its own.
- Every disc has two stamps in its `.incoming-N`, which are empty files with a checksum in their names. One identifies the top index that has to be installed, and the other the new top index and the lists. The disc with the copies has a third, `with-script`. The import order counts them among a disc's files.
- Where a file becomes a folder or the reverse, the old one is listed as in the way, and not as obsolete.
- An edition may have its own `import.sh` or `import-order.txt` at its top, as a file or a folder. With `--with-script`, a new file there waits in `.incoming-N` for the switch.

### Both steps of the import
- A step waits for any other that's still running in the repository.
- It refuses unless the installed top index is the one that the snapshot was made for.
- It refuses, and names the link, if a file that it would check, add or delete as obsolete is a symbolic link or is below one. Other links are left alone. So a repository that was seeded with links has to have them replaced.
- It replaces a file, and never writes into it. So its hard links keep the old contents, and the new file has the owner and permissions of any other that the import adds.
- A new file's group is its folder's if that's setgid, and otherwise the importer's. If the importer may not give a file that group, the step names the folder on standard error, installs the file all the same, and exits with 0.
- An unlisted file is set aside if a file with other contents or a folder needs its path, even for a leftover on the drive. The step that would replace it does that, which is the switch if the new file waits or is split. It goes into a new folder in `.incoming-strays`, and is named on standard output. If the step can't read the file to compare it, it refuses.
- An unlisted file that has a whole new file's contents is replaced by a rename. The disc step leaves it alone if it has a new file's owner, group and mode, and no other name.
- What an abandoned or cut-short import added is unlisted too, and is treated like the operator's own. No later snapshot lists it as obsolete, so it and its `.incoming-N` stay until they're deleted by hand.

### The disc step
- It copies in whatever else is on the drive too, except the two copies on a disc with the `with-script` stamp. Those never disturb what the repository has under their names.
- It refuses, and names each path, if the drive has anything that would replace or set aside a file of the installed edition, or anything named `index` at its top.
- If an installed section index is missing or isn't the listed one, as after a switch that was cut short, or an installed file is behind a symbolic link or in a folder that can't be entered, any file inside could be the edition's. The step then also refuses to set any file aside, or to replace one with other contents, outside `.incoming-N`.
- It refuses if it can't enter a folder here that the disc has too.
- A drive with a second `.incoming-` name at its top, such as an earlier disc's, is refused as not being a snapshot's disc.

### The switch
- It refuses if a list of what to delete is incomplete, or if any file of the new edition is missing or damaged. Once the indexes and lists are sound, it names each such file. It names a disc only if a piece that came on it is there and is damaged or cut short.
- It refuses until `.incoming-N` is deleted and one set of discs is copied again if it finds discs with one number but different top indexes or lists, a waiting file that the new edition doesn't list, or a file to join whose pieces were cut for different snapshots.
- It refuses, and names each one, if it would have to change a folder that it can't write to. Those include the parent of one that it deletes, a stray folder that it moves, `.incoming-strays` if something goes there, and every folder that isn't empty in `.incoming-N` or in one that becomes a file. It can't change another user's sticky folder where it has to replace or remove another user's file.
- It checks everything before it joins anything. It then joins one file at a time and deletes its pieces, so the spare room that it needs is the size of the largest split file, leaving out the file system's own blocks and folders. If it can't write one, it names it and exits with 1.
- If a split file is already there with its listed checksum, the switch doesn't need its pieces, and deletes any that there are.
- Of what's in the way, it deletes the installed edition's files and any empty folders. It sets the rest aside, links included, and names each file.
- A file whose section index is missing or damaged counts as unlisted. So if a switch is cut short after it has deleted a section index that was in the way, the next run sets aside those of that section's files that it replaces.
- Once the edition is installed, the switch only finishes tidying up. Until it has, a file at an obsolete path is taken to be the old edition's.
- It deletes a folder that its obsolete files leave empty, and no other empty folder.
