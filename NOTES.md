# Notes

## Open questions
- **What do the real indexes look like?** SPEC.md gives no format, so README.md defines a plain one. Its checksum is SHA-256, and nothing is signed, so a mirror that lies in its top index is believed.
- **How does the outside learn what's inside?** Nothing comes back from a sealed network, so the operator names a copy of the indexes that were last imported in full. The files that they list are taken to be there.
- **Does a disc's capacity include its file system?** Only the bytes of the files are counted, so the operator has to leave room for sectors and folders.
- **May a file be split across discs?** It isn't. An edition with a new file that's larger than a disc can't be completed.

## Rules that must always hold
1. A snapshot never mixes indexes from different editions.
2. A snapshot never goes back before the edition already imported.
3. No disc exceeds its capacity.
4. Stopping the import after any disc leaves no installed index pointing at a missing file, or at one with other contents.
5. A finished import has every file of the new edition, with its listed size and checksum, and nothing that was already inside is carried again.
6. No file that the new edition needs is called obsolete.
7. A snapshot folder is whole or isn't there, however the command ends.
