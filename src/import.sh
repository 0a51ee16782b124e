#!/bin/sh
# Imports a snapshot. Run it inside, at the top of the repository, with GNU's tools.
#
#   import.sh disc FOLDER      copies in the disc that's mounted at FOLDER
#   import.sh switch EDITION   installs that edition, once all its discs are in
set -eu
export LC_ALL=C

# Prints the list of paths named $1, which may have come in several parts.
listed() { find "$incoming" -maxdepth 1 -name "$1-*.txt" | sort -V | xargs -r cat; }

copy_in() { cp -R --no-preserve=mode "$1/." .; }

switch() {
  incoming=.incoming-$1
  test -f "$incoming/index"
  listed in-the-way | xargs -rd '\n' rm -rf --
  if [ -d "$incoming/held" ]; then copy_in "$incoming/held"; fi
  mv "$incoming/index" index
  listed obsolete | xargs -rd '\n' rm -f --
  rm -r "$incoming"
  find . -mindepth 1 -type d -empty -delete
}

case "$#:${1-}:${2-}" in
  2:disc:?*) copy_in "$2" ;;
  2:switch:?*) switch "$2" ;;
  *) echo "usage: import.sh (disc FOLDER | switch EDITION)" >&2; exit 2 ;;
esac
