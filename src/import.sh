#!/bin/sh
# Imports a snapshot. Run it inside, at the top of the repository, with GNU's tools.
#
#   import.sh disc FOLDER      copies in the disc that's mounted at FOLDER
#   import.sh switch EDITION   installs that edition, once all its discs are in
set -eu
export LC_ALL=C

refuse() {
  echo "import.sh: $1 Nothing was changed." >&2
  exit 1
}

# Prints the list of paths named $1, which may have come in several parts.
listed() { find "$incoming" -maxdepth 1 -name "$1-*.txt" | sort -V | xargs -r cat; }

# For each file that the index $1 lists, prints its checksum and the copy that the switch would use.
entries() {
  sed '1s/^\xef\xbb\xbf//; s/\r$//' "$1" | grep ' .* ' | while IFS= read -r line; do
    path=${line#* * }
    if [ -f "$incoming/held/$path" ]; then path=$incoming/held/$path; fi
    printf '%s  ./%s\n' "${line%% *}" "$path"
  done
}

check_entries() {
  sums=$(entries "$1")
  [ -z "$sums" ] || printf '%s\n' "$sums" | sha256sum --check --strict --quiet >&2 ||
    refuse "The files above are missing or damaged. Was every disc copied in full?"
}

check_edition() {
  [ -f "$incoming/index" ] || refuse "$incoming/index is missing. Was every disc copied?"
  check_entries "$incoming/index"
  entries "$incoming/index" | while IFS= read -r section; do check_entries "${section#*  }"; done
}

copy_in() { cp -R --no-preserve=mode "$1/." .; }

switch() {
  incoming=.incoming-$1
  check_edition
  listed in-the-way | xargs -rd '\n' rm -rf --
  if [ -d "$incoming/held" ]; then copy_in "$incoming/held"; fi
  mv "$incoming/index" index
  listed obsolete | xargs -rd '\n' rm -f --
  rm -r "$incoming"
  find . -mindepth 1 -type d -empty -delete
}

case "$#:${1-}:${2-}" in
  2:disc:?*) copy_in "$2" ;;
  2:switch:?*) switch "$2" ;;
  *) echo "usage: import.sh (disc FOLDER | switch EDITION)" >&2; exit 2 ;;
esac
