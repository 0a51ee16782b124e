#!/bin/sh
# Imports a snapshot. Run it inside, at the top of the repository, with GNU's tools and flock.
#
#   import.sh disc FOLDER      copies in the disc that's mounted at FOLDER
#   import.sh switch EDITION   installs that edition, once all its discs are in
set -eu
export LC_ALL=C

tab=$(printf '\t')
newline='
'

# A line for each split file that the switch has to join: its position, checksum and path, with tabs
# between them.
unjoined=

# find's test for whether the disc has the operator's copies of this script and the import order.
has_copies=-false

usage() {
  echo "usage: import.sh (disc FOLDER | switch EDITION)" >&2
  exit 2
}

refuse() {
  echo "import.sh: $1 Nothing was changed." >&2
  exit 1
}

# One step runs at a time. The tools that it starts share its lock, in case they outlive it.
take_turn() {
  exec 9<.
  flock --nonblock 9 || { echo "Waiting for another import.sh to end."; flock 9; }
}

# Refuses, for the reason $2, if there are any paths in $1.
refuse_any() {
  [ -n "$1" ] || return 0
  printf '%s\n' "$1" >&2
  refuse "$2"
}

# These print the input's lines that the given command prints too, and those that it doesn't.
among() { { sort -u; "$@" | sort -u; } | sort | uniq -d; }
except() { { sort -u; "$@" | sed p; } | sort | uniq -u; }

# Turns names that end in NUL into lines. A line break in one becomes a byte that no index can list.
one_per_line() { tr '\n\0' '\1\n'; }

# Runs find from each path in the input, with the expression $1.
find_from() { sed 's|^|./|' | xargs -rd '\n' sh -c "find \"\$@\" $1" sh; }

# Runs find, with the expression after $1, on all that's to be imported from the folder $1.
find_in() {
  top=$1/.
  shift
  find "$top" -mindepth 1 \
    "$has_copies" \( -path '*/./import.sh' -o -path '*/./import-order.txt' \) -prune -o "$@"
}

# Prints the list of paths named $1, which may have come in several parts.
listed() { find "$incoming" -maxdepth 1 -name "$1-*.txt" | sort -V | xargs -r cat; }

checksum() { sha256sum | cut -c -64; }

# Succeeds if the folder $1 has just one stamp named $2, and that has the input's checksum.
is_stamped() { [ "$(printf %s "$1/$2".*)" = "$1/$2.$(checksum)" ]; }

# $1 is a snapshot's incoming folder, here or on a disc.
check_base() {
  [ ! -d index ] || refuse "index is a folder. Is this the top of the repository?"
  if [ -f index ]; then cat index; fi | is_stamped "$1" base ||
    refuse "This snapshot wasn't made for the edition that's installed."
}

# Succeeds if the top index $1 and the lists are whole, and are all from one snapshot.
has_lists() {
  { cat "$1"; echo; listed in-the-way; echo; listed obsolete; } | is_stamped "$incoming" switch
}

# Prints each path in the input, and then the folders above it.
with_folders() { sed -n ':up; p; s|/[^/]*$||; t up'; }

# Prints each folder above the paths in the input once, and after those that are in it.
folders_above() { sed -n 's|/[^/]*$||p' | uniq | with_folders | sort -ru; }

# Prints the symbolic links that are at or above the paths in the input.
links() {
  with_folders | sort -u | sed 's|^|./|' | xargs -rd '\n' stat -c '%F %n' 2>/dev/null |
    sed -n 's/^symbolic link //p'
}

# The import could change what a link leads to, by another name, after that had been checked.
check_no_links() {
  refuse_any "$(links)" "The paths above are symbolic links. Put the files or folders themselves there."
}

# Prints the lines of the index $1 that list a file.
lines_in() { sed '1s/^\xef\xbb\xbf//; s/\r$//' "$1" | grep ' .* ' || true; }

paths_in() { lines_in "$1" | cut -d ' ' -f 3-; }

installed_sections() { [ ! -f index ] || paths_in index; }

# Leaves out any that's missing or damaged, or was replaced by a switch that was cut short.
intact_sections() {
  [ -f index ] || return 0
  lines_in index | while IFS= read -r line; do
    path=${line#* * }
    printf '%s  ./%s\n' "${line%% *}" "$path" | sha256sum --check --status 2>/dev/null || continue
    printf '%s\n' "$path"
  done
}

installed_files() {
  echo index
  installed_sections
  intact_sections | while IFS= read -r section; do paths_in "./$section"; done
}

# Prints, in order, the pieces of the file at position $1 among new_lines, or of every file for '*'.
# Each is named piece.POSITION.START.DISC.CHECKSUM.
pieces() {
  find "$incoming" -maxdepth 1 -type f -name "piece.$1.*" \
    -regex '.*/piece\.[1-9][0-9]*\.[0-9]+\.disc-[0-9]+\.[0-9a-f]+' | sort -t . -k 3,3n -k 4,4n
}

split_positions() { pieces '*' | cut -d . -f 3 | uniq; }

joined() { pieces "$1" | xargs -r cat; }

is_unjoined() { case $unjoined$newline in *"$tab$1$newline"*) ;; *) false ;; esac; }

# Runs the given command for each file in $unjoined, with its $position, $sum and $path.
each_unjoined() {
  [ -n "$unjoined" ] || return 0
  printf '%s\n' "$unjoined" | while IFS=$tab read -r position sum path; do "$@"; done
}

# Sets $copy to the whole copy of the file $1 that the switch would use.
find_copy() { if [ -f "$incoming/held/$1" ]; then copy=./$incoming/held/$1; else copy=./$1; fi; }

# Prints $unjoined's lines for the index lines in the input. A file isn't joined again if a switch
# that was cut short has done that, since some of its pieces may be gone.
find_unjoined() {
  set -- $(split_positions)
  position=0
  while IFS= read -r line; do
    position=$((position + 1))
    [ "$position" = "${1-}" ] || continue
    shift
    sum=$(echo "${line%% *}" | tr A-F a-f)
    path=${line#* * }
    find_copy "$path"
    if [ -f "$copy" ] && [ -r "$copy" ] && [ "$(checksum <"$copy")" = "$sum" ]; then continue; fi
    printf '%s\t%s\t%s\n' "$position" "$sum" "$path"
  done
}

top_lines() { lines_in "$incoming/index"; }

position_of() { [ "$path" != "$1" ] || echo "$position"; }

# Prints the lines that list the new edition's files, beginning with the top index's.
new_lines() {
  top_lines
  top_lines | while IFS= read -r line; do
    section=${line#* * }
    if is_unjoined "$section"; then
      joined "$(each_unjoined position_of "$section" | head -n 1)" | lines_in -
    else
      find_copy "$section"
      lines_in "$copy"
    fi
  done
}

new_paths() { new_lines | cut -d ' ' -f 3-; }

# For each whole file that the input lists, prints its checksum and the copy that the switch would use.
entries() {
  while IFS= read -r line; do
    path=${line#* * }
    if is_unjoined "$path"; then continue; fi
    find_copy "$path"
    printf '%s  %s\n' "${line%% *}" "$copy"
  done
}

report_unjoinable() {
  [ "$(joined "$position" | checksum)" = "$sum" ] || printf './%s: FAILED to join its pieces\n' "$path"
}

damaged_discs() {
  pieces '*' | while IFS= read -r piece; do
    [ "$(checksum <"$piece")" = "${piece##*.}" ] || echo "$piece"
  done | cut -d . -f 5 | sort -u
}

refuse_damaged() {
  advice="Was every disc copied in full?"
  if [ -n "$(split_positions)" ]; then
    damaged_discs | sed 's/.*/A piece from & is damaged or cut short. Copy that disc in again./' >&2
    advice="$advice If some were cut for another capacity, delete $incoming and copy one set again."
  fi
  refuse "The files above are missing or damaged. $advice"
}

# Checks the files whose lines the function $1 prints, and sets $unjoined for them.
check_entries() {
  "$1" | cut -d ' ' -f 3- | check_no_links
  if [ -n "$(split_positions)" ]; then unjoined=$("$1" | find_unjoined); fi
  sums=$("$1" | entries)
  is_sound=true
  [ -z "$sums" ] || printf '%s\n' "$sums" | sha256sum --check --strict --quiet >&2 || is_sound=false
  unjoinable=$(each_unjoined report_unjoinable)
  if $is_sound && [ -z "$unjoinable" ]; then return; fi

  [ -z "$unjoinable" ] || printf '%s\n' "$unjoinable" >&2
  refuse_damaged
}

# Includes those that are still in pieces.
waiting_files() {
  [ ! -d "$incoming/held" ] || find "$incoming/held" ! -type d -printf '%P\n'
  [ -z "$unjoined" ] || printf '%s\n' "$unjoined" | cut -f 3-
}

# Prints the waiting files that the new edition doesn't list, as another snapshot's disc may have
# left without its stamps.
unlisted() { waiting_files | except new_paths; }

refuse_mixed() {
  refuse "$incoming is incomplete or mixed. Copy any missed disc, or delete it and copy them all."
}

check_edition() {
  [ -f "$incoming/index" ] || refuse "$incoming/index is missing. Was every disc copied?"
  { echo index; find "$incoming"; } | check_no_links
  has_lists "$incoming/index" || refuse_mixed
  check_base "$incoming"
  listed obsolete | check_no_links
  # The section indexes have to be sound before they're read.
  check_entries top_lines
  check_entries new_lines
  [ -z "$(unlisted)" ] || refuse_mixed
}

# Succeeds if $1 is a file here and a folder in the folder $2, or the reverse.
clashes() {
  if [ -d "$2/$1" ]; then [ -e "$1" ] && [ ! -d "$1" ]; else [ -f "$2/$1" ] && [ -d "$1" ]; fi
}

# An abandoned import may have left a file where $1 has a folder, or the reverse. It's set aside and
# not deleted, in case it's someone's own.
set_strays_aside() {
  find_in "$1" -printf './%P\0' | one_per_line | while IFS= read -r path; do
    clashes "$path" "$1" || continue
    mkdir -p .incoming-strays
    mv -v "$path" "$(mktemp -d .incoming-strays/XXXXXX)"
  done
}

# The same as clashes, for the files that are still in pieces.
will_clash() {
  case $unjoined$newline in
    *"$tab$1$newline"*) [ -d "$1" ] ;;
    *"$tab$1/"*) [ -e "$1" ] && [ ! -d "$1" ] ;;
    *) false ;;
  esac
}

# Prints the paths in the input that clash with the waiting files.
clashing() {
  while IFS= read -r path; do
    if clashes "$path" "$incoming/held" || will_clash "$path"; then printf '%s\n' "$path"; fi
  done
}

# What no longer clashes was put there by a switch that was cut short.
in_the_way() { listed in-the-way | clashing; }

files_in_the_way() { in_the_way | find_from '! -type d -print0' | one_per_line | cut -c 3-; }

# Deletes only the installed edition's files and empty folders. Anything else is left as a stray.
clear_the_way() {
  [ -n "$(in_the_way)" ] || return 0
  files_in_the_way | among installed_files | except installed_sections | xargs -rd '\n' rm -f --
  # The section indexes go last, since a second run would need them to find the rest.
  files_in_the_way | among installed_sections | xargs -rd '\n' rm -f --
  in_the_way | find_from '-type d -empty -delete'
  files_in_the_way | sed "s|.*|Moving & into .incoming-strays, since no installed index lists it.|"
}

delete_pieces() { pieces "$1" | xargs -r rm -f; }

# Leaves a split file waiting like a whole one. Its pieces only go once that's safely on the disk.
join_file() {
  held=$incoming/held/$path
  trap '' XFSZ  # That signal could leave a core dump in the repository.
  [ ! -d "$held" ] || rm -rf "$held"  # It has only empty folders.
  joined "$position" >"$joining" && [ "$(checksum <"$joining")" = "$sum" ] &&
    mkdir -p "${held%/*}" && mv -f "$joining" "$held" && sync -f "$incoming" || {
    rm -f "$joining"
    printf 'import.sh: %s\n' "Can't write ./$path, so nothing was changed outside $incoming." \
      "Make room for it, and run the switch again." >&2
    exit 1
  }
  delete_pieces "$position"
}

# Only one file at a time takes room twice, so what an earlier run left has to go first.
join_files() {
  joining=$incoming/joining
  rm -rf "$joining"
  for position in $(split_positions); do
    case $newline$unjoined in *"$newline$position$tab"*) ;; *) delete_pieces "$position" ;; esac
  done
  each_unjoined join_file
  unjoined=
}

# Installs the files that wait in $1. Moving them needs no more room, and doesn't write into an old
# file, which may have other names.
move_in() {
  # An empty folder may be another snapshot's, and mustn't push a file aside.
  find "$1" -mindepth 1 -type d -empty -delete
  clear_the_way
  set_strays_aside "$1"
  folders=$(find "$1" -type d -printf './%P\n')
  printf '%s\n' "$folders" | xargs -d '\n' mkdir -p
  printf '%s\n' "$folders" | while IFS= read -r folder; do
    # find would take a {} in any of the command's words for its own.
    folder=$folder find "$1/$folder" -maxdepth 1 -type f -exec sh -c 'mv -ft "$folder" "$@"' sh {} +
  done
}

obsolete_folders() { listed obsolete | folders_above; }

# Deletes the obsolete files, and then the folders that they leave empty, from the deepest up.
delete_obsolete() {
  listed obsolete | xargs -rd '\n' rm -f --
  obsolete_folders | while IFS= read -r folder; do
    if [ -d "$folder" ]; then printf '%s\n' "$folder"; fi
  done | xargs -rd '\n' rmdir --ignore-fail-on-non-empty --
}

# Prints the waiting files, and all that's in the folders above the obsolete ones.
neighbors() {
  obsolete_folders | find_from '-mindepth 1 -maxdepth 1 -print0' | one_per_line | cut -c 3-
  waiting_files
}

lasting_folders() { neighbors | except listed obsolete | except obsolete_folders | folders_above; }

# Prints what delete_obsolete will delete, if it's there.
obsolete_paths() { listed obsolete; obsolete_folders | except lasting_folders; }

# Prints what set_strays_aside will move, apart from what clear_the_way leaves for it.
strays() {
  { waiting_files | find_from '-maxdepth 0 -type d' | cut -c 3-; waiting_files | folders_above; } |
    clashing | except listed in-the-way
}

# Prints the paths that are removed with all that's below them.
cleared() { echo "$incoming"; in_the_way; }

# Prints the other folders that the switch has to write to.
changed_folders() {
  { echo index; waiting_files; } | sed 's|^|./|; s|/[^/]*$||' | sort -u | while IFS= read -r folder; do
    until [ -d "$folder" ]; do folder=${folder%/*}; done
    printf '%s\n' "$folder"
  done
  obsolete_paths | find_from "-maxdepth 0 -printf '%h\n'"
  # Moving a folder changes its entry for its parent.
  strays | find_from '-maxdepth 0 -type d'
}

# Prints the folders where the switch has to replace or remove something of another user's.
shared_folders() {
  not_ours="! -uid $(id -u) -printf '%h\n'"
  { echo index; waiting_files; obsolete_paths; strays; } | find_from "-maxdepth 0 $not_ours"
  cleared | find_from "$not_ours"
}

is_open() { [ -d "$1" ] && [ -w "$1" ] && [ -x "$1" ]; }

# Only its owner or root may open it with this flag, or remove others' files if it's sticky.
is_ours() { dd if="$1" iflag=noatime count=0; }

# Prints the folders that the switch would have to change, and can't.
barred_folders() {
  changed=$(changed_folders | sort -u)
  printf '%s\n' "$changed" | while IFS= read -r folder; do
    is_open "$folder" || printf '%s\n' "$folder"
  done
  obsolete_folders | find_from '-maxdepth 0 -type d ! -executable'
  cleared | find_from '-type d \( ! -readable -o ! -empty ! \( -writable -executable \) \)'

  sticky=$({ printf '%s\n' "$changed"; cleared | find_from '-type d'; } | while IFS= read -r folder; do
    if [ -k "$folder" ] && ! is_ours "$folder"; then printf '%s\n' "$folder"; fi
  done)
  [ -z "$sticky" ] || printf '%s\n' "$sticky" | among shared_folders

  if { [ -e .incoming-strays ] || [ -L .incoming-strays ]; } && ! is_open .incoming-strays; then
    [ -z "$(strays; files_in_the_way | except installed_files)" ] || echo ./.incoming-strays
  fi
}

# Some of the paths that it looks for needn't be there, so find's failures are ignored.
check_folders() {
  refuse_any "$(set +e; barred_folders 2>/dev/null | sort -u)" \
    "The switch has to change the folders above, and can't."
}

# Prints all that's to be imported from the disc $1, with a slash after each folder.
on_disc() { find_in "$1" \( -type d -printf '%P/\0' -o -printf '%P\0' \) | one_per_line; }

# In that form, anything at an installed file's path, and anything but a folder above one.
taken_paths() { installed_files | sed 's|$|/|' | with_folders; }

# Prints what's here and would be lost by copying in the disc $1, apart from the import's own files.
displaced_by() {
  on_disc "$1" | grep -v '^\.incoming-' | while IFS= read -r entry; do
    path=./${entry%/}
    case $entry in
      */) [ ! -d "$path" ] || continue ;;
      *) if is_file "$path" && is_file "$1/$path" && cmp -s -- "$path" "$1/$path"; then continue; fi ;;
    esac
    if [ -e "$path" ]; then printf '%s\n' "$entry"; fi
  done
}

is_file() { [ -f "$1" ] && [ ! -L "$1" ]; }

# Prints the paths on the disc $1 that would harm the installed edition. A snapshot has none, but
# they may have been left on its drive.
harmful_on() {
  on_disc "$1" | among taken_paths
  # Without a section index, or through a link, the edition could need any file that's here.
  if [ -n "$(installed_sections | except intact_sections; installed_files | links)" ]; then
    displaced_by "$1"
  fi
}

disc() {
  take_turn
  incoming=$(printf %s "$1"/.incoming-*)
  [ -d "$incoming" ] || refuse "$1 isn't a snapshot's disc."
  check_base "$incoming"
  # Without this stamp, files with the copies' names may be the edition's own.
  if [ -f "$incoming/with-script" ]; then has_copies=-true; fi
  find_in "$1" -printf '%P\n' | check_no_links
  refuse_any "$(harmful_on "$1" | sed 's|/$||; s|^|./|' | sort -u)" \
    "The paths above could damage the installed edition. Were they left on the drive?"
  set_strays_aside "$1"
  find_in "$1" -prune -exec cp -R --no-preserve=mode --remove-destination -t . -- {} +
}

is_installed() { [ -f index ] && head -n 1 index | grep -qx "[^0-9]*0*$1[^0-9]*"; }

# Each step can be taken twice, so a switch that was cut short is finished by running it again.
# The syncs keep a power cut from losing one step and keeping a later one.
switch() {
  case $1 in *[!0-9]*) usage ;; esac
  take_turn
  incoming=.incoming-$1
  if ! is_installed "$1"; then
    check_edition
    check_folders
    sync -f .
    join_files
    if [ -d "$incoming/held" ]; then move_in "$incoming/held"; fi
    sync -f .
    mv -f "$incoming/index" index
  elif [ -d "$incoming" ] && has_lists index; then
    check_folders
  fi

  [ -d "$incoming" ] || return 0
  sync .
  # If the lists aren't whole now, an earlier run had used them and begun to delete them.
  if has_lists index; then delete_obsolete; fi
  rm -rf "$incoming"
}

case "$#:${1-}:${2-}" in
  2:disc:?*) disc "$2" ;;
  2:switch:?*) switch "$2" ;;
  *) usage ;;
esac </dev/null  # Without a terminal, no tool asks a question.
