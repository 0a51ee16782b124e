#!/bin/sh
# Imports a snapshot. Run it inside, at the top of the repository, with GNU's tools and flock.
# The shell has to have `local`, as dash and bash do.
#
#   import.sh disc FOLDER      copies in the disc that's mounted at FOLDER
#   import.sh switch EDITION   installs that edition, once all its discs are in
#
# A step first checks and plans, through `ask`, and only then changes anything.
#
# A function gets what it needs from its arguments and its input, and its variables are local. The
# exceptions are the globals below, and that `ask` and the functions named set_… set variables that
# their caller has made local.
set -euf
export LC_ALL=C
trap '[ $? = 0 ] || exit 1' EXIT

tab=$(printf '\t')
newline='
'
IFS=$newline  # An unquoted list is split into its lines.

# The file in .incoming-N that's written before it's renamed into place.
scratch_name=joining

# A step sets these two once: the snapshot's folder here, such as .incoming-7, and the importer's group.
incoming= importer_group=

# give_group keeps this: the last folder whose files it couldn't give their group.
warned_of=

usage() {
  echo "usage: import.sh (disc FOLDER | switch EDITION)" >&2
  trap - EXIT
  exit 2
}

refuse() {
  echo "import.sh: $1 Nothing was changed." >&2
  exit 1
}

# One step runs at a time. The tools that it starts share its lock, in case they outlive it.
take_turn() {
  exec 9<.
  flock --nonblock 9 || { echo "Waiting for another import.sh to end."; flock 9; }
}

# ## Checks that have to finish

# Prints the list $1, if it isn't empty.
lines() { printf %s "${1:+$1$newline}"; }

# sh overlooks a failure inside a pipe or an argument, so `ask` goes by standard error. The shell
# reports its own failures there, and this makes sure that the tools do.
for tool in cat cut find id sed sha256sum sort tr uniq xargs; do
  eval "$tool() { command $tool \"\$@\" || { echo 'import.sh: $tool failed.' >&2; false; }; }"
done

# Sets the variable $1 to what the command after it prints. Refuses if any part of that fails.
ask() {
  local answer trouble
  answer=$(
    set +e
    shift
    exec 3>&1
    trouble=$("$@" 2>&1 >&3) && [ -z "$trouble" ] || { lines "$trouble" >&2; false; }
  ) || refuse "A check couldn't be finished."
  eval "$1=\$answer"
}

yes_if() { if "$@"; then echo yes; fi; }

# Succeeds if the given command does. Refuses if it can't tell.
holds() { local verdict; ask verdict yes_if "$@"; [ -n "$verdict" ]; }

# Refuses, for the reason $1, if the command after it prints any paths.
refuse_any() {
  local reason="$1" culprits
  shift
  ask culprits "$@"
  lines "$culprits" >&2
  [ -z "$culprits" ] || refuse "$reason"
}

# ## Paths and names
#
# A list has a *path* on each line, as an index gives it. Other files may have backslashes or line
# breaks in theirs, and a list has those as \\ and \n. Tools and tests get a *name* instead, which
# isn't escaped, and begins with ./ so that it can't be taken for an option.

# Turns strings that end in NUL into escaped lines.
escaped() { sed -z 's/\\/\\\\/g; s/\n/\\n/g' | tr '\0' '\n'; }

# Messages show paths in this form.
with_dot() { sed 's|^|./|'; }

# Drops each line's first ./, and anything before it.
after_dot() { cut -d / -f 2-; }

# These turn paths into names that end in NUL, and back.
as_names() { set -- $(cat); [ $# = 0 ] || printf './%b\0' "$@"; }
as_paths() { escaped | after_dot; }

# Sets $name to that of the path $2, which starts at the folder $1. The dot keeps a last line break.
set_name() { case $2 in *\\*) name=$1/$(printf %b. "$2"); name=${name%.} ;; *) name=$1/$2 ;; esac; }

# ## Lists

has_line() { case $newline$1$newline in *"$newline$2$newline"*) ;; *) false ;; esac; }

# These print the input's lines that the given command prints too, and those that it doesn't.
among() { { sort -u; "$@" | sort -u; } | sort | uniq -d; }
except() { { sort -u; "$@" | sed p; } | sort | uniq -u; }

# Prints each path in the input, and then the folders above it.
with_folders() { sed -n ':up; p; s|/[^/]*$||; t up'; }

# Prints each folder above the paths in the input once, and after those that are in it.
folders_above() { sed -n 's|/[^/]*$||p' | uniq | with_folders | sort -ru; }

# Prints the paths in the input whose names pass the given test.
those() {
  local path name
  for path in $(cat); do
    name=./$path
    case $path in *\\*) set_name . "$path" ;; esac  # The call is slow, and seldom needed.
    if "$@" "$name"; then printf '%s\n' "$path"; fi
  done
}

exists() { [ -e "$1" ] || [ -L "$1" ]; }
is_file() { [ -f "$1" ] && [ ! -L "$1" ]; }
can_read() { [ -f "$1" ] && [ -r "$1" ]; }
needs_folder() { [ ! -d "$1" ]; }
is_other_than_folder() { [ -e "$1" ] && [ ! -d "$1" ]; }
is_open() { [ -d "$1" ] && [ -w "$1" ] && [ -x "$1" ]; }
can_list() { [ -d "$1" ] && [ -r "$1" ] && [ -x "$1" ]; }

# No test can see what's in such a folder.
is_shut() { [ -d "$1" ] && [ ! -x "$1" ]; }

shut_folders() { lines "$1" | those is_shut | with_dot; }

# Runs find from each path in the input, with the expression $1.
find_from() { as_names | xargs -r0 sh -c "find \"\$@\" $1" sh; }

# The same, but skips the paths that aren't there, and stays out of the folders that it can't list.
# barred_folders names those.
walk() { those exists | find_from "\( $1 \) , -type d ! \( -readable -executable \) -prune"; }

# Runs the function $1 on the names of the paths $3, which start at the folder $2, many at a time.
# With a fourth argument, each batch is from one folder. It uses no pipe, so any failure ends the step.
in_batches() {
  local action="$1" from="$2" paths="$3" by_folder="${4-}" path name
  set --
  for path in $paths; do
    set_name "$from" "$path"
    if [ $# = 100 ] || { [ $# != 0 ] && [ -n "$by_folder" ] && [ "${name%/*}" != "${1%/*}" ]; }; then
      "$action" "$@"
      set --
    fi
    set -- "$@" "$name"
  done
  [ $# = 0 ] || "$action" "$@"
}

make_folders() { mkdir -p "$@"; }
delete_files() { rm -f "$@"; }
delete_if_empty() { rmdir --ignore-fail-on-non-empty "$@"; }

# ## Stamps and indexes

# Prints the list of what to delete that's named $1, which may have come in several parts.
deletions() { find "$incoming" -maxdepth 1 -name "$1-*.txt" | sort -V | xargs -r cat; }

checksum() { sha256sum | cut -c -64; }

# Prints "CHECKSUM  ./PATH" for each file in the input.
checksums() { as_names | xargs -r0 sha256sum -z | escaped; }

# Prints the same for the index entries $1.
listed_checksums() { lines "$1" | sed 's|^\([^ ]*\) [^ ]* |\L\1\E  ./|'; }

# Prints the files in the input whose checksums the given command prints too.
matching() { checksums | among "$@" | after_dot; }

# Succeeds if the folder $1 has just one stamp named $2, and that has the input's checksum.
is_stamped() { [ "$(set +f; printf %s "$1/$2".*)" = "$1/$2.$(checksum)" ]; }

has_base() { if [ -f index ]; then cat index; fi | is_stamped "$1" base; }

# $1 is a snapshot's incoming folder, here or on a disc.
check_base() {
  [ ! -d index ] || refuse "index is a folder. Is this the top of the repository?"
  holds has_base "$1" || refuse "This snapshot wasn't made for the edition that's installed."
}

# Succeeds if the top index $1 and the lists are whole, and are all from one snapshot.
has_lists() {
  { cat "$1"; echo; deletions in-the-way; echo; deletions obsolete; } | is_stamped "$incoming" switch
}

# Prints the symbolic links that are at or above the paths that the given command prints.
links() { "$@" | with_folders | sort -u | those test -L | with_dot; }

# The import could change what a link leads to, by another name, after that had been checked.
check_no_links() {
  refuse_any "The paths above are symbolic links. Put the files or folders themselves there." links "$@"
}

# Prints the *entries* of the index $1, which are its lines of the form "CHECKSUM SIZE PATH".
entries_in() { sed '1s/^\xef\xbb\xbf//; s/\r$//; / .* /!d; $a\' "$1"; }

paths_in() { entries_in "$1" | cut -d ' ' -f 3-; }

paths_of() { lines "$1" | cut -d ' ' -f 3-; }

installed_sections() { [ ! -f index ] || paths_in index; }

# Leaves out any that's missing or damaged, or was replaced by a switch that was cut short.
intact_sections() {
  [ ! -f index ] || installed_sections | those can_read | matching listed_checksums "$(entries_in index)"
}

installed_files() {
  local section
  echo index
  installed_sections
  for section in $(intact_sections); do paths_in "./$section"; done
}

# ## The switch: checking the edition
#
# A file's *position* is where it's first listed among the new edition's entries, counting from 1.
# A list of *unjoined* files has a line for each that's still in pieces, with its position, checksum
# and path, and tabs between them.

# Prints, in order, the pieces of the file at position $1, or of every file for '*'. Each is named
# piece.POSITION.START.DISC.CHECKSUM.
pieces() {
  find "$incoming" -maxdepth 1 -type f -name "piece.$1.*" \
    -regex '.*/piece\.[1-9][0-9]*\.[0-9]+\.disc-[0-9]+\.[0-9a-f]+' | sort -t . -k 3,3n -k 4,4n
}

split_positions() { pieces '*' | cut -d . -f 3 | uniq; }

joined() { pieces "$1" | xargs -r cat; }

unjoined_paths() { lines "$1" | cut -f 3-; }

# Runs the command after $1 for each of the unjoined files $1, with its position, checksum and path.
each_unjoined() {
  [ -n "$1" ] || return 0
  local unjoined="$1" position sum path
  shift
  lines "$unjoined" | while IFS=$tab read -r position sum path; do "$@" "$position" "$sum" "$path"; done
}

# Sets $copy to the name of the whole copy of the file $1 that the switch would use.
set_copy() { if [ -f "$incoming/held/$1" ]; then copy=./$incoming/held/$1; else copy=./$1; fi; }

# Prints the unjoined files among the entries $1. A file isn't joined again if a switch that was cut
# short has done that, since some of its pieces may be gone.
find_unjoined() {
  local entries="$1" position=0 entry sum path copy
  set -- $(split_positions)
  [ $# != 0 ] || return 0
  for entry in $entries; do
    position=$((position + 1))
    [ "$position" = "${1-}" ] || continue
    shift
    sum=$(echo "${entry%% *}" | tr A-F a-f)
    path=${entry#* * }
    set_copy "$path"
    if can_read "$copy" && [ "$(checksum <"$copy")" = "$sum" ]; then continue; fi
    printf '%s\t%s\t%s\n' "$position" "$sum" "$path"
  done
}

# For each_unjoined. Prints the file's position if its path is $1.
position_if() { [ "$4" != "$1" ] || echo "$2"; }

# Prints the new edition's entries, given those of its top index, $1, and its unjoined sections, $2.
all_entries() {
  local top_entries="$1" unjoined="$2" in_pieces section copy
  in_pieces=$(unjoined_paths "$unjoined")
  lines "$top_entries"
  for section in $(paths_of "$top_entries"); do
    if has_line "$in_pieces" "$section"; then
      joined "$(each_unjoined "$unjoined" position_if "$section" | sed -n 1p)" | entries_in -
    else
      set_copy "$section"
      entries_in "$copy"
    fi
  done
}

# Prints sha256sum's checklist for the entries $1, apart from the unjoined files $2.
checklist() {
  local in_pieces entry path copy
  in_pieces=$(unjoined_paths "$2")
  for entry in $1; do
    path=${entry#* * }
    if [ -n "$in_pieces" ] && has_line "$in_pieces" "$path"; then continue; fi
    set_copy "$path"
    printf '%.64s  %s\n' "$entry" "$copy"  # An entry begins with 64 hex digits.
  done
}

# For each_unjoined.
report_unjoinable() {
  local position="$1" sum="$2" path="$3"
  [ "$(joined "$position" | checksum)" = "$sum" ] || printf './%s: FAILED to join its pieces\n' "$path"
}

damaged_discs() {
  local piece
  pieces '*' | while IFS= read -r piece; do
    [ "$(checksum <"$piece")" = "${piece##*.}" ] || echo "$piece"
  done | cut -d . -f 5 | sort -u
}

refuse_damaged() {
  local advice="Was every disc copied in full?"
  if [ -n "$(split_positions)" ]; then
    damaged_discs | sed 's/.*/A piece from & is damaged or cut short. Copy that disc in again./' >&2
    advice="$advice If some were cut for another capacity, delete $incoming and copy one set again."
  fi
  refuse "The files above are missing or damaged. $advice"
}

# Takes entries, and the unjoined files among them.
report_damaged() {
  local sums report
  sums=$(checklist "$1" "$2")
  [ -z "$sums" ] || report=$(lines "$sums" | command sha256sum --check --strict --quiet 2>&1) ||
    printf '%s\n' "${report:-import.sh: sha256sum failed.}"
  each_unjoined "$2" report_unjoinable
}

# Takes the same.
check_undamaged() {
  local damaged
  ask damaged report_damaged "$@"
  lines "$damaged" >&2
  [ -z "$damaged" ] || refuse_damaged
}

# Prints what waits in held and passes the given test of find's.
in_held() { [ ! -d "$incoming/held" ] || find "$incoming/held" "$@" -printf '%P\0' | escaped; }

# Prints what waits there and isn't among the entries $1, as another snapshot's disc may have left
# without its stamps.
not_in_new_edition() { in_held ! -type d | except paths_of "$1"; }

in_incoming() { echo index; find "$incoming" -print0 | escaped; }

refuse_mixed() {
  refuse "$incoming is incomplete or mixed. Copy any missed disc, or delete it and copy them all."
}

# Checks all of the new edition, and sets $entries and $unjoined to its entries and unjoined files.
set_checked_edition() {
  local foreign
  [ -f "$incoming/index" ] || refuse "$incoming/index is missing. Was every disc copied?"
  check_no_links in_incoming
  holds has_lists "$incoming/index" || refuse_mixed
  check_base "$incoming"
  check_no_links deletions obsolete

  # The section indexes have to be sound before they're read.
  ask entries entries_in "$incoming/index"
  check_no_links paths_of "$entries"
  ask unjoined find_unjoined "$entries"
  check_undamaged "$entries" "$unjoined"

  ask entries all_entries "$entries" "$unjoined"
  check_no_links paths_of "$entries"
  ask unjoined find_unjoined "$entries"
  check_undamaged "$entries" "$unjoined"

  ask foreign not_in_new_edition "$entries"
  [ -z "$foreign" ] || refuse_mixed
}

# ## Strays and groups, for both steps

announce_strays() {
  local path
  for path in $1; do
    printf 'Moving %s into .incoming-strays, since no installed index lists it.\n' "$path"
  done
}

# An earlier import may have left what's at the paths in the list $1. It's set aside and not deleted,
# in case it's someone's own.
set_aside() {
  local path name place
  for path in $1; do
    set_name . "$path"
    [ -e "$name" ] || continue
    mkdir -p .incoming-strays
    place=$(mktemp -d .incoming-strays/XXXXXX)
    mv -v "$name" "$place"
  done
}

# Sets $group to that of a new file in the folder $1, given the folder's own as $2. A group is written
# as chgrp takes it, so a number has a plus sign. This starts no program, since it's called so often.
set_group() { if [ -g "$1" ]; then group=$2; else group=+$importer_group; fi; }

# Succeeds if the files after $1 have the group of a new file in the folder $1.
have_new_group() {
  local folder="$1" groups group
  groups=$(find "$@" -maxdepth 0 -printf '+%G\n') || return 1
  set -- $groups
  set_group "$folder" "$1"
  shift
  while [ "${1-}" = "$group" ]; do shift; done
  [ $# = 0 ]
}

# A rename keeps a file's group. So this gives the files after $1 that of a new file in the folder $1,
# or warns.
give_group() {
  local folder="$1" group
  shift
  set_group "$folder" "--reference=$folder"
  if chgrp -f "$group" "$@" || [ "$folder" = "$warned_of" ]; then return; fi

  # That fails for another importer's files, even if they have the group already.
  if have_new_group "$folder" "$@"; then return; fi
  printf "import.sh: Warning: can't give the imported files in %s the group of a new file there.\n" "$folder" >&2
  warned_of=$folder
}

# ## The switch: joining and moving

# Includes the unjoined files $1.
waiting_files() { { in_held -type f; unjoined_paths "$1"; } | sort -u; }

# Prints what's a file here and a folder among the waiting files $1, or the reverse. What no longer
# clashes was put there by a switch that was cut short.
clashing() {
  lines "$1" | those test -d
  lines "$1" | folders_above | those is_other_than_folder
}

# Prints the old edition's files and folders that clash with the waiting files $1.
find_in_the_way() { clashing "$1" | among deletions in-the-way; }

# Prints the paths in the input that aren't among the installed files $1.
not_in_old_edition() { except lines "$1"; }

# Prints what else has to make way for the waiting files. A file with the new contents needn't.
find_strays() {
  local waiting="$1" in_the_way="$2" installed="$3" entries="$4" own
  clashing "$waiting" | except lines "$in_the_way"
  own=$(lines "$waiting" | not_in_old_edition "$installed" | those is_other_than_folder)
  [ -z "$own" ] || lines "$own" | except already_new "$own" "$entries"
  # An empty file passes for no top index.
  if [ -e index ] && [ ! -s index ]; then echo index; fi
}

# Prints the files $1 that have the contents that the entries $2 give them.
already_new() { lines "$1" | those is_file | matching listed_checksums "$2"; }

# Prints the paths $1, and all that's below them, if they pass find's test $2.
at_or_below() { lines "$1" | walk "$2 -print0" | as_paths; }

# The installed section indexes come last, since a second run needs them to tell that edition's files
# from strays.
sections_last() {
  lines "$1" | except installed_sections
  lines "$1" | among installed_sections
}

# These take what's in the way and the installed files, and divide up all that's there.
find_old_files() { sections_last "$(at_or_below "$1" '! -type d' | among lines "$2")"; }
find_own_files() { at_or_below "$1" '! -type d' | not_in_old_edition "$2"; }
find_old_folders() { at_or_below "$1" '-type d' | sort -r; }

# For each_unjoined. Prints a *join*: the file's checksum, path and pieces, with tabs between them.
join_line() {
  local position="$1" sum="$2" path="$3"
  printf '%s\t%s\t%s\n' "$sum" "$path" "$(pieces "$position" | tr '\n' '\t')"
}

needed_pieces() { lines "$1" | cut -f 3- | tr '\t' '\n'; }

# Prints the pieces that none of the joins $1 needs.
find_spare_pieces() { pieces '*' | except needed_pieces "$1"; }

missing_folders_above() { lines "$1" | folders_above | those needs_folder; }

# Leaves the file of the join $1 waiting like a whole one. Its pieces only go once that's safely on
# the disk.
join_file() {
  local IFS="$newline$tab"  # The first is what "$*" puts between the pieces.
  set -- $1
  local sum="$1" path="$2" held="$incoming/held/$2" scratch="$incoming/$scratch_name"
  shift 2
  [ ! -d "$held" ] || rm -rf "$held"  # It has only empty folders.
  in_batches cat . "$*" >"$scratch" && [ "$(checksum <"$scratch")" = "$sum" ] &&
    mkdir -p "${held%/*}" && mv -f "$scratch" "$held" && sync -f "$incoming" || {
    rm -f "$scratch"
    printf 'import.sh: %s\n' "Can't write ./$path, so nothing was changed outside $incoming." \
      "Make room for it, and run the switch again." >&2
    exit 1
  }
  in_batches delete_files . "$*"
}

# Only one file at a time takes room twice, so what an earlier run left has to go first.
join_files() {
  local joins="$1" spare_pieces="$2" join
  trap '' XFSZ  # That signal could leave a core dump in the repository.
  rm -rf "$incoming/$scratch_name"
  in_batches delete_files . "$spare_pieces"
  for join in $joins; do join_file "$join"; done
}

# Installs waiting files that are all for one folder. Moving them needs no more room, and doesn't
# write into an old file, which may have other names.
install_files() {
  local folder=".${1#"$incoming/held"}"
  folder=${folder%/*}
  give_group "$folder" "$@"
  mv -ft "$folder" "$@"
}

# ## The switch: the folders that it needs
#
# A folder is *barred* if the switch has to change it, and can't. They're printed as names and not
# paths, so that the top of the repository is ".".

# Only its owner or root may open it with this flag, or remove others' files if it's sticky.
is_ours() { dd if="$1" iflag=noatime count=0 2>/dev/null; }

# These print the folders $1 that can't be written to, and those that are sticky and someone else's.
not_open() {
  local folder
  for folder in $1; do is_open "$folder" || printf '%s\n' "$folder"; done
}

others_sticky() {
  local folder
  for folder in $1; do
    if [ -k "$folder" ] && ! is_ours "$folder"; then printf '%s\n' "$folder"; fi
  done
}

parent_names() { with_dot | sed 's|/[^/]*$||'; }

# Prints the folder that each of the paths $1 is in, or else the nearest above it that's there.
nearest_folders() {
  local folder
  for folder in $(lines "$1" | parent_names | sort -u); do
    until [ -d "$folder" ]; do folder=${folder%/*}; done
    printf '%s\n' "$folder"
  done
}

# Prints the folder that each of the paths $1 is in, if that path is there.
folders_holding() { lines "$1" | those exists | parent_names; }

# Prints the folders where another user owns one of the paths $1, or anything at or below those of $2.
shared_folders() {
  local not_ours
  not_ours="! -uid $(id -u) -printf '%h\n'"
  lines "$1" | those exists | find_from "-maxdepth 0 $not_ours"
  lines "$2" | walk "$not_ours"
}

# Prints the folders that bar putting something at each of the paths $1, deleting each of $2, and
# removing each of $3 with all that's below it.
barred_folders() {
  local placed="$1" deleted="$2" cleared="$3" changed sticky
  changed=$({ nearest_folders "$placed"; folders_holding "$deleted"; } | sort -u)
  not_open "$changed"
  lines "$cleared" | walk '-type d \( ! -readable -o ! -empty ! \( -writable -executable \) \) -print'
  sticky=$(others_sticky "$changed$newline$(lines "$cleared" | walk '-type d -print')")
  [ -z "$sticky" ] || lines "$sticky" | among shared_folders "$placed$newline$deleted" "$cleared"
}

obsolete_folders() { lines "$1" | folders_above; }

# Prints the folders that deleting the obsolete files $1 may leave empty, from the deepest up.
find_emptied() { obsolete_folders "$1" | those test -d; }

# Prints the folders that will still have something in them once the obsolete files have gone.
lasting_folders() {
  local obsolete="$1" emptied="$2" waiting="$3"
  {
    lines "$emptied" | those can_list | find_from '-mindepth 1 -maxdepth 1 -print0' | as_paths
    lines "$waiting"
  } | except lines "$obsolete" | except obsolete_folders "$obsolete" | folders_above
}

# Prints the folders that bar the tidying. A folder that's about to get a waiting file won't go.
barred_for_tidying() {
  local obsolete="$1" emptied="$2" waiting="${3-}" going=
  [ -z "$emptied" ] || going=$(lines "$emptied" | except lasting_folders "$obsolete" "$emptied" "$waiting")
  barred_folders index "$obsolete$newline$going" "$incoming"
  shut_folders "$emptied"
}

# Prints those that bar a whole switch.
barred_for_switch() {
  local waiting="$1" in_the_way="$2" strays="$3" own_files="$4" obsolete="$5" emptied="$6"
  barred_folders "$waiting$newline$strays" '' "$in_the_way"
  # Moving a folder changes its entry for its parent.
  not_open "$(lines "$strays" | those test -d | with_dot)"
  [ -z "$strays$own_files" ] || ! exists .incoming-strays || not_open ./.incoming-strays
  barred_for_tidying "$obsolete" "$emptied" "$waiting"
}

# Prints each line that the given command prints once.
sorted() { "$@" | sort -u; }

# Refuses if the given command prints any barred folders.
check_folders() { refuse_any "The switch has to change the folders above, and can't." sorted "$@"; }

# ## The disc step
#
# A disc's *items* are the paths to import from it, with a slash after each folder's.

without_slash() { sed 's|/$||'; }

item_paths() { lines "$1" | without_slash; }

item_folders() { lines "$1" | sed -n 's|/$||p'; }

# Prints the items of the disc that's mounted at $1.
find_items() {
  local mounted="$1"
  set -- -type d -printf '%P/\0' -o -printf '%P\0'
  # Without this stamp, files with the copies' names may be the edition's own. Only what's at the top
  # comes straight after /./
  if [ -f "$mounted/$incoming/with-script" ]; then
    set -- \( -path '*/./import.sh' -o -path '*/./import-order.txt' \) -prune -o "$@"
  fi
  find "$mounted/." -mindepth 1 "$@" | escaped
}

outside_incoming() { sed '/^\.incoming-/d'; }

# Succeeds if $2 is a file both here and on the disc at $1.
is_file_on_both() { [ -f "$2" ] && [ ! -L "$2" ] && is_file "$1/$2"; }

checksums_on_disc() { (CDPATH= cd -P -- "$1" && lines "$2" | checksums); }

# A *twin* is a file that's here already, with the contents of the one that's arriving.
find_twins() {
  local mounted="$1" items="$2" both
  both=$(lines "$items" | outside_incoming | those is_file_on_both "$mounted")
  [ -z "$both" ] || lines "$both" | matching checksums_on_disc "$mounted" "$both"
}

# Succeeds if there's something here that the item $1 can't be merged with.
is_occupied() {
  case $1 in
    */) is_other_than_folder "${1%/}" ;;
    ./.incoming-*) [ -d "$1" ] ;;
    *) [ -e "$1" ] ;;
  esac
}

# Prints what has to make way for the items $1. The twins $2 needn't.
find_displaced() { lines "$1" | those is_occupied | except lines "$2" | without_slash; }

# Prints the files in the input that have a new file's owner and mode, and no other name.
with_new_owner_and_mode() {
  local mode
  mode=$(printf %o $((0666 & ~$(umask))))
  find_from "-maxdepth 0 -uid $(id -u) -perm $mode -links 1 -print0" | as_paths
}

# Prints each path in the input after its folder, so a/b gives a/. and a/b.
after_its_folder() { sed 'h; s|[^/]*$|.|; p; g'; }

# Prints "FOLDER_GROUP FILE_GROUP ./PATH" for each file in the input.
both_groups() { after_its_folder | find_from "-maxdepth 0 -printf '+%G ' -type f -printf '%p\0'" | escaped; }

# Prints the files in the input that have the group of a new file in their folder.
with_new_group() {
  local line groups path name group
  for line in $(both_groups); do
    groups=${line%% ./*} path=${line#* ./}
    set_name . "$path"
    set_group "${name%/*}" "${groups% *}"
    if [ "${groups#* }" = "$group" ]; then printf '%s\n' "$path"; fi
  done
}

# Prints the twins $1 that are just what copying them in would give.
as_if_copied() { lines "$1" | with_new_owner_and_mode | with_new_group; }

twins_to_renew() { [ -z "$1" ] || lines "$1" | except as_if_copied "$1"; }

hides_a_file() { [ -L "$1" ] || is_shut "$1"; }

# Prints any reasons to doubt that the installed files $1 are all that the edition needs. Without a
# section index, or through a link, it could need any file that's here.
doubts() {
  installed_sections | except intact_sections
  lines "$1" | with_folders | sort -u | those hides_a_file
}

# Prints the items that would disturb the files $1. For a/b, those are a/b/, a/b and a.
disturbing() { lines "$1" | sed 's|$|/|' | with_folders; }

# Prints the paths on the disc that would harm the installed edition. A snapshot has none, but they
# may have been left on its drive. $3 is what the items would displace.
harmful() {
  local items="$1" installed="$2" displaced
  displaced=$(lines "$3" | outside_incoming)
  {
    lines "$items" | among disturbing "$installed"
    [ -z "$displaced" ] || [ -z "$(doubts "$installed")" ] || lines "$displaced"
  } | without_slash | with_dot | sort -u
}

missing_folders() { lines "$1" | those needs_folder; }

top_paths() { lines "$1" | sed '/\/./d' | without_slash | outside_incoming; }

# Copies in only what isn't here. A cp that has the long option may fail with the short one.
add() {
  local only_new=-n
  if cp --update=none --version >/dev/null 2>&1; then only_new=--update=none; fi
  cp -R --no-preserve=mode "$only_new" -t . -- "$@"
}

# Copies each of the twins $2 from the disc at $1. A rename replaces it, so its contents are never gone.
renew() {
  local mounted="$1" twins="$2" scratch="$incoming/$scratch_name" path name
  for path in $twins; do
    set_name . "$path"
    rm -rf "$scratch"
    cp --no-preserve=mode -- "$mounted/${name#./}" "$scratch"
    give_group "${name%/*}" "$scratch"
    mv -f "$scratch" "$name"
  done
}

disc() {
  local mounted="$1" arriving items installed twins strays folders new_folders to_renew tops
  take_turn
  arriving=$(set +f; printf %s "$mounted"/.incoming-*)
  [ -d "$arriving" ] || refuse "$mounted isn't a snapshot's disc."
  incoming=${arriving##*/}
  check_base "$arriving"
  ask items find_items "$mounted"
  check_no_links item_paths "$items"
  ask installed installed_files
  ask twins find_twins "$mounted" "$items"
  ask strays find_displaced "$items" "$twins"
  refuse_any "The paths above could damage the installed edition. Were they left on the drive?" \
    harmful "$items" "$installed" "$strays"
  ask folders item_folders "$items"
  refuse_any "The folders above can't be entered." shut_folders "$folders"
  ask importer_group id -g
  ask new_folders missing_folders "$folders"
  ask to_renew twins_to_renew "$twins"
  ask tops top_paths "$items"

  announce_strays "$strays"
  set_aside "$strays"
  in_batches make_folders . "$new_folders"  # cp may clear the setgid bit of one that it makes.
  cp -R --no-preserve=mode --remove-destination -t . -- "$arriving"
  in_batches add "$mounted" "$tops"
  renew "$mounted" "$to_renew"
}

# ## The switch

is_installed() { [ -f index ] && [ -n "$(sed -n "/^[^0-9]*0*$1[^0-9]*\$/p; q" index)" ]; }

# Deletes the obsolete files $1, then each of the folders $2 if it's empty, and then $incoming.
tidy() {
  sync .
  in_batches delete_files . "$1"
  in_batches delete_if_empty . "$2"
  rm -rf "$incoming"
}

# The syncs keep a power cut from losing one step and keeping a later one.
install_edition() {
  local entries unjoined joins spare_pieces waiting moves installed in_the_way strays new_folders
  local old_files= old_folders= own_files= obsolete emptied
  set_checked_edition
  ask importer_group id -g
  ask joins each_unjoined "$unjoined" join_line
  ask spare_pieces find_spare_pieces "$joins"
  ask waiting waiting_files "$unjoined"
  ask moves sections_last "$waiting"
  ask installed installed_files
  ask in_the_way find_in_the_way "$waiting"
  ask strays find_strays "$waiting" "$in_the_way" "$installed" "$entries"
  ask new_folders missing_folders_above "$waiting"
  if [ -n "$in_the_way" ]; then
    ask old_files find_old_files "$in_the_way" "$installed"
    ask old_folders find_old_folders "$in_the_way"
    ask own_files find_own_files "$in_the_way" "$installed"
  fi
  ask obsolete deletions obsolete
  ask emptied find_emptied "$obsolete"
  check_folders barred_for_switch "$waiting" "$in_the_way" "$strays" "$own_files" "$obsolete" "$emptied"

  sync -f .
  join_files "$joins" "$spare_pieces"

  # Of what's in the way, only the installed edition's files and empty folders are deleted.
  in_batches delete_files . "$old_files"
  in_batches delete_if_empty . "$old_folders"
  announce_strays "$own_files$newline$strays"
  set_aside "$in_the_way$newline$strays"
  in_batches make_folders . "$new_folders"
  in_batches install_files "$incoming/held" "$moves" by-folder

  sync -f .
  give_group . "$incoming/index"
  mv -f "$incoming/index" index
  tidy "$obsolete" "$emptied"
}

finish_tidying() {
  local obsolete= emptied=
  # If the lists aren't whole, an earlier run had used them and begun to delete them.
  if holds has_lists index; then
    ask obsolete deletions obsolete
    ask emptied find_emptied "$obsolete"
    check_folders barred_for_tidying "$obsolete" "$emptied"
  fi
  tidy "$obsolete" "$emptied"
}

# Each change can be made twice, so a switch that was cut short is finished by running it again.
switch() {
  case $1 in *[!0-9]*) usage ;; esac
  take_turn
  incoming=.incoming-$1
  if ! holds is_installed "$1"; then
    install_edition
  elif [ -d "$incoming" ]; then
    finish_tidying
  fi
}

case "$#:${1-}:${2-}" in
  2:disc:?*) disc "$2" ;;
  2:switch:?*) switch "$2" ;;
  *) usage ;;
esac </dev/null  # Without a terminal, no tool asks a question.
