import ./discs { Medium }
import ./samples { edition_of }

const medium = Medium { capacity: 1000 }

test "the discs come first, then the top index, and only then is anything obsolete" {
  inside = edition_of(6, [("a", "1"), ("gone", "1")])
  target = edition_of(7, [("a/b", "x".repeat(1000))])
  expect text(plan.make(inside, target, medium)) == """
    Import order for edition 7

    Work at the top of the repository, with this snapshot's import.sh in your home folder.
    To copy a disc in, run: sh ~/import.sh disc MOUNTED-FOLDER
    You may stop after any disc, and go on later.

    1. Go on only if the first line of index is "edition 6".
    2. Copy the contents of disc-001 in (3 files, 1,000 bytes).
    3. Copy the contents of disc-002 in (6 files, 174 bytes).

    When every disc is in, run: sh ~/import.sh switch 7
    It takes these steps. If it's cut short, run it again at once.

    4. Check every file of the new edition, and stop if one is missing or damaged.
    5. Delete the files and folders listed in .incoming-7/in-the-way-*.txt.
    6. Move the contents of .incoming-7/held in, replacing files.
    7. Move .incoming-7/index to index.
    8. Delete the files listed in .incoming-7/obsolete-*.txt, and any folders left empty.
    9. Delete .incoming-7.

    """
}

test "each split file has a line, and the spare room is the largest one's size" {
  target = edition_of(7, [("z", "x".repeat(1500)), ("whole", "1"), ("a b", "x".repeat(601))])
  expect text(plan.make(none, target, Medium { ..medium, max_file: 600 })).ends_with("""
    2. Copy the contents of disc-001 in (8 files, 1,000 bytes).
    3. Copy the contents of disc-002 in (4 files, 1,000 bytes).
    4. Copy the contents of disc-003 in (3 files, 414 bytes).

    a b is in pieces on disc-001.
    z is in pieces on disc-001, disc-002, disc-003.
    The switch needs 1,500 bytes of spare room to join them.

    When every disc is in, run: sh ~/import.sh switch 7
    It takes these steps. If it's cut short, run it again at once.

    5. Check every file of the new edition, and stop if one is missing or damaged.
    6. Join each split file in .incoming-7/held, and delete its pieces.
    7. Move the contents of .incoming-7/held in, replacing files.
    8. Move .incoming-7/index to index.
    9. Delete .incoming-7.

    """)
}

test "with the script, the order says where it is, and doesn't count the copies" {
  target = edition_of(1, [("a", "x".repeat(1000)), ("p/b", "y".repeat(1000))])
  expect text(plan.make(none, target, Medium { capacity: 1_000_000 }, with_script: true))
    .starts_with("""
      Import order for edition 1

      Copy import.sh from the first disc, disc-001, to your home folder.
      Work at the top of the repository, with this snapshot's import.sh in your home folder.
      To copy a disc in, run: sh ~/import.sh disc MOUNTED-FOLDER
      You may stop after any disc, and go on later.

      1. Go on only if there's no file named index yet.
      2. Copy the contents of disc-001 in (7 files, 2,240 bytes).

      """)
}

test "a step with nothing to do is left out" {
  order = text(plan.make(edition_of(6, []), edition_of(7, []), medium))
  expect order.ends_with("damaged.\n4. Move .incoming-7/index to index.\n5. Delete .incoming-7.\n")
}

test "a first snapshot mustn't be imported over an edition" {
  expect text(plan.make(none, edition_of(7, []), medium))
    .contains("1. Go on only if there's no file named index yet.\n")
}

test disc_name {
  0, 1      => "disc-001"
  0, 1000   => "disc-0001"
  999, 1000 => "disc-1000"
}
