// The instructions for the person who imports a snapshot.
import ./incoming { incoming_path }
import ./plan { Plan }

// The names of one snapshot's discs all have the same width, so that they sort in order.
pub fn disc_name(at: Int, disc_count: Int) -> Text {
  "disc-{(at + 1).zero_pad(max(3, "{disc_count}".size))}"
}

// A line on where to get import.sh, or nothing if it isn't on the discs.
fn script_text(snapshot: Plan) -> Text {
  if not snapshot.has_script() { return "" }
  "Copy import.sh from the first disc, {disc_name(0, snapshot.discs.size)}, to your home folder.\n"
}

fn disc_steps(snapshot: Plan) -> List<Text> {
  var steps: List<Text> = [
    if snapshot.base is some(base) {
      "Go on only if the first line of index is \"edition {base.edition}\"."
    } else {
      "Go on only if there's no file named index yet."
    },
  ]
  for at, disc in snapshot.discs {
    files = (disc.parcels.size + disc.pieces.size + disc.stamps.size).with_noun("file", "files")
    amount = "{files}, {disc.bytes_to_import().with_commas()} bytes"
    steps.push("Copy the contents of {disc_name(at, snapshot.discs.size)} in ({amount}).")
  }

  steps
}

// A paragraph on the split files, or nothing if there are none.
fn pieces_text(snapshot: Plan) -> Text {
  largest = snapshot.split.map(entry => entry.content.size).max() else return ""

  var carriers = Map<Text, Set<Text>>()
  for at, disc in snapshot.discs {
    name = disc_name(at, snapshot.discs.size)
    for piece in disc.pieces { carriers.get_or_insert(piece.file.path, Set()).add(name) }
  }

  lines = snapshot.split.map(entry => {
    "{entry.path} is in pieces on {carriers[entry.path].keys().join(", ")}.\n"
  })

  "{lines.join("")}The switch needs {largest.with_commas()} bytes of spare room to join them.\n\n"
}

fn switch_steps(snapshot: Plan) -> List<Text> {
  incoming = incoming_path(snapshot.target.top.edition, "")
  changes = snapshot.changes

  var steps: List<Text> = [
    "Check every file of the new edition, and stop if one is missing or damaged.",
  ]
  if not snapshot.split.is_empty() {
    steps.push("Join each split file in {incoming}held, and delete its pieces.")
  }

  if not changes.in_the_way.is_empty() {
    steps.push("Delete the files and folders listed in {incoming}in-the-way-*.txt.")
  }

  // The top index is always held, and has a step of its own.
  if changes.held.size > 1 or not snapshot.split.is_empty() {
    steps.push("Move the contents of {incoming}held in, replacing files.")
  }

  steps.push("Move {incoming}index to index.")
  if not changes.obsolete.is_empty() {
    steps.push("Delete the files listed in {incoming}obsolete-*.txt, and any folders left empty.")
  }

  steps + ["Delete {incoming.trim_suffix("/")}."]
}

fn numbered(steps: [Text], first: Int) -> Text {
  List.filled_by(steps.size, at => "{first + at}. {steps[at]}\n").join("")
}

pub fn text(snapshot: Plan) -> Text {
  number = snapshot.target.top.edition
  first_steps = disc_steps(snapshot)
  """
    Import order for edition {number}

    {script_text(snapshot)}Work at the top of the repository, with this snapshot's import.sh in your home folder.
    To copy a disc in, run: sh ~/import.sh disc MOUNTED-FOLDER
    You may stop after any disc, and go on later.

    {numbered(first_steps, 1)}
    {pieces_text(snapshot)}When every disc is in, run: sh ~/import.sh switch {number}
    It takes these steps. If it's cut short, run it again at once.

    {numbered(switch_steps(snapshot), first_steps.size + 1)}
    """
}
