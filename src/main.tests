// These tests run the real main against two fake mirrors, on a simulated disk and network.
import tasks
import server/scenarios {
  Behavior, checkpoint, power_loss, set_peer_behavior, CommandResult, FakeResponse, PeerRequest,
  Peers, main_host, peer_address, read_file, read_file_bytes, run_command, set_peer, start_command,
  wait, write_file,
}
import ./index { Content }
import ./samples { listing, sealed, top_text, tree_of }
import ./script

with scenarios

// ## The fake mirrors

// The text of each file, by its path.
type Folder = Map<Text, Text>

// Each time mirror two is asked for main/index, it first moves on to the next of `updates`. A
// cache in front of both mirrors answers from `cached`, unless it's told to check.
shared type FakeMirrors {
  folders: Map<Text, Folder> = Map(),
  updates: List<Folder> = [],
  cached: Folder = Map(),
  requested: List<Text> = [],
}

FakeMirrors is Peers {
  fn respond(edit self, request: PeerRequest) -> FakeResponse {
    expect request.route[0] == "GET"
    path = request.route[1..].join("/")
    @requested.push(path)
    if request.header("cache-control") != "no-cache" and @cached.get(path) is some(body) {
      return FakeResponse { body }
    }

    if request.peer == "two" and path == "main/index" and not @updates.is_empty() {
      @folders["two"] = @updates.remove(0)
    }

    FakeResponse { body: @folders[request.peer].get(path) else return FakeResponse { status: 404 } }
  }
}

with Peers = FakeMirrors {}

// ## Running the tool

// Each edition keeps one file, changes one and has one of its own.
fn sample(number: Int) -> Folder {
  tree_of(number, [
    ("pool/kept", "kept"),
    ("pool/changed", "{number}".repeat(200)),
    ("pool/only-{number}", "only {number}"),
  ])
}

fn without(take folder: Folder, path: Str) -> Folder {
  folder.swap_remove(path)
  folder
}

fn with_mirrors(inside: Folder, one: Folder, two: Folder, scene: fn()) {
  Peers.folders = Map.of_pairs([("one", one), ("two", two)])
  for name in ["one", "two"] { _ = peer_address(name) }
  scenarios.run(main, autostart: false, () => {
    for path, text in inside { write_file("inside/{path}", text) }
    scene()
  })
}

// It's so small that a sample's update takes two discs.
const usual_capacity = 300

fn command(options: Str = "--inside inside --capacity {usual_capacity}") -> Text {
  "{peer_address("one")} {peer_address("two")} --out out {options}"
}

fn wrote(number: Int, stderr: Str = "") -> CommandResult {
  CommandResult { stdout: "Wrote edition-{number}: 4 files on 2 discs, 1 obsolete.\n", stderr }
}

// A run only turns to --out once it has accepted its arguments and the indexes in --inside. So with
// a file at `out`, exit 3 shows that they were accepted, whatever the mirrors have. Wrong ones
// give 2.
fn expect_accepted(arguments: Str) {
  write_file("out", "a file\n")
  run = run_command(arguments)
  expect run.exit_code == 3 and run.stdout == "" and run.stderr.contains("out")
}

// Runs the command while anything may fail. If it reports success, a power cut mustn't undo that.
// If it leaves no snapshot, it has to have failed, and a second run has to end with `expected`.
// Either way there's then a snapshot, and the caller checks that it's whole.
fn write_despite_faults(arguments: Str, expected: CommandResult) {
  run = simulate(() => run_command(arguments))
  if run.exit_code == 0 { power_loss() }
  if read_folder("out/edition-").is_empty() {
    expect run.exit_code != 0
    expect run_command(arguments) == expected
  }
}

// ## The sealed network

fn below(folder: Folder, prefix: Str) -> Folder {
  Map.of_pairs(folder.filter_map((path, text) => (copy try path.strip_prefix(prefix), copy text)))
}

fn read_folder(prefix: Str) -> Folder {
  paths = main_host().edit_disk(disk => disk.files.keys()).filter(path => path.starts_with(prefix))
  below(Map.of(paths, path => (copy path, read_file(path) else panic("it was listed"))), prefix)
}

// Joins the pieces that wait in `incoming`, and returns the files that they make.
fn joined(incoming: Folder, target: Folder) -> Folder {
  pieces = below(incoming, "piece.").map((name, text) => {
    [position, start, _, checksum] = name.split('.').list() else panic("it has four parts")
    expect checksum == Content.of(text).checksum()
    (position.to_int() else panic("a number"), start.to_int() else panic("a number"), copy text)
  })

  var files: Folder = Map()
  for (position, start, text) in pieces.sorted() {
    line = (["0 0 main/index"] + target["main/index"].lines())[position - 1]
    edit file = files.get_or_insert(line.words().last() else panic("a path"), "")
    expect file.size == start
    file.add(text)
  }

  files
}

// What a disc brings in, apart from its stamps. The operator's copies stay on a disc whose stamp
// says that it has them.
fn cargo_of(disc: Folder, number: Int) -> Folder {
  has_copies = disc.has(".incoming-{number}/with-script")
  var cargo: Folder = Map()
  for path, text in disc {
    if ["base.", "switch.", "with-script"].any(
      stamp => path.starts_with(".incoming-{number}/{stamp}")
    ) {
      expect text == ""
    } else if not (has_copies and (path == "import.sh" or path == "import-order.txt")) {
      cargo[path] = text
    }
  }

  cargo
}

// Each disc has to fit `capacity`, and may neither replace a file nor install an index.
fn after_discs(take repository: Folder, snapshot: Folder, number: Int, capacity: Int) -> Folder {
  steps = snapshot["import-order.txt"].lines().filter(line => line.contains("Copy the contents"))
  for name in steps.join(" ").words().filter(word => word.starts_with("disc-")) {
    disc = below(snapshot, "{name}/")
    expect disc.values().sum(text => text.size) <= capacity
    for path, text in cargo_of(disc, number) {
      expect not repository.has(path) and path != "index" and path != "main/index"
      repository[path] = text
    }
  }

  repository
}

// The repository after a model of an import in which nothing goes wrong. It shows that the discs
// have what's needed, and has none of import.sh's checks. The scripts in test/ run the real one.
fn imported(inside: Folder, number: Int, capacity: Int = usual_capacity) -> Folder {
  snapshot = read_folder("out/edition-{number}/")
  var repository = after_discs(inside, snapshot, number, capacity)
  incoming = below(repository, ".incoming-{number}/")
  var held = below(incoming, "held/")
  for path, text in joined(incoming, below(snapshot, "indexes/")) {
    expect not held.has(path) and repository.get(path) == inside.get(path)
    held[path] = text
  }

  in_the_way = below(incoming, "in-the-way-").values().join("")
  for cleared in in_the_way.lines() {
    repository.retain((path, _) => path != cleared and not path.starts_with("{cleared}/"))
  }

  for path, text in held {
    expect inside.get(path) != text
    repository[path] = text
  }

  repository["index"] = incoming["index"]
  obsolete = below(incoming, "obsolete-").values().join("")
  expect obsolete == snapshot["obsolete.txt"]
  repository.filter(
    (path, _) => not obsolete.lines().has(path) and not path.starts_with(".incoming-")
  )
}

// ## Choosing an edition

test "the newer edition is taken from either mirror, and what's inside isn't fetched" {
  (one, two) = each((2, 3), (3, 2), (3, 3))
  with_mirrors(sample(1), sample(one), sample(two), () => {
    expect run_command(command()) == wrote(3)
    expect imported(sample(1), 3) == sample(3)
    expect not Peers.requested.has("pool/kept")
    expect read_folder("out/.work/").is_empty()
  })
}

test "a section that's inside needn't be on any mirror" {
  files: samples.Files = [("pool/a", "a")]
  only_top = tree_of(2, files).filter((path, _) => path == "index")
  with_mirrors(tree_of(1, files), only_top, only_top, () => {
    expect run_command(command()).stdout == "Wrote edition-2: 1 file on 1 disc, 0 obsolete.\n"
    expect imported(tree_of(1, files), 2) == tree_of(2, files)
  })
}

test "a file may become a folder, and a folder a file" {
  before = tree_of(1, [("a", "1"), ("b/c", "1")])
  after = tree_of(2, [("a/d", "2"), ("b", "2")])
  with_mirrors(before, after, after, () => {
    expect run_command(command()).exit_code == 0
    expect imported(before, 2) == after
  })
}

test "an edition that can't be completed gives way to an older one" {
  with_mirrors(sample(1), without(sample(3), "main/index"), sample(2), () => {
    reason = "can't get main/index (mirror 1: not found; mirror 2: wrong checksum)"
    expect run_command(command()) == wrote(2, "snapshot: passing over edition 3: {reason}\n")
    expect imported(sample(1), 2) == sample(2)
  })
}

test "it never gives way to an edition before the one inside" {
  with_mirrors(sample(2), without(sample(3), "pool/only-3"), sample(1), () => {
    run = run_command(command())
    expect run.exit_code == 1 and run.stderr.ends_with("no newer edition can be completed\n")
    expect read_folder("out/edition-").is_empty()
  })
}

test "stale mirrors leave nothing to carry" {
  with_mirrors(sample(2), sample(1), sample(each(1, 2)), () => {
    expect run_command(command()) == CommandResult {
      stdout: "Nothing to carry: no mirror that answered has a newer edition.\n",
    }

    expect read_folder("out/").is_empty()
  })
}

test "a first snapshot has everything, and its indexes are the next one's inside" {
  with_mirrors(Map(), sample(1), sample(1), () => {
    expect run_command(command("--first --capacity 0.3K")).exit_code == 0
    expect imported(Map(), 1) == sample(1)

    Peers.folders["two"] = sample(2)
    expect run_command(command("--inside out/edition-1/indexes --capacity 300")) == wrote(2)
  })
}

test "two mirrors in mid-update complete an edition between them" {
  // One has begun with the top index, and the other will end with it.
  var one = sample(2), two = sample(3)
  one["index"] = sample(3)["index"]
  one["pool/only-3"] = "only 3"
  two["index"] = sample(2)["index"]
  two["pool/only-3"] = "onl"
  with_mirrors(sample(1), one, two, () => {
    expect run_command(command()) == wrote(3)
    expect imported(sample(1), 3) == sample(3)
  })
}

test "a cache on the way doesn't hide any of an edition" {
  with_mirrors(sample(1), sample(2), sample(2), () => {
    Peers.cached = sample(1)
    expect run_command(command()) == wrote(2)
  })
}

test "if the mirrors disagree about one edition, the first that can be completed wins" {
  rival = tree_of(2, [("pool/rival", "r")])
  is_whole = each(true, false)
  one = if is_whole { sample(2) } else { without(sample(2), "pool/only-2") }
  with_mirrors(sample(1), one, rival, () => {
    expect run_command(command()).exit_code == 0
    expect imported(sample(1), 2) == if is_whole { sample(2) } else { rival }
  })
}

test "a mirror that moves on during the run is followed" {
  with_mirrors(sample(1), sample(1), sample(2), () => {
    Peers.updates = [sample(3)]
    expect run_command(command()).stdout == wrote(3).stdout
    expect imported(sample(1), 3) == sample(3)
  })
}

test "an edition that was passed over is tried again when the other mirror reaches it" {
  with_mirrors(sample(1), without(sample(3), "pool/only-3"), sample(2), () => {
    Peers.updates = [sample(3)]
    expect run_command(command()).stdout == wrote(3).stdout
    expect imported(sample(1), 3) == sample(3)
  })
}

test "a mirror that never settles isn't followed forever" {
  with_mirrors(sample(1), sample(1), sample(2), () => {
    Peers.updates = List.filled_by(7, at => sample(3 + at))
    run = run_command(command())
    expect run.exit_code == 1 and run.stderr.count("passing over") == 4
  })
}

// Each edition changes both sections, and its top index ends with a checksum.
fn two_sections(number: Int) -> Folder {
  code: samples.Files = [("lib", "{number}")]
  docs: samples.Files = [("man", "{number}")]
  sections: samples.Files = [("main/index", listing(code)), ("docs/index", listing(docs))]
  Map.of_pairs([("index", sealed(top_text(number, sections)))] + sections + code + docs)
}

// Edition 8, with the first two lines of its top index and the rest of edition 7's.
fn torn() -> Folder {
  var folder = two_sections(8)
  lines = folder["index"].lines()[..2] + two_sections(7)["index"].lines()[2..]
  folder["index"] = "{lines.join("\n")}\n"
  folder
}

const torn_warning = "snapshot: can't read the top index of mirror 1: line 4: wrong checksum, so the index may be a mix of two editions\n"

test "a torn top index gives way to the other mirror's" {
  with_mirrors(two_sections(7), torn(), two_sections(8), () => {
    run = run_command(command())
    expect run.exit_code == 0 and run.stderr == torn_warning
    expect imported(two_sections(7), 8) == two_sections(8)

    next = run_command(command("--inside out/edition-8/indexes --capacity 300"))
    expect next.exit_code == 0 and next.stdout.starts_with("Nothing to carry")
  })
}

test "a torn top index isn't a newer edition" {
  with_mirrors(two_sections(7), torn(), two_sections(7), () => {
    run = run_command(command())
    expect run.exit_code == 0 and run.stderr == torn_warning
    expect run.stdout.starts_with("Nothing to carry")
  })
}

test "a torn top index isn't taken for what's inside" {
  var inside = torn()
  inside["docs/index"] = two_sections(7)["docs/index"]
  with_mirrors(inside, two_sections(9), two_sections(9), () => {
    run = run_command(command("--inside inside --capacity 4600M"))
    expect run.exit_code == 2 and run.stdout == "" and run.stderr.contains("checksum")
  })
}

test "a top index with the right checksum is accepted inside" {
  with_mirrors(two_sections(8), two_sections(9), two_sections(9), () => {
    expect_accepted(command("--inside inside --capacity 4600M"))
  })
}

// The edition that a mirror's copy of a file is from, or 0 if it has no copy.
type Vintage = Int where 0 <= it <= 3

const sample_paths: List<Text> = [
  "index", "main/index", "pool/kept", "pool/changed", "pool/only-2", "pool/only-3",
]

fn jumbled(vintages: [Vintage]) -> Folder {
  var folder: Folder = Map()
  for at, path in sample_paths {
    if vintages[at] > 0 and sample(vintages[at]).get(path) is some(text) { folder[path] = text }
  }

  folder
}

// A mirror at one edition, with a few files from others.
data Jumble { edition: Vintage, strays: [(u8, Vintage); 2] }

fn Jumble.folder(self) -> Folder {
  var vintages = List.filled(sample_paths.size, @edition)
  for (at, vintage) in @strays { vintages[Int(at) % vintages.size] = vintage }
  jumbled(vintages)
}

test "the edition matches a simple model, whatever state the mirrors are in" (
  first: Jumble,
  second: Jumble,
) {
  inside = sample(1)
  folders = [first.folder(), second.folder()]
  complete = [2, 3].filter(number => sample(number).all((path, text) => {
    inside.get(path) == text or folders.any(folder => folder.get(path) == text)
  }))

  with_mirrors(inside, folders[0], folders[1], () => {
    run = run_command(command())
    if complete.max() is some(newest) {
      expect run.exit_code == 0 and run.stdout == wrote(newest).stdout
      expect imported(inside, newest) == sample(newest)
    } else {
      tops = folders.filter_map(folder => folder.get("index"))
      is_up_to_date = not tops.is_empty() and tops.all(top => top == inside["index"])
      expect run.exit_code == if is_up_to_date { 0 } else { 1 }
      expect read_folder("out/edition-").is_empty()
    }
  })
}

// ## Sectors

test "a disc's sectors, folders and stamps count against its capacity" {
  set_time_limit(120s)
  (capacity, discs) = each(("4100KiB", "1 disc"), ("4099KiB", "2 discs"), ("1M", "5 discs"))
  small = tree_of(2, List.filled_by(1000, at => ("p/{at}", "x".repeat(100))))
  expect small["main/index"].size == 74_890
  with_mirrors(Map(), small, small, () => {
    expect run_command(command("--first --sector 2KiB --capacity {capacity}"))
      == CommandResult { stdout: "Wrote edition-2: 1,002 files on {discs}, 0 obsolete.\n" }
  })
}

test "a file that only fits without its folders and the stamps is split" {
  // It takes 3 sectors, its folders 4, and the stamps 4 with their folder.
  large = tree_of(2, [("a/b/large", "x".repeat(1001))])
  with_mirrors(Map(), large, large, () => {
    capacity = each(10_999, 11_000)
    expect run_command(command("--first --sector 1K --capacity {capacity}")).exit_code == 0
    expect read_folder("out/").any((path, _) => path.ends_with("a/b/large")) == (capacity == 11_000)
  })
}

// ## Pieces

fn digits(count: Int) -> Text {
  List.filled_by(count, at => "{at}").join("").first_bytes(count)
}

const with_large_file: samples.Files = [("pool/large", digits(301))]

fn wrote_large_file() -> CommandResult {
  CommandResult { stdout: "Wrote edition-2: 3 files on 2 discs, 3 obsolete.\n" }
}

test "a file that no disc holds is carried in pieces, and counts once" {
  large = tree_of(2, with_large_file)
  with_mirrors(sample(1), large, large, () => {
    expect run_command(command()) == wrote_large_file()
    expect imported(sample(1), 2) == large
    expect read_folder("out/.work/").is_empty()
  })
}

test "a file that's split may have the same contents as one that isn't" {
  twins = tree_of(2, [("a", digits(90)), ("b/".repeat(20) + "c", digits(90))])
  with_mirrors(Map(), twins, twins, () => {
    expect run_command(command("--first --capacity 300 --sector 10")).exit_code == 0
    expect imported(Map(), 2) == twins
  })
}

test "a file that's listed with an absurd size isn't cut up, and its edition is passed over" {
  sections: samples.Files = [("main/index", "{Content.of("1").checksum()} {1 << 56} huge\n")]
  absurd = Map.of_pairs([("index", top_text(3, sections)), ("huge", "1")] + sections)
  with_mirrors(sample(1), absurd, sample(2), () => {
    reason = "can't get huge (mirror 1: too small; mirror 2: not found)"
    expect run_command(command()) == wrote(2, "snapshot: passing over edition 3: {reason}\n")
  })
}

test "wherever a run is killed while it cuts a file, the next one doesn't fetch it" {
  large = tree_of(2, with_large_file)
  with_mirrors(sample(1), large, large, () => {
    _ = simulate(only: [:crash], () => run_command(command()))
    if read_folder("out/.work/draft/").is_empty() { return }

    Peers.requested.clear()
    expect run_command(command()).exit_code == 0 and Peers.requested == ["index", "index"]
    expect imported(sample(1), 2) == large
  })
}

test "whatever fails, a snapshot with pieces is whole or absent" {
  large = tree_of(2, with_large_file)
  with_mirrors(sample(1), large, large, () => {
    write_despite_faults(command(), wrote_large_file())
    expect imported(sample(1), 2) == large
  })
}

// ## The script on the first disc

const two_files: samples.Files = [("a", "a".repeat(1000)), ("p/b", "b".repeat(1000))]

fn top_of(disc: Str) -> Text {
  names = read_folder("{disc}/").map((path, _) => copy path.cut('/').0)
  Set.of(names).keys().sorted().join(" ")
}

fn has_exact_copies(snapshot: Str) -> Bool {
  ["import.sh", "import-order.txt"].all(name => {
    read_file("{snapshot}/{name}") is some(text) and read_file("{snapshot}/disc-001/{name}") == text
  })
}

test "the first disc has the script and the order only if that's asked for" {
  (option, top) =
    each(("--with-script", ".incoming-1 a import-order.txt import.sh p"), ("", ".incoming-1 a p"))
  with_mirrors(Map(), tree_of(1, two_files), tree_of(1, two_files), () => {
    expect run_command(command("--first --capacity 1M {option}"))
      == CommandResult { stdout: "Wrote edition-1: 4 files on 1 disc, 0 obsolete.\n" }
    expect top_of("out/edition-1/disc-001") == top
    expect has_exact_copies("out/edition-1") == (option != "")
    expect imported(Map(), 1, capacity: 1_000_000) == tree_of(1, two_files)
  })
}

test "with the script and nothing to carry, nothing is written" {
  both = tree_of(1, two_files)
  with_mirrors(both, both, both, () => {
    run = run_command(command("--inside inside --capacity 1M --with-script"))
    expect run.exit_code == 0 and run.stdout.starts_with("Nothing to carry")
    expect read_folder("out/").is_empty()
  })
}

test "if the script can't be carried, the edition is passed over, and its files aren't fetched" {
  size = script.text.size - 1
  (sizes, limit) = each(("1M --max-file {size}", "--max-file"), ("{size}", "a disc holds"))
  with_mirrors(Map(), sample(2), sample(2), () => {
    run = run_command(command("--first --with-script --capacity {sizes}"))
    expect run.exit_code == 1 and run.stderr.contains("edition 2: --with-script adds")
    expect run.stderr.contains("bytes, which is more than {limit}\n")
    expect not Peers.requested.any(path => path.starts_with("pool/"))
  })
}

test "if the order doesn't fit beside the script, there's no snapshot" {
  with_mirrors(Map(), sample(2), sample(2), () => {
    run = run_command(command("--first --with-script --capacity {script.text.size + 100}"))
    expect run.exit_code == 1 and run.stderr.contains("edition 2: --with-script adds")
    expect read_folder("out/edition-").is_empty()
  })
}

test "whatever fails, a snapshot with the script has exact copies or is absent" {
  with_mirrors(Map(), sample(2), sample(2), () => {
    summary = CommandResult { stdout: "Wrote edition-2: 5 files on 1 disc, 0 obsolete.\n" }
    write_despite_faults(command("--first --capacity 1M --with-script"), summary)
    expect has_exact_copies("out/edition-2")
    expect read_file_bytes("out/edition-2/disc-001/import.sh") == copy script.text
    expect read_file("out/edition-2/disc-001/.incoming-2/with-script") == ""
    expect imported(Map(), 2, capacity: 1_000_000) == sample(2)
  })
}

// ## Braces in paths

const braced_index = `tpl/{}/index`

fn braced_section(text: Str) -> Text { listing([(`tpl/{}/x`, text), (`x{}y/z`, text)]) }

fn braced_top() -> Folder {
  Map.of_pairs([("index", sealed(top_text(4, [(braced_index, braced_section("4"))])))])
}

test "indexes with braces in their paths are accepted inside, whatever else is there" {
  (options, own) = each(("--max-file 1K", []), ("", ["notes", ".incoming-strays/abcdef/notes"]))
  with_mirrors(braced_top(), Map(), Map(), () => {
    write_file("inside/{braced_index}", braced_section("4"))
    for path in own { write_file("inside/{path}", "mine") }
    expect_accepted(command("--inside inside --capacity 1M {options}".trim()))
  })
}

test "a section index with braces in its path is named if it's missing or damaged" {
  is_there = each(true, false)
  with_mirrors(braced_top(), Map(), Map(), () => {
    if is_there { write_file("inside/{braced_index}", braced_section("5")) }
    run = run_command(command("--inside inside --capacity 1M"))
    expect run.exit_code == 2 and run.stdout == "" and run.stderr.contains(braced_index)
  })
}

// ## Arguments

test "--with-script takes no value, wherever it stands" {
  with_mirrors(two_sections(8), two_sections(9), two_sections(9), () => {
    expect_accepted(
      each(
        command("--first --capacity 4600M --with-script"),
        command("--inside inside --capacity 4600M --sector 2KiB --max-file 4095MiB --with-script"),
        "--with-script {command("--first --capacity 650MiB")}",
      )
    )
  })
}

test "the largest file's size is accepted with a unit, even above the capacity" {
  sizes = each("4600M --sector 2KiB --max-file 4095MiB", "650MiB --max-file 8G")
  with_mirrors(Map(), sample(1), sample(1), () => {
    expect_accepted(command("--first --capacity {sizes}"))
  })
}

test "a sector's size is accepted with a unit" {
  with_mirrors(Map(), sample(1), sample(1), () => {
    expect_accepted(command("--first --capacity 4600M --sector 2KiB"))
  })
}

test "an index inside may have CR LF, capital hex digits and no last line break" {
  inside: Folder = Map.of_pairs([
    (
      "index",
      "edition 5\r\ne1e9c63f7df284b3ae8d3e03142dea70ce4b564e3b50a86102c51408ad0adfa3 82 main/index\r\nend",
    ),
    (
      "main/index",
      "6B86B273FF34FCE19D6B804EFF5A3F5747ADA4EAA22F1D49C01E52DDB7875B4B 1 pool/é b.tar\r\n",
    ),
  ])
  with_mirrors(
    inside,
    Map(),
    Map(),
    () => expect_accepted(command("--inside inside --capacity 4.7G")),
  )
}

test "a path that's listed inside as both a file and a folder is named" {
  inside =
    tree_of(5, [("pool/a", "1"), ("pool/a/b", "2")]).filter((path, _) => path.ends_with("index"))
  with_mirrors(inside, Map(), Map(), () => {
    run = run_command(command("--inside inside --capacity 1M"))
    expect run.exit_code == 2 and run.stdout == ""
    expect run.stderr.contains("pool/a is listed as both a file and a folder")
  })
}

test parse_size {
  "2000"         => 2000
  "2K"           => 2000
  "4600M"        => 4_600_000_000
  "4.7G"         => 4_700_000_000
  "2KiB"         => 2048
  "650MiB"       => 681_574_400
  "1GiB"         => 1_073_741_824
  ""             => none
  "-1"           => none
  "99999999999G" => none
}

// ## Failures

test "one working mirror is enough" {
  with_mirrors(sample(1), sample(3), sample(2), () => {
    set_peer("one", each(:down, :stall, :drop, :status(500), :status(403)))
    run = run_command(command())
    expect run.stdout == wrote(2).stdout
    expect run.stderr.starts_with("snapshot: can't read the top index of mirror 1: ")
  })
}

test "a mirror that fails after its indexes gives way to the other" {
  with_mirrors(sample(1), sample(2), sample(2), () => {
    set_peer_behavior("one", Behavior {
      path: "/pool",
      response: each(:drop, :status(500), :status(403), :status(302)),
      headers: [("location", "http://elsewhere.example/")],
    })

    expect run_command(command()) == wrote(2)
  })
}

test "a mirror that goes down during the run gives way to the other" {
  with_mirrors(sample(1), sample(2), sample(2), () => {
    set_peer("two", :slow(2s))
    process = start_command(command())
    wait(1s)
    set_peer("one", :down)
    expect process.wait_for_exit(5m) == 0 and process.stderr() == ""
    expect imported(sample(1), 2) == sample(2)
  })
}

test "a mirror that hangs after its indexes isn't waited for at every file" {
  many = tree_of(2, List.filled_by(40, at => ("pool/{at}", "{at}")))
  with_mirrors(sample(1), many, many, () => {
    set_peer_behavior("one", Behavior { path: "/pool", response: :stall })
    since = checkpoint()
    expect run_command(command("--inside inside --capacity 1M")).exit_code == 0

    // Each of the eight workers tries one file three times.
    expect since.outgoing_calls("GET /pool").size == 40 + 8 * 3
  })
}

test "without a top index, it doesn't say that there's nothing newer" {
  half_written: Folder = Map.of_pairs([("index", "edition 2\n")])
  with_mirrors(sample(1), half_written, Map(), () => {
    stderr = """
      snapshot: can't read the top index of mirror 1: line 1: expected `end`, so the index may be half written
      snapshot: can't read the top index of mirror 2: not found
      snapshot: neither mirror has a readable top index

      """
    expect run_command(command()) == CommandResult { exit_code: 1, stderr }
  })
}

test "an edition whose top index can't be carried is passed over, and its files aren't fetched" {
  (sizes, limit) = each(("50K --max-file 90", "--max-file"), ("90", "a disc holds"))
  with_mirrors(Map(), sample(2), sample(2), () => {
    run = run_command(command("--first --capacity {sizes}"))
    expect run.exit_code == 1 and run.stderr.contains("bytes, which is more than {limit}\n")
    expect not Peers.requested.any(path => path.starts_with("pool/"))
  })
}

test "bad arguments are refused before any mirror is called" {
  with_mirrors(sample(1), sample(2), sample(2), () => {
    for (arguments, message) in [
      (command("--capacity 300"), "either --inside or --first"),
      (command("--first --inside inside --capacity 300"), "either --inside or --first"),
      (command("--inside nowhere --capacity 300"), "no such file"),
      (command("--inside nowhere --capacity 4600M --with-script"), "nowhere"),
      (command("--first --capacity 0"), "--capacity has to be a size"),
      (command("--first --capacity lots"), "--capacity has to be a size"),
      (command("--first --capacity 4600M --sector 0"), "--sector has to be a size"),
      (command("--first --capacity 4600M --sector big"), "--sector has to be a size"),
      (command("--first --capacity 4600M --max-file 0"), "--max-file has to be a size"),
      (command("--first --capacity 4600M --max-file large"), "--max-file has to be a size"),
      ("ftp://a.example http://b.example --first --capacity 1M --out out", "mirror 1 has to be"),
      ("https://a.example ftp://b.example --first --capacity 1M --out out", "mirror 2 has to be"),
    ] {
      run = run_command(arguments)
      expect run.exit_code == 2 and run.stdout == "" and run.stderr.contains(message)
    }

    expect Peers.requested.is_empty()
  })
}

test "a snapshot is never overwritten" {
  with_mirrors(sample(1), sample(2), sample(2), () => {
    expect run_command(command()) == wrote(2)
    expect run_command(command("--first --capacity 1M"))
      == CommandResult { exit_code: 3, stderr: "snapshot: --out already has edition-2\n" }
    expect imported(sample(1), 2) == sample(2)
  })
}

test "the operator's own files in --out are left alone" {
  own = each("out/notes", "out/.work/notes", "out/.work/old/notes", "out/edition-1/notes")
  with_mirrors(sample(1), sample(2), sample(2), () => {
    write_file(own, "mine")
    expect run_command(command()) == wrote(2)
    expect read_file(own) == "mine"
  })
}

test "of two runs at once, one writes the snapshot" {
  with_mirrors(sample(1), sample(2), sample(2), () => {
    runs = simulate(only: [], () => tasks.map_index(2, _ => run_command(command())))
    expect runs.map(run => run.exit_code).sorted() == [0, 3]
    expect imported(sample(1), 2) == sample(2)
  })
}

test "a download that was moved into an unfinished snapshot is used again" {
  gone = without(sample(2), "pool/only-2")
  with_mirrors(sample(1), gone, gone, () => {
    write_file("out/.work/draft/disc-001/pool/only-2", "only 2")
    expect run_command(command()) == wrote(2)
    expect imported(sample(1), 2) == sample(2)
  })
}

test "wherever a run is killed once it has everything, the next one fetches no file" {
  with_mirrors(sample(1), sample(2), sample(2), () => {
    _ = simulate(only: [:crash], () => run_command(command()))
    if read_folder("out/.work/draft/").is_empty() { return }

    Peers.requested.clear()
    expect run_command(command()) == wrote(2)
    expect Peers.requested == ["index", "index"]
    expect imported(sample(1), 2) == sample(2)
  })
}

test "whatever fails, the snapshot is whole or absent, and another run finishes it" {
  with_mirrors(sample(1), sample(2), sample(2), () => {
    write_despite_faults(command(), wrote(2))
    expect imported(sample(1), 2) == sample(2)
    expect read_folder("out/edition-2/indexes/")
      == sample(2).filter((path, _) => path.ends_with("index"))
  })
}

test "a download whose sync failed in a draft is whole in the next run's snapshot" {
  faults = "error(Disk.sync_yielding, 42, failed(other)), late_power_loss(after_failed_sync, 1)"
  with_mirrors(sample(1), sample(2), sample(2), () => {
    expect simulate(replay: faults, () => run_command(command())).exit_code == 3
    expect run_command(command()) == wrote(2)
    expect imported(sample(1), 2) == sample(2)
  })
}
