// These tests run the real main against two fake mirrors, on a simulated disk and network.
import server/scenarios {
  CommandResult, FakeResponse, PeerRequest, Peers, main_host, peer_address, read_file, run_command,
  set_peer, write_file,
}
import ./samples { tree_of }

with scenarios

// ## The fake mirrors

// The text of each file, by its path.
type Folder = Map<Text, Text>

shared type FakeMirrors { folders: Map<Text, Folder> = Map(), requested: List<Text> = [] }

FakeMirrors is Peers {
  fn respond(edit self, request: PeerRequest) -> FakeResponse {
    expect request.route[0] == "GET"
    path = request.route[1..].join("/")
    @requested.push(path)
    FakeResponse { body: @folders[request.peer].get(path) else return FakeResponse { status: 404 } }
  }
}

with Peers = FakeMirrors {}

// ## Running the tool

// Each edition keeps one file, changes one and has one of its own.
fn sample(number: Int) -> Folder {
  tree_of(number, [
    ("pool/kept", "kept"),
    ("pool/changed", "{number}".repeat(200)),
    ("pool/only-{number}", "only {number}"),
  ])
}

fn without(take folder: Folder, path: Str) -> Folder {
  folder.swap_remove(path)
  folder
}

fn with_mirrors(inside: Folder, one: Folder, two: Folder, scene: fn()) {
  Peers.folders = Map.of_pairs([("one", one), ("two", two)])
  scenarios.run(main, autostart: false, () => {
    for path, text in inside { write_file("inside/{path}", text) }
    scene()
  })
}

fn command(options: Str = "--inside inside --capacity 300") -> Text {
  "{peer_address("one")} {peer_address("two")} --out out {options}"
}

fn wrote(number: Int, stderr: Str = "") -> CommandResult {
  CommandResult { stdout: "Wrote edition-{number}: 4 files on 2 discs, 1 obsolete.\n", stderr }
}

// ## The sealed network

fn below(folder: Folder, prefix: Str) -> Folder {
  Map.of_pairs(folder.filter_map((path, text) => (copy try path.strip_prefix(prefix), copy text)))
}

fn read_folder(prefix: Str) -> Folder {
  paths = main_host().edit_disk(disk => disk.files.keys()).filter(path => path.starts_with(prefix))
  below(Map.of(paths, path => (copy path, read_file(path) else panic("it was listed"))), prefix)
}

// Imports a snapshot as README.md says, checks the rules after each disc, and returns the result.
fn imported(inside: Folder, number: Int) -> Folder {
  snapshot = read_folder("out/edition-{number}/")
  var repository = copy inside
  for name in snapshot["import-order.txt"].words().filter(word => word.starts_with("disc-")) {
    disc = below(snapshot, "{name}/")
    expect disc.values().sum(text => text.size) <= 300
    for path, text in disc {
      expect not repository.has(path) and path != "index" and path != "main/index"
      repository[path] = text
    }
  }

  incoming = below(repository, ".incoming-{number}/")
  for path, text in below(incoming, "held/") {
    expect inside.get(path) != text
    repository[path] = text
  }

  repository["index"] = incoming["index"]
  obsolete = below(incoming, "obsolete-").values().join("")
  expect obsolete == snapshot["obsolete.txt"]
  repository.filter(
    (path, _) => not obsolete.lines().has(path) and not path.starts_with(".incoming-")
  )
}

// ## Choosing an edition

test "the newer edition is taken from either mirror, and what's inside isn't fetched" {
  (one, two) = each((2, 3), (3, 2), (3, 3))
  with_mirrors(sample(1), sample(one), sample(two), () => {
    expect run_command(command()) == wrote(3)
    expect imported(sample(1), 3) == sample(3)
    expect not Peers.requested.has("pool/kept")
    expect read_folder("out/.work/").is_empty()
  })
}

test "an edition that can't be completed gives way to an older one" {
  with_mirrors(sample(1), without(sample(3), "main/index"), sample(2), () => {
    reason = "can't get main/index (mirror 1: not found; mirror 2: wrong checksum)"
    expect run_command(command()) == wrote(2, "snapshot: passing over edition 3: {reason}\n")
    expect imported(sample(1), 2) == sample(2)
  })
}

test "it never gives way to an edition before the one inside" {
  with_mirrors(sample(2), without(sample(3), "pool/only-3"), sample(1), () => {
    run = run_command(command())
    expect run.exit_code == 1 and run.stderr.ends_with("no newer edition can be completed\n")
    expect read_folder("out/edition-").is_empty()
  })
}

test "stale mirrors leave nothing to carry" {
  with_mirrors(sample(2), sample(1), sample(each(1, 2)), () => {
    expect run_command(command()) == CommandResult {
      stdout: "Nothing to carry: no mirror that answered has a newer edition.\n",
    }

    expect read_folder("out/").is_empty()
  })
}

test "a first snapshot has everything, and its indexes are the next one's inside" {
  with_mirrors(Map(), sample(1), sample(1), () => {
    expect run_command(command("--first --capacity 0.3K")).exit_code == 0
    expect imported(Map(), 1) == sample(1)

    Peers.folders["two"] = sample(2)
    expect run_command(command("--inside out/edition-1/indexes --capacity 300")) == wrote(2)
  })
}
