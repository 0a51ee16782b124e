// snapshot MIRROR1 MIRROR2 (--inside DIR | --first) --capacity SIZE [--sector SIZE]
//   [--max-file SIZE] [--with-script] --out DIR
import cli
import client
import error
import io
import settings
import ./capture { Capture, NoSnapshot, warn }
import ./discs { Medium, PositiveSize }
import ./edition { Edition }
import ./mirrors { Mirror }
import ./output
import ./plan { Plan }
import ./saved_indexes

// Captures the newest complete edition of a repository, and divides its new files among discs.
data Options {
  mirror1: cli.Setting,  // the URL of the folder that has the top index
  mirror2: cli.Setting,  // the same at another mirror
  inside: cli.File?,     // a folder with the indexes that were last imported
  first: Bool,           // nothing has been imported yet
  capacity: Text,        // the bytes that a disc holds, such as 4600M or 650MiB
  sector: Text?,         // count whole sectors of this size, such as 2KiB, and folders too
  max_file: Text?,       // the largest file that a disc may have, such as 4095MiB for FAT32
  with_script: Bool,     // put import.sh and the import order on the first disc too
  out: cli.File,         // where to write the folder edition-N
}
  // If --inside could simply be left out, forgetting it could take the repository backward.
  where first == (inside is none), "give either --inside or --first"

Options is cli.Cli {
  mirror1 as "MIRROR1",
  mirror2 as "MIRROR2",
  inside as "--inside DIR",
  capacity as "--capacity SIZE",
  sector as "--sector SIZE",
  max_file as "--max-file SIZE",
  with_script as "--with-script",
  out as "--out DIR"
}

// Whatever is written was planned for the operator's --inside, --capacity, --sector, --max-file
// and --with-script, and goes to --out.
claim before output.write(out, snapshot) {
  any cli.read<Options>(_, _, _, _, _) returned options {
    any read_inside(folder) returned inside {
      identical(folder, options.inside?.path())
        and identical(out, options.out.path())
        and parse_size(options.capacity) is some(capacity)
        and snapshot.is_made_for(
          inside,
          Medium { capacity, sector: size_of(options.sector), max_file: size_of(options.max_file) },
          options.with_script,
        )
    }
  }
}

spec fn size_of(option: Text?) -> PositiveSize? { parse_size(try option) }

table Fault | exit_code: u8 {
  mirrors   | 1
  arguments | 2
  output    | 3
}

data Failure { fault: Fault, message: Text }

fn bad_argument(message: Str) -> Failure { Failure { fault: :arguments, message } }

fn mirror_at(name: Str, url: Url?) -> Mirror {
  address = url else fail bad_argument("{name} has to be an http or https URL")
  Mirror(name, address) catch e { fail bad_argument("{name}: {e.operator_message()}") }
}

fn parse_size(text: Str) -> PositiveSize? {
  PositiveSize.of(try settings.SizeBase.decimal.parse_size(text))
}

fn optional_size(option: Text?, name: Str, example: Str) -> PositiveSize? {
  size = parse_size(try option) else fail bad_argument("{name} has to be a size, such as {example}")
  size
}

fn read_medium(options: Options) -> Medium {
  capacity = parse_size(options.capacity)
    else fail bad_argument("--capacity has to be a size, such as 4600M or 650MiB")
  Medium {
    capacity,
    sector: optional_size(options.sector, "--sector", "2KiB"),
    max_file: optional_size(options.max_file, "--max-file", "4095MiB"),
  }
}

fn read_inside(folder: Path?) -> Edition? {
  claim if succeeds { (result is none) == (folder is none) }
  claim if succeeds and result is some(inside) {
    any saved_indexes.load(from) returned loaded {
      identical(folder, some(from)) and identical(inside, loaded)
    }
  }

  saved_indexes.load(try folder) catch e { fail bad_argument("--inside: {e}") }
}

fn explain(reason: NoSnapshot) -> Failure {
  match reason {
    :no_top_index => Failure { fault: :mirrors, message: "neither mirror has a readable top index" }
    :none_complete => Failure { fault: :mirrors, message: "no newer edition can be completed" }
    :already_written(number) => Failure {
      fault: :output,
      message: "--out already has {output.snapshot_name(number)}",
    }
  }
}

fn summary(snapshot: Plan) -> Text {
  changes = snapshot.changes
  carried = (changes.added.size + changes.held.size).with_noun("file", "files")
  discs = snapshot.discs.size.with_noun("disc", "discs")
  name = output.snapshot_name(snapshot.target.top.edition)
  "Wrote {name}: {carried} on {discs}, {changes.obsolete.size.with_commas()} obsolete."
}

// Returns the line to print.
fn take_snapshot(job: Capture) -> Text {
  io.make_folders(job.out)
  _lock = io.lock("{job.out}/", 0s) catch io.Error { reason: :busy, .. } {
    fail Failure { fault: :output, message: "another run is using --out" }
  }

  output.reclaim_downloads(job.out)
  snapshot = job.newest_complete()
    else return "Nothing to carry: no mirror that answered has a newer edition."
  output.write(job.out, snapshot)
  output.remove_work(job.out) catch e { warn("can't remove the work folder: {e}") }
  summary(snapshot)
}

fn run(options: Options) -> Text {
  job = Capture {
    sources: [
      mirror_at("mirror 1", settings.parse_url(options.mirror1.setting())),
      mirror_at("mirror 2", settings.parse_url(options.mirror2.setting())),
    ],
    medium: read_medium(options),
    with_script: options.with_script,
    inside: read_inside(options.inside?.path()),
    out: options.out.path(),
  }

  take_snapshot(job) catch e {
    fail match e {
      Failure(failure) => failure
      NoSnapshot(reason) => explain(reason)
      io.Error(cause) => Failure { fault: :output, message: "{cause}" }
      error.Error(cause) => Failure { fault: :output, message: cause.operator_message() }
    }
  }
}

fn main() -> u8 {
  options = cli.read<Options>("snapshot") catch e { return cli.report(e) }
  with Http = client.new_pool(quiet: true) {
    line = run(options) catch failure {
      warn(failure.message)
      return failure.fault.exit_code
    }

    Console.print(line)
  }

  0
}
