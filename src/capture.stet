// Finds the newest edition that the mirrors can complete between them, and fetches its new files.
import error
import io
import system
import ./discs { Medium, NoRoomForCopies, TooLarge }
import ./downloads { Downloads, Unobtainable }
import ./edition { Edition, Incoherent }
import ./index { Content, Top }
import ./mirrors { Mirror }
import ./output
import ./plan { Plan }

// How often the top indexes are read again. Without a limit, a mirror that kept publishing
// editions that it couldn't complete would keep the run going forever.
const max_rereads = 3

pub data Capture {
  sources: List<Mirror>,
  inside: Edition?,
  medium: Medium,
  with_script: Bool,
  out: Path,
}

pub type NoSnapshot = no_top_index | none_complete | already_written(edition: u64)

// A top index, and the position of the mirror that published it.
data Offer { top: Top, mirror: Int }

data Candidates { seen: List<Offer> = [], untried: List<Offer> = [] }

spec fn all_newer(offers: [Offer], inside: Edition?) -> Bool {
  every offer in offers { plan.is_newer(offer.top.edition, inside) }
}

// An edition that has been passed over gets another try when the second mirror publishes it, since
// that mirror may have just got the rest of it.
fn Candidates.add(edit self, offers: [Offer], inside: Edition?) {
  claim if all_newer(old @untried, inside) { all_newer(@untried, inside) }

  for offer in offers {
    if not plan.is_newer(offer.top.edition, inside) or @seen.has(offer) { continue }

    @seen.push(offer)
    if not @untried.any(other => other.top == offer.top) { @untried.push(offer) }
  }
}

pub fn warn(message: Str) { Log.line("snapshot: {system.unquoted_line(message)}") }

fn Capture.read_offers(self) -> List<Offer> {
  var offers = List<Offer>()
  for at, mirror in @sources {
    top = mirror.top() catch e {
      warn("can't read the top index of {mirror.name}: {e.reason}")
      continue
    }

    offers.push(Offer { top, mirror: at })
  }

  offers
}

fn Capture.fetch_indexes(self, offer: Offer, fetched: Downloads) -> Edition {
  claim if succeeds { result.top == offer.top }

  // The mirror may replace its top index at any time, and needn't have a section that's inside.
  fetched.put(offer.top.text)
  if @inside is some(installed) {
    for section in installed.sections { fetched.put(section.text) }
  }

  fetched.fetch_all(offer.top.sections, @sources, offer.mirror)
  texts = offer.top.sections.map(entry => {
    io.read(fetched.path_of(entry.content)).into_text() else fail Incoherent.not_text(entry.path)
  })

  Edition.assemble(offer.top, texts)
}

fn Capture.complete(self, offer: Offer) -> Plan {
  proved require plan.is_newer(offer.top.edition, @inside)
  claim if succeeds { result.is_made_for(@inside, @medium, @with_script) }

  fetched = output.downloads_in(@out)
  target = @fetch_indexes(offer, fetched)

  // Fetching checks the listed sizes. A wrong one could otherwise call for billions of pieces.
  files = plan.files_to_fetch(@inside, target, @medium, @with_script)
  fetched.fetch_all(files, @sources, offer.mirror)
  plan.make(@inside, target, @medium, @with_script)
}

// Returns none if the edition can't be completed. A failure of the local disk ends the run instead,
// since it's no reason to settle for an older edition.
fn Capture.try_offer(self, offer: Offer) -> Plan? {
  proved require plan.is_newer(offer.top.edition, @inside)
  claim if succeeds and result is some(snapshot) {
    snapshot.is_made_for(@inside, @medium, @with_script)
  }

  number = offer.top.edition
  if output.has_snapshot(@out, number) { fail NoSnapshot.already_written(number) }

  @complete(offer) catch e {
    reason = match e {
      Unobtainable(_) | Incoherent(_) | TooLarge(_) | NoRoomForCopies(_) => "{e}"
      io.Error(cause) => fail cause
      error.Error(cause) => fail cause
    }

    warn("passing over edition {number}: {reason}")
    return none
  }
}

// Returns none if no mirror offers an edition that's newer than the one inside.
pub fn Capture.newest_complete(self) -> Plan? {
  claim if succeeds and result is some(snapshot) {
    snapshot.is_made_for(@inside, @medium, @with_script)
  }

  offers = @read_offers()
  if offers.is_empty() { fail NoSnapshot.no_top_index }

  var candidates = Candidates {}, rereads = 0
  candidates.add(offers, @inside)
  if candidates.untried.is_empty() { return none }

  while candidates.untried.find_max_by(offer => offer.top.edition) is some(newest) {
    invariant all_newer(candidates.untried, @inside)

    if @try_offer(candidates.untried.remove(newest)) is some(snapshot) { return snapshot }

    // A file may have gone because its mirror has moved on to a later edition.
    if rereads < max_rereads {
      rereads += 1
      candidates.add(@read_offers(), @inside)
    }
  }

  fail NoSnapshot.none_complete
}
