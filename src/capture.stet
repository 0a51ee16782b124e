// Finds the newest edition that the mirrors can complete between them, and fetches its new files.
import error
import io
import system
import ./discs { TooLarge }
import ./downloads { Downloads, Unobtainable }
import ./edition { Edition, Incoherent }
import ./index { Content, Top }
import ./mirrors { Mirror }
import ./output
import ./plan { Plan }

pub data Capture { sources: List<Mirror>, inside: Edition?, capacity: Size, out: Path }

pub type NoSnapshot = no_top_index | none_complete | already_written(edition: u64)

// A top index, and the position of the mirror that published it.
data Offer { top: Top, mirror: Int }

pub fn warn(message: Str) { Log.line("snapshot: {system.unquoted_line(message)}") }

fn Capture.read_offers(self) -> List<Offer> {
  var offers = List<Offer>()
  for at, mirror in @sources {
    top = mirror.top() catch e {
      warn("can't read the top index of {mirror.name}: {e.reason}")
      continue
    }

    offers.push(Offer { top, mirror: at })
  }

  offers
}

fn Capture.fetch_indexes(self, offer: Offer, fetched: Downloads) -> Edition {
  claim if succeeds { result.top == offer.top }

  // The mirror may replace its top index at any time, and needn't have a section that's inside.
  fetched.put(offer.top.text)
  if @inside is some(installed) {
    for section in installed.sections { fetched.put(section.text) }
  }

  fetched.fetch_all(offer.top.sections, @sources, offer.mirror)
  texts = offer.top.sections.map(entry => {
    io.read(fetched.path_of(entry.content)).into_text() else fail Incoherent.not_text(entry.path)
  })

  Edition.assemble(offer.top, texts)
}

fn Capture.complete(self, offer: Offer) -> Plan {
  proved require plan.is_newer(offer.top.edition, @inside)

  fetched = output.downloads_in(@out)
  snapshot = plan.make(@inside, @fetch_indexes(offer, fetched), @capacity)
  fetched.fetch_all(snapshot.changes.held + snapshot.changes.added, @sources, offer.mirror)
  snapshot
}

// Returns none if the edition can't be completed. A failure of the local disk ends the run instead,
// since it's no reason to settle for an older edition.
fn Capture.try_offer(self, offer: Offer) -> Plan? {
  proved require plan.is_newer(offer.top.edition, @inside)

  number = offer.top.edition
  if output.has_snapshot(@out, number) { fail NoSnapshot.already_written(number) }

  @complete(offer) catch e {
    reason = match e {
      Unobtainable(_) | Incoherent(_) | TooLarge(_) => "{e}"
      io.Error(cause) => fail cause
      error.Error(cause) => fail cause
    }

    warn("passing over edition {number}: {reason}")
    return none
  }
}

// Returns none if no mirror offers an edition that's newer than the one inside.
pub fn Capture.newest_complete(self) -> Plan? {
  offers = @read_offers()
  if offers.is_empty() { fail NoSnapshot.no_top_index }

  var untried = offers.filter(offer => plan.is_newer(offer.top.edition, @inside))
  if untried.is_empty() { return none }

  while untried.find_max_by(offer => offer.top.edition) is some(newest) {
    if @try_offer(untried.remove(newest)) is some(snapshot) { return snapshot }
  }

  fail NoSnapshot.none_complete
}
