// Chooses where the choir is after passages with no drift, such as a solo or a rest. It may have
// waited at its pitch, or slid on. Both places match its notes if they're a whole step apart.
import ./matching { KnownNotes, Notes, Parts, clear_odds, parts_of }
import ./pitch { whole_cents }

// A choir may have come back just where it stopped if it's this close, since no drift is exact.
const in_place_cents = 20

// Any further from where it stopped, and it's no longer presumed to have waited.
const nearby_cents = 30

// A soloist who was last heard this close to where the slide leads has slid on.
const soloist_reach_cents = 30

// It takes these odds to believe that a choir that seems in place is a step away. Luck often gives
// less.
const overwhelming_odds = 10_000.0

// Where to look for the next passage's drift. All three are the last drift that's known, until
// there's a passage with none. Then `if_sliding` goes on at the choir's slope, and `if_waiting`
// only does so while the choir sings. `soloist` is where a voice that sang alone was last heard.
pub type Guesses { pub readonly if_sliding: Int, if_waiting: Int, soloist: Int }

pub fn Guesses.at(drift: Int) -> Guesses {
  Guesses { if_sliding: drift, if_waiting: drift, soloist: drift }
}

// Goes on past a passage whose drift is unknown.
pub fn Guesses.past(self, sung: [Notes], slope: F64, known: KnownNotes) -> Guesses {
  resting = sung.filter(notes => notes.count(note => note is not none) < 2)
  heard = known.votes_near(@soloist, parts_of(resting)).filter_map(vote => vote)
  Guesses {
    if_sliding: @if_sliding + whole_cents(slope * F64(sung.size)),
    if_waiting: @if_waiting + whole_cents(slope * F64(sung.size - resting.size)),
    soloist: heard.first() else @soloist,
  }
}

// A passage's drift. `slide` is how far the choir is expected to move in one passage.
pub fn Guesses.find_drift(self, parts: Parts, slide: Int, known: KnownNotes) -> Int? {
  match_near_stop = known.drift_near(@if_waiting, parts)
  if @if_sliding == @if_waiting { return match_near_stop }

  match_near_slide = known.drift_near(@if_sliding, parts) else return match_near_stop
  rivals = Rivals { waited: match_near_stop else @if_waiting, slid: match_near_slide }
  comeback = @comeback(rivals, parts, slide, known)
  if has_slid(rivals, comeback, parts, known) { match_near_slide } else { match_near_stop }
}

// The drift that a passage has if the choir waited, and the one that it has if the choir slid.
type Rivals { waited: Int, slid: Int }

// How near the choir seems to be to where it stopped.
type Comeback = in_place | nearby | elsewhere

fn Guesses.comeback(self, rivals: Rivals, parts: Parts, slide: Int, known: KnownNotes) -> Comeback {
  // It may come in at the very pitch of its last passage, or where its next one would have been.
  moved = rivals.waited - @if_waiting
  missed_by = max(moved - max(slide, 0), min(slide, 0) - moved)
  if missed_by > nearby_cents { return :elsewhere }

  is_in_place = missed_by <= in_place_cents
    and (@soloist - rivals.slid).abs() > soloist_reach_cents
    and not known.is_between_notes(rivals.waited, parts)
  if is_in_place { :in_place } else { :nearby }
}

// The nearer the choir is to where it stopped, the more it takes to believe that it slid.
fn has_slid(rivals: Rivals, comeback: Comeback, parts: Parts, known: KnownNotes) -> Bool {
  match comeback {
    // A tune can go on to new notes, which are its old ones but for a step. They prove nothing.
    :in_place =>
      known.odds_without_new_notes(rivals.slid, rivals.waited, parts) >= overwhelming_odds
    :nearby => rivals.odds_of_slide(parts, known) >= clear_odds
    :elsewhere => rivals.odds_of_slide(parts, known) >= 1.0 / clear_odds
  }
}

fn Rivals.odds_of_slide(self, parts: Parts, known: KnownNotes) -> F64 {
  known.odds_at(@slid, parts) / known.odds_at(@waited, parts)
}
