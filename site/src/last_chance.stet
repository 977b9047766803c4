// Where the gold post goes, and what its banner says.
import ./hearing { Hearing, Mind, drops_left_for }
import ./jar { jarful, reach, reach_of_drop }
import ./shade { Shade }

// The undecided shade with the fewest drops to spare, or the farther one in a tie.
pub fn next_to_be_lost(hearing: Hearing) -> Int? {
  claim (result is none) == not hearing.minds().has(:undecided)
  claim if result is some(next) {
    hearing.minds().get(next) == Mind.undecided and every seat, shade in hearing.jury {
      is_no_farther = shade.nearest <= hearing.jury[next].nearest
      lead = hearing.spare(seat) - hearing.spare(next)
      hearing.mind(seat) != :undecided or lead > 0 or (lead == 0 and is_no_farther)
    }
  }

  seats = List.filled_by(hearing.jury.size, seat => seat)
  undecided = seats.filter(seat => hearing.mind(seat) == :undecided)
  undecided.min_by(seat => (hearing.spare(seat), -hearing.jury[seat].nearest))
}

// Where the first drop that this shade can't afford to miss would come down.
pub fn last_chance(hearing: Hearing, seat: Int) -> Int {
  require hearing.mind(seat) == :undecided
  claim any drop in hearing.fates.size..jarful {
    is_last_chance(hearing, seat, drop) and result == reach(jarful - drop)
  }

  first_needed = hearing.fates.size + hearing.spare(seat)
  prove is_last_chance(hearing, seat, first_needed)
  reach_of_drop(first_needed)
}

pub fn notice_for(shade: Shade) -> Text { "{shade.trade.title()} needs every drop from here" }

// The cup can be filled by starting with this drop, and not by starting after it.
spec fn is_last_chance(hearing: Hearing, seat: Int, drop: Int) -> Bool {
  (shade, needed) = (hearing.jury[seat], hearing.cupful - hearing.cups[seat])
  drops_left_for(shade, drop + 1) < needed <= drops_left_for(shade, drop)
}
