// Where the gold post goes.
import ./hearing { Hearing, Mind }
import ./jar { jarful, reach }
import ./shade { Shade, cup_radius }

// The undecided shade whom the stream would pass over first.
pub fn next_to_be_lost(hearing: Hearing) -> Int? {
  claim (result is none) == not hearing.minds().has(:undecided)
  claim if result is some(next) {
    hearing.minds().get(next) == Mind.undecided and every seat, shade in hearing.jury {
      hearing.mind(seat) != :undecided or shade.nearest <= hearing.jury[next].nearest
    }
  }

  seats = List.filled_by(hearing.jury.size, seat => seat)
  seats.filter(seat => hearing.mind(seat) == :undecided).max_by(seat => hearing.jury[seat].nearest)
}

// The nearest place to the spout where a drop can still be caught by this shade.
pub fn last_chance(shade: Shade) -> Int {
  claim every water in 1..=jarful {
    (reach(water) >= result) == (reach(water) + cup_radius >= shade.nearest)
  }

  // The stream has to be able to get there, or the post would promise water that isn't in the jar.
  claim result >= reach(1)

  max(shade.nearest - cup_radius, reach(1))
}
