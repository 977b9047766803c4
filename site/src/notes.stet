// What each tick of a trial sounds like.
import ./hearing { Hearing }
import ./jar { flight_ticks }
import ./paint/strokes { mix, scatter }
import ./sitting { Sitting }

pub type Voice = drip | lyre

// The pitch is in hertz, and the delay in seconds.
pub data Note { voice: Voice, pitch: F64, volume: F64, delay: F64 = 0.0 }

// Two octaves of the Greek Dorian mode, in semitones above E.
const strings = [0, 1, 3, 5, 7, 8, 10, 12, 13, 15, 17, 19, 20, 22, 24]
const lowest_pitch = 164.81

pub fn notes_for(sitting: Sitting) -> List<Note> {
  is_new = sitting.ticks_in_phase == 1
  match sitting.phase {
    :summons if is_new => tune([11, 10, 9, 8, 7], 0.2)
    :pleading | :count => water(sitting.hearing) + votes(sitting)
    :verdict if is_new and sitting.hearing.has_majority() => tune([5, 7, 9, 12, 9, 12, 14], 0.13)
    :verdict if is_new => tune([4, 3, 1, 0], 0.32)
    else => []
  }
}

// Only some drops are heard, or they'd blur into a buzz. A cup rings higher as it fills.
fn water(hearing: Hearing) -> List<Note> {
  var notes = List<Note>()
  chance = scatter(hearing.clock)
  if hearing.is_pouring() and hearing.water() % 4 == 0 {
    notes.push(drip(mix(700.0, 1500.0, chance), 0.02))
  }

  drop = hearing.fates.size - 1
  if drop % 5 == 0 and hearing.poured_at[drop] + flight_ticks == hearing.clock {
    notes.push(match hearing.fates[drop] {
      :floor => drip(mix(130.0, 260.0, chance), 0.05)
      :cup(seat) => drip(mix(380.0, 1000.0, F64(hearing.cups[seat]) / F64(hearing.cupful)), 0.11)
    })
  }

  notes
}

fn votes(sitting: Sitting) -> List<Note> {
  var notes = List<Note>()
  for seat, mind in sitting.hearing.minds() {
    if sitting.since_decided(seat) != 0 { continue }
    notes.append(if mind == :won { tune([7, 9, 11, 14], 0.07) } else { tune([1, 0], 0.22) })
  }

  notes
}

fn drip(pitch: F64, volume: F64) -> Note { Note { voice: :drip, pitch, volume } }

fn tune(plucked: [Int], gap: F64) -> List<Note> {
  List.filled_by(plucked.size, i => {
    pitch = lowest_pitch * (F64(strings[plucked[i]]) / 12.0).exp2()
    Note { voice: :lyre, pitch, volume: 0.14, delay: F64(i) * gap }
  })
}
