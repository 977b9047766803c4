// A trial is one charge, as it's heard on one night.
import ./charges { Charge }
import ./hearing { Cupful, Hearing }
import ./shade { Shade }

pub const last_night = 1

pub type Night = Int where 1 <= it <= last_night

pub data Trial { night: Night, charge: Charge }

pub fn Trial.new(night: Night, charge: Charge) -> Trial { Trial { night, charge } }

pub const trial_count = 7 * last_night

// Where a trial comes in the month.
pub type Place = Int where 0 <= it < trial_count

pub fn Trial.place(self) -> Place { (@night - 1) * 7 + Int(@charge) }

pub fn trial_at(place: Place) -> Trial { Trial(place / 7 + 1, Charge.all[place % 7]) }

pub const all_trials: List<Trial> = List.filled_by(trial_count, place => trial_at(place))

// The first night follows the last.
pub fn Trial.next(self) -> Trial { trial_at((@place() + 1) % trial_count) }

pub fn Trial.jury(self) -> List<Shade> { @charge.first_jury() }

pub fn Trial.cupful(self) -> Cupful { @charge.first_cupful }

pub fn Trial.open(self) -> Hearing { Hearing(@jury(), @cupful()) }
