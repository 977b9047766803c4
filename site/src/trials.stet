// A trial is one charge, as it's heard on one night.
import ./charges { Charge, charge_count }
import ./hearing { Cupful, Hearing }
import ./lots { lot_for }
import ./lottery { draw_jury }
import ./shade { Shade }

pub const last_night = 30

pub type Night = Int where 1 <= it <= last_night

pub data Trial { night: Night, charge: Charge }

pub fn Trial.new(night: Night, charge: Charge) -> Trial { Trial { night, charge } }

pub const trial_count = charge_count * last_night

// Where a trial comes in the month.
pub type Place = Int where 0 <= it < trial_count

pub fn Trial.place(self) -> Place { (@night - 1) * charge_count + Int(@charge) }

pub fn trial_at(place: Place) -> Trial {
  Trial(place / charge_count + 1, Charge.all[place % charge_count])
}

pub const all_trials: List<Trial> = List.filled_by(trial_count, place => trial_at(place))

// The first night follows the last. The claims spell out the first and last charges and the thirty
// nights, so that they don't share a slip with the code.
pub fn Trial.next(self) -> Trial {
  claim if @charge != :living {
    result.night == @night and Int(result.charge) == Int(@charge) + 1
  }

  claim if @charge == :living { result.night == @night % 30 + 1 and result.charge == :figs }

  trial_at((@place() + 1) % trial_count)
}

// Night 1's juries were tuned by hand, and each later one is drawn by its lot. That's done once,
// when the page is built, so every player meets the same ones.
const all_juries: List<List<Shade>> = all_trials.map(trial => {
  if trial.night == 1 { return trial.charge.first_jury() }
  draw_jury(trial.charge, lot_for(trial.night, trial.charge))
})

pub fn Trial.jury(self) -> List<Shade> { all_juries[@place()] }

// The dead grow thirstier.
pub fn Trial.cupful(self) -> Cupful {
  claim result - @charge.first_cupful
    == if @night <= 10 { 0 } else if @night <= 20 { 5 } else { 10 }

  @charge.first_cupful + (@night - 1) / 10 * 5
}

pub fn Trial.open(self) -> Hearing { Hearing(@jury(), @cupful()) }

expect [1, 10, 11, 20, 21].map(night => Trial(night, :figs).cupful()) == [80, 80, 85, 85, 90]
expect Trial(30, :living).cupful() == 105
expect Trial(9, :living).next() == Trial(10, :figs) and Trial(30, :living).next() == Trial(1, :figs)
