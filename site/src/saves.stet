// The player's record, as the browser keeps it.
import storage
import ./record { Record }
import ./sitting { Sitting }

live slot = storage.slot("record", Record(), shows_notice: false)
pub live record = @slot.value
pub live has_failed = @slot.has_failed

// Each vote is saved as it's won, so a majority counts even if the player leaves before the
// verdict.
pub fn keep_own_votes(heard: Sitting) {
  votes = heard.player_votes()
  if votes > 0 { save_votes(heard, votes) }
}

// The claims in app.stet say who may call this.
fn save_votes(heard: Sitting, votes: Int) { @slot.change(it => it.add(heard.trial, votes)) }
