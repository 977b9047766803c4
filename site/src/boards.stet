// The boards that are put up before and after a speech.
import ./court
import ./hearing { majority_of }
import ./jar { jarful }
import ./lettering { Lettering }
import ./saves
import ./sound
import ./transcript { Transcript }

pub view ChargeBoard() {
  live jurors = court.trial.jury().size

  <section class="board charge">
    <FailedSaves/>
    <p class="small-print">"Trial {court.trial.charge.numeral} · Athens, after dark"</p>
    <h2><Lettering text={court.trial.charge.title}/></h2>
    <p class="lead">{court.trial.charge.accusation()}</p>
    <p class="small-print terms">
      <span>"A cupful is {court.sitting.hearing.cupful} drops"</span>
      <span>"You need {majority_of(@jurors)} votes of {@jurors}"</span>
    </p>
    <p>
      "The jurors are all dead. " <b>"Hold to speak,"</b>
      " and any shade who catches a cupful will remember your face. "
      <b>"Let go to wait,"</b>
      " for silence costs nothing. The stream only ever falls shorter, "
      "and whoever you pass over is lost for good."
    </p>
  </section>
}

pub view VerdictBoard() {
  live speaker = if court.is_watching { "Lysias" } else { "you" }
  live ayes = court.sitting.hearing.votes()
  live nays = court.sitting.hearing.jury.size - @ayes
  live borrowed = if court.is_watching { 0 } else { @ayes - court.sitting.player_votes() }
  live caught = court.sitting.hearing.cups.sum()
  live spilled = court.sitting.hearing.spilled

  <section class="board">
    <FailedSaves/>
    <p class="small-print terms">
      <span>"{@ayes} for {@speaker}, {@nays} against"</span>
      if @borrowed > 0 {
        <span>"Your record omits the {@borrowed} that Lysias won"</span>
      }
    </p>
    <h2 class.won={court.is_acquitted}><Lettering text={verdict(court.is_acquitted, @nays)}/></h2>
    <p class="lead">
      if court.is_acquitted {
        {court.trial.charge.pardon()}
      } else {
        {court.trial.charge.sentence()}
      }
    </p>
    if @nays > 0 { <LostJurors/> }
    <Transcript/>
    <p class="small-print">
      "Of {jarful.with_commas()} drops, " <mark>"{@caught.with_commas()} in cups"</mark>
      " and {@spilled.with_commas()} on the floor"
    </p>
  </section>
}

// This waits for a board, since in a speech a small window has no room to spare.
view FailedSaves() {
  if saves.has_failed {
    <p class="unsaved">"Your votes can't be saved on this device."</p>
  }

  if sound.is_unsaved {
    <p class="unsaved">"The sound setting won't outlast this visit."</p>
  }
}

view LostJurors() {
  hearing = court.sitting.hearing

  <ul class="lost" aria-label="Jurors lost, and what they caught">
    for seat, shade in hearing.jury key seat {
      if hearing.mind(seat) == :passed_over {
        <li>"{shade.trade.title()} {hearing.cups[seat]} of {hearing.cupful}"</li>
      }
    }
  </ul>
}

table verdict(is_acquitted: Bool, nays: Int) -> Str {
  false | _ => "Guilty"
  true  | 0 => "Remembered by all"
  true  | _ => "Acquitted"
}

expect verdict(true, 2) == "Acquitted"
