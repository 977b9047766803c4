// The clerk's copy of the speech, in which the words that were caught stand out.
import ./court
import ./speeches { spoken }

live words = spoken(court.trial.charge, court.sitting.hearing)

pub view Transcript() {
  <p class="transcript">
    for word in @words {
      if word.is_heard(court.sitting.hearing) {
        <mark>"{word.text} "</mark>
      } else {
        "{word.text} "
      }
    }
  </p>
}

// What's under the picture: the last lines that you spoke, or else what to do next.
pub view Caption() {
  <div class="caption">
    if court.phase is :charge | :verdict {
      <p class="prompt">"Press Space, or the red button."</p>
    } else if court.is_watching {
      <p>
        "Lysias the speechwriter has the cord. See how he waits for a cup to come to him, "
        "and speaks before it gets there."
        if court.step == :take_cord { " You can take the cord with Space or the button." }
      </p>
    } else if court.sitting.hearing.is_lost() and court.sitting.hearing.water() > 0 {
      <p>"You have passed over too many to win. Speak on for pride, or start over."</p>
    } else if @words.is_empty() {
      <p>
        "Hold Space, the button or the picture, a second before a gold cup reaches the ×. "
        "A trembling cup is about to be lowered. "
        "From the gold post on, its shade needs every drop."
      </p>
    } else {
      <Transcript/>
    }
  </div>
}
