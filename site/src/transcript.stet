// The clerk's copy of the speech, in which the words that were caught stand out.
import ./court
import ./speeches { spoken }

live words = spoken(court.trial, court.sitting.hearing)

pub view Transcript() {
  <p class="transcript">
    for word in @words {
      if word.is_heard(court.sitting.hearing) {
        <mark>"{word.text} "</mark>
      } else {
        "{word.text} "
      }
    }
  </p>
}

// What's under the picture: advice at first, and then the last lines that you spoke.
pub view Caption() {
  <div class="caption">
    if @words.is_empty() {
      <p>
        "Hold Space, the button or the picture. The water takes a moment to reach the ×, so speak just before a raised cup gets there."
      </p>
    } else {
      <Transcript/>
    }
  </div>
}
