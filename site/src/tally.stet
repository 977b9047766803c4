// The figures under the picture.
import ./court
import ./hearing { majority_of }
import ./jar { tenths_of_speech }

pub view Tally() {
  live tenths = tenths_of_speech(court.sitting.hearing.water())
  live votes = court.sitting.hearing.votes()
  live needed = majority_of(court.sitting.hearing.jury.size)
  live in_reach = court.sitting.hearing.minds().count(mind => mind == :undecided)

  <dl class="tally">
    <div><dt>"Votes"</dt><dd>{@votes}</dd></div>
    <div><dt>"Needed"</dt><dd>{@needed}</dd></div>
    <div><dt>"In reach"</dt><dd>{@in_reach}</dd></div>
    <div><dt>"Water"</dt><dd class="water">"{@tenths / 10}.{@tenths % 10}s"</dd></div>
  </dl>
}
