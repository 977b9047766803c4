import storage
import ./boards { ChargeBoard, VerdictBoard }
import ./button { TheButton }
import ./calendar { Calendar }
import ./court
import ./docket { Docket }
import ./frame_clock  // Its task starts with the page.
import ./lettering { Lettering }
import ./presses
import ./saves
import ./sound
import ./stage { PostBanner, Stage }
import ./tally { Tally }
import ./transcript { Caption }

// "Show me" never changes the record: only the player's votes are saved, and only in one place.
claim before saves.save_votes(heard, votes) {
  heard.speaker == :player and votes == heard.player_votes() and votes > 0
}

claim never uses Storage.set except [saves.save_votes, sound.toggle]

// Stet's own notice of a failed save would lie over the red button or the figures.
claim before storage.slot(shows_notice: is_shown) { not is_shown }

view Page() {
  <main
    id="court"
    class="dark"
    tabindex="-1"
    on.keydown={button.on_key_down(event)}
    on.keyup={button.on_key_up(event)}
    on.pointerup={sound.wake()}
    on.mount={
      presses.listen()
      button.listen_for_release()
    }
  >
    <header><h1><Lettering text="Water for the Jury"/></h1><Docket/></header>
    <div class="stage">
      <Stage/>
      if court.phase == :pleading { <PostBanner/> }
      <div aria-live="polite">
        if court.phase == :charge { <ChargeBoard/> }
        if court.phase == :verdict { <VerdictBoard/> }
      </div>
    </div>
    <footer>
      <Tally/>
      <Caption/>
      <TheButton/>
    </footer>
    if calendar.is_open { <Calendar/> }
  </main>
}
