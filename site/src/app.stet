import ./button { TheButton }
import ./stage { Stage }
import ./tally { Tally }
import ./transcript { Caption }

view Page() {
  <main
    class="dark"
    on.keydown={button.on_key_down(event)}
    on.keyup={button.on_key_up(event)}
    on.mount={button.listen_for_release()}
  >
    <div class="stage"><Stage/></div>
    <footer>
      <Tally/>
      <Caption/>
      <TheButton/>
    </footer>
  </main>
}
