import ./state/replay
import ./views/account { Account }
import ./views/pulse_strip { PulseStrip }
import ./views/side_view { SideView }
import ./views/timeline { Timeline }
import ./views/transport { Transport }

view Page() {
  <main>
    <h1>"Salmon Feed Pulse Planner"</h1>
    <section class="panel replay" aria-label="Replay">
      <SideView/>
      <div class="controls">
        <Transport/>
        if replay.shown is some(shown) { <PulseStrip shown={shown}/> }
      </div>
      <Account/>
    </section>
    <Timeline/>
  </main>
}
