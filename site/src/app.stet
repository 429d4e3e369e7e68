import ./views/account { Account }
import ./views/side_view { SideView }
import ./views/timeline { Timeline }
import ./views/transport { Transport }

view Page() {
  <main>
    <h1>"Salmon Feed Pulse Planner"</h1>
    <section class="panel replay" aria-label="Replay">
      <SideView/>
      <div class="controls"><Transport/></div>
      <Account/>
    </section>
    <Timeline/>
  </main>
}
