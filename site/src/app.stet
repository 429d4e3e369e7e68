import widgets/toasts { ToastList }
import widgets/tooltips { Tooltips }
import ./state/desk
import ./state/keys
import ./state/replay
import ./views/account { Account }
import ./views/inspector { Inspector }
import ./views/pulse_strip { PulseStrip }
import ./views/schedule_table { ScheduleTable }
import ./views/side_view { SideView }
import ./views/timeline { Timeline }
import ./views/top_bar { TopBar }
import ./views/transport { Transport }

view Page() {
  <main on.keydown={keys.press(event)}>
    <TopBar/>
    if desk.is_unreadable {
      <p class="alert warning" role="alert">
        "Your saved plan couldn't be read, so this is the sample farm."
      </p>
    }
    if desk.is_log_unreadable {
      <p class="alert warning" role="alert">
        "Your saved currents couldn't be read, so the whole day is unknown. "
        "Open “Paste currents” to see why."
      </p>
    }
    <div class="stage">
      <Replay/>
      <Inspector/>
      <Timeline/>
    </div>
    <ScheduleTable/>
    <ToastList/>
    <Tooltips/>
  </main>
}

view Replay() {
  <section class="panel replay" id="replay" aria-label="Replay">
    <SideView/>
    <div class="controls">
      <Transport/>
      if replay.shown is some(shown) { <PulseStrip shown={shown}/> }
    </div>
    <Account/>
  </section>
}
