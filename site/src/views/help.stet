// How to use the page, and what its estimate rests on.
import widgets/dialog { Dialog }
import widgets/shortcuts
import ../state/keys

pub view Help(on.close) {
  <Dialog aria-label="How it works" class="wide-dialog" on.close={on.close()}>
    <div class="stack">
      <h2 tabindex="-1" autofocus>"Planning a day"</h2>
      <ol>
        <li>
          "Paste your currents with the logger's interval, and click each pen's name to describe it. "
          "If they're yesterday's, shift them by about 50 minutes for today's tide."
        </li>
        <li>
          "Add a clip with + or a double click on a lane. Drag it, or use the arrow keys. On a "
          "touch screen, hold it first. Clips take turns, and each waits for the last one's pipe "
          "to clear."
        </li>
        <li>
          "Tune its rate and pauses, press Play, and take a suggestion if there's a better time."
        </li>
        <li>
          "Or set your hours and each pen's meals and rest, and press “Plan the day”. It keeps the "
          "clips that you've pinned, and replaces the rest with meals that give each pen its ration."
        </li>
      </ol>
      <h2>"How the estimate is made"</h2>
      <ul>
        <li>
          "Pellets land evenly across the spread, sink at a steady speed, and move with the "
          "current at each depth. Any that pass the net are lost."
        </li>
        <li>
          "In each meter of their depths, the fish catch a share of what's left, until they have "
          "no room. A pause of up to a minute gives them more, within a clip or between two. "
          "They're taken to stay hungry all day."
        </li>
        <li>
          "Time is unknown if the reading on either side of it is incomplete or skipped. It's "
          "never suggested, and feed that sinks then is counted as lost."
        </li>
        <li>
          "This is a simple model that hasn't been calibrated. It's better at comparing times than "
          "at predicting kilograms, so check it against your cameras."
        </li>
      </ul>
      <h2>"Keys"</h2>
      <p>
        "The keys act on the selected clip. Tab selects each clip in turn, and Shift+Tab leads back "
        "to the selected one's settings."
      </p>
      <shortcuts.Sheet commands={keys.commands}/>
      <button on.click={on.close()}>"Close"</button>
    </div>
  </Dialog>
}
