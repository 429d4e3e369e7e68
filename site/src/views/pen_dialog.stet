// The form for adding a pen, or changing one.
import widgets/dialog { AlertDialog }
import ../rules/pen {
  Appetite, CatchRate, Meters, Name, Pen, PipeLength, PipeSpeed, Ration, SinkSpeed, Spread, Width,
}
import ../state/desk
import ../state/pens { Opened }
import ../words

pub view PenDialog(opened: Opened) {
  var name: Name = opened.pen.name
  var width: Width = opened.pen.width
  var net_depth: Meters = opened.pen.net_depth
  var pipe_length: PipeLength = opened.pen.pipe_length
  var pipe_speed: PipeSpeed = opened.pen.pipe_speed
  var spread: Spread = opened.pen.spread
  var sink_speed: SinkSpeed = opened.pen.sink_speed
  var feeding_top: Meters = opened.pen.feeding_top
  var feeding_bottom: Meters = opened.pen.feeding_bottom
  var catch_rate: CatchRate = opened.pen.catch_rate
  var appetite: Appetite = opened.pen.appetite
  var ration: Ration = opened.pen.ration
  var problem: Text? = none

  fn save() {
    if not (@feeding_top < @feeding_bottom <= @net_depth) {
      @problem = "The feeding depths have to run downward, and end inside the net."
      return
    }

    filled_in = Pen {
      name: @name,
      width: @width,
      net_depth: @net_depth,
      pipe_length: @pipe_length,
      pipe_speed: @pipe_speed,
      spread: @spread,
      sink_speed: @sink_speed,
      feeding_top: @feeding_top,
      feeding_bottom: @feeding_bottom,
      catch_rate: @catch_rate,
      appetite: @appetite,
      ration: @ration,
    }

    pens.save(filled_in) catch refusal {
      @problem = "That doesn't fit the plan. {words.refusal(desk.farm, refusal)}"
    }
  }

  <AlertDialog aria-label="Pen settings" class="wide-dialog" on.close={pens.close()}>
    <form on.submit={save()}>
      <h2>
        if opened.position is none { "Add a pen" } else { "Pen settings" }
      </h2>
      <fieldset>
        <legend>"The net"</legend>
        <label>"Name" <input required value={edit @name}/></label>
        <label>"Width (m)" <input required inputmode="numeric" value={edit @width}/></label>
        <label>"Depth (m)" <input required inputmode="numeric" value={edit @net_depth}/></label>
      </fieldset>
      <fieldset>
        <legend>"The pellets"</legend>
        <label>
          "Pipe length (m)" <input required inputmode="numeric" value={edit @pipe_length}/>
        </label>
        <label>
          "Pipe speed (m/s)" <input required inputmode="numeric" value={edit @pipe_speed}/>
        </label>
        <label>
          "Spread (% of width)" <input required inputmode="numeric" value={edit @spread}/>
        </label>
        <label>
          "Sinking (cm/s)" <input required inputmode="numeric" value={edit @sink_speed}/>
        </label>
      </fieldset>
      <fieldset>
        <legend>"The fish"</legend>
        <label>
          "Feed from (m)" <input required inputmode="numeric" value={edit @feeding_top}/>
        </label>
        <label>
          "Down to (m)" <input required inputmode="numeric" value={edit @feeding_bottom}/>
        </label>
        <label>"Catch (%)" <input required inputmode="numeric" value={edit @catch_rate}/></label>
        <label>"Appetite (g/s)" <input required inputmode="numeric" value={edit @appetite}/></label>
        <label>"Ration (kg)" <input required inputmode="numeric" value={edit @ration}/></label>
      </fieldset>
      <small class="muted">
        "Catch is the share of passing pellets that they take in each meter. Appetite is how fast "
        "they can keep swallowing. The ration is your target for the day."
      </small>
      if @problem is some(text) { <p class="alert danger" role="alert">{text}</p> }
      <footer>
        if opened.position is not none and desk.farm.pens.size > 1 {
          <button type="button" class="danger" on.click={pens.remove()}>
            "Remove pen and its clips"
          </button>
        }
        <button type="button" class="end" on.click={pens.close()}>"Cancel"</button>
        <button class="primary">"Save"</button>
      </footer>
    </form>
  </AlertDialog>
}
