// The form for adding a pen, or changing one.
import widgets/dialog { AlertDialog }
import ../rules/pen { Meals, Pen }
import ../state/desk
import ../state/pens { Opened }
import ../typed { Mistake }
import ../words

pub view PenDialog(opened: Opened) {
  // These are kept as text, so that a refusal can give the field's limits.
  var name: Text = opened.pen.name
  var width = "{opened.pen.width}"
  var net_depth = "{opened.pen.net_depth}"
  var pipe_length = "{opened.pen.pipe_length}"
  var pipe_speed = "{opened.pen.pipe_speed}"
  var spread = "{opened.pen.spread}"
  var sink_speed = "{opened.pen.sink_speed}"
  var feeding_top = "{opened.pen.feeding_top}"
  var feeding_bottom = "{opened.pen.feeding_bottom}"
  var catch_rate = "{opened.pen.catch_rate}"
  var appetite = "{opened.pen.appetite}"
  var ration = "{opened.pen.ration}"
  var count = "{opened.pen.meals.count}"
  var rest_minutes = "{opened.pen.meals.rest_minutes}"
  var rate = "{opened.pen.meals.rate}"
  var pulse_seconds = "{opened.pen.meals.pulse_seconds}"
  var pause_seconds = "{opened.pen.meals.pause_seconds}"
  var problem: Text? = none

  fn read_meals() -> Meals {
    Meals {
      count: typed.meals(@count),
      rest_minutes: typed.rest(@rest_minutes),
      rate: typed.rate(@rate),
      pulse_seconds: typed.pulse(@pulse_seconds),
      pause_seconds: typed.pause(@pause_seconds),
    }
  }

  fn read_pen() -> Pen {
    net = typed.net_depth(@net_depth)
    top = typed.feeding_top(@feeding_top)
    bottom = typed.feeding_bottom(@feeding_bottom)
    if not (top < bottom <= net) {
      fail Mistake { reason: "The feeding depths have to run downward, and end inside the net." }
    }

    Pen {
      name: typed.name(@name),
      width: typed.width(@width),
      net_depth: net,
      pipe_length: typed.pipe_length(@pipe_length),
      pipe_speed: typed.pipe_speed(@pipe_speed),
      spread: typed.spread(@spread),
      sink_speed: typed.sinking(@sink_speed),
      feeding_top: top,
      feeding_bottom: bottom,
      catch_rate: typed.catch_rate(@catch_rate),
      appetite: typed.appetite(@appetite),
      ration: typed.ration(@ration),
      meals: read_meals(),
    }
  }

  fn save() {
    filled_in = read_pen() catch mistake {
      @problem = mistake.reason
      return
    }

    pens.save(filled_in) catch refusal {
      @problem = "That doesn't fit the plan. {words.refusal(desk.farm, refusal)}"
    }
  }

  <AlertDialog aria-label="Pen settings" class="wide-dialog" on.close={pens.close()}>
    <form on.submit={save()}>
      <h2>
        if opened.position is none { "Add a pen" } else { "Pen settings" }
      </h2>
      <fieldset>
        <legend>"The net"</legend>
        <label>"Name" <input value={edit @name}/></label>
        <label>"Width (m)" <input inputmode="numeric" value={edit @width}/></label>
        <label>"Depth (m)" <input inputmode="numeric" value={edit @net_depth}/></label>
      </fieldset>
      <fieldset>
        <legend>"The pellets"</legend>
        <label>
          "Pipe length (m)" <input inputmode="numeric" value={edit @pipe_length}/>
        </label>
        <label>
          "Pipe speed (m/s)" <input inputmode="numeric" value={edit @pipe_speed}/>
        </label>
        <label>
          "Spread (% of width)" <input inputmode="numeric" value={edit @spread}/>
        </label>
        <label>
          "Sinking (cm/s)" <input inputmode="numeric" value={edit @sink_speed}/>
        </label>
      </fieldset>
      <fieldset>
        <legend>"The fish"</legend>
        <label>
          "Feed from (m)" <input inputmode="numeric" value={edit @feeding_top}/>
        </label>
        <label>
          "Down to (m)" <input inputmode="numeric" value={edit @feeding_bottom}/>
        </label>
        <label>"Catch (%)" <input inputmode="numeric" value={edit @catch_rate}/></label>
        <label>"Appetite (g/s)" <input inputmode="numeric" value={edit @appetite}/></label>
        <label>"Ration (kg)" <input inputmode="numeric" value={edit @ration}/></label>
      </fieldset>
      <small class="muted">
        "Catch is the share of passing pellets that they take in each meter. Appetite is how fast "
        "they can keep swallowing. The ration is your target for the day."
      </small>
      <fieldset>
        <legend>"The meals"</legend>
        <label>"Meals a day" <input inputmode="numeric" value={edit @count}/></label>
        <label>
          "Rest (minutes)" <input inputmode="numeric" value={edit @rest_minutes}/>
        </label>
        <label>"Meal rate (g/s)" <input inputmode="numeric" value={edit @rate}/></label>
        <label>
          "Meal pulse (s)" <input inputmode="numeric" value={edit @pulse_seconds}/>
        </label>
        <label>
          "Meal pause (s)" <input inputmode="numeric" value={edit @pause_seconds}/>
        </label>
      </fieldset>
      <small class="muted">
        "The rest runs from the end of one clip's last pulse to the next one's start. The rate, "
        "pulse and pause are for the meals that the page plans."
      </small>
      if @problem is some(text) { <p class="alert danger" role="alert">{text}</p> }
      <footer>
        if opened.position is not none and desk.farm.pens.size > 1 {
          <button type="button" class="danger" on.click={pens.remove()}>
            "Remove pen and its clips"
          </button>
        }
        <button type="button" class="end" on.click={pens.close()}>"Cancel"</button>
        <button class="primary">"Save"</button>
      </footer>
    </form>
  </AlertDialog>
}
