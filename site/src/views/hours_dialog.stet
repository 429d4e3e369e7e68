// The form for the farm's feeding hours.
import widgets/dialog { AlertDialog }
import ../rules/day
import ../state/desk
import ../typed

pub view HoursDialog(on.close) {
  // These are text, since the browser's field for a time can't hold 24:00.
  var opening = day.minute_text(desk.farm.hours.opens)
  var closing = day.minute_text(desk.farm.hours.closes)
  var problem: Text? = none

  fn save() {
    hours = typed.hours(@opening, @closing) catch mistake {
      @problem = mistake.reason
      return
    }

    desk.set_hours(hours)
    on.close()
  }

  <AlertDialog aria-label="Feeding hours" on.close={on.close()}>
    <form on.submit={save()}>
      <h2>"Feeding hours"</h2>
      <label>"Opening" <input value={edit @opening}/></label>
      <label>"Closing" <input value={edit @closing}/></label>
      <small class="muted">
        "The page only chooses times that start at or after opening, and clear the pipe by "
        "closing. To feed until midnight, close at 24:00."
      </small>
      if @problem is some(text) { <p class="alert danger" role="alert">{text}</p> }
      <footer>
        <button type="button" on.click={on.close()}>"Cancel"</button>
        <button class="primary">"Save"</button>
      </footer>
    </form>
  </AlertDialog>
}
