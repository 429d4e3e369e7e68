// The form for the farm's feeding hours.
import widgets/dialog { AlertDialog }
import ../rules/day
import ../rules/plan { Hours }
import ../state/desk

pub view HoursDialog(on.close) {
  // These are text, since the browser's field for a time can't hold 24:00.
  var opening = day.minute_text(desk.farm.hours.opens)
  var closing = day.minute_text(desk.farm.hours.closes)
  var problem: Text? = none

  fn save() {
    (some(opens), some(closes)) = (
      day.parse_minute(@opening.trim()),
      day.parse_minute(@closing.trim()),
    ) else {
      @problem = "Write each as a time from 00:00 to 24:00, such as 06:30."
      return
    }

    if opens >= closes {
      @problem = "Opening has to be before closing."
      return
    }

    desk.set_hours(Hours { opens, closes })
    on.close()
  }

  <AlertDialog aria-label="Feeding hours" on.close={on.close()}>
    <form on.submit={save()}>
      <h2>"Feeding hours"</h2>
      <label>"Opening" <input value={edit @opening}/></label>
      <label>"Closing" <input value={edit @closing}/></label>
      <small class="muted">
        "The page only chooses times that start at or after opening, and clear the pipe by "
        "closing. To feed until midnight, close at 24:00."
      </small>
      if @problem is some(text) { <p class="alert danger" role="alert">{text}</p> }
      <footer>
        <button type="button" on.click={on.close()}>"Cancel"</button>
        <button class="primary">"Save"</button>
      </footer>
    </form>
  </AlertDialog>
}
