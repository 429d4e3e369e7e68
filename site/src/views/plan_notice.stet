// What came of "Plan the day".
import icons { Icon }
import ../rules/forecast
import ../rules/meal
import ../rules/totals
import ../state/desk
import ../state/planning { Report }
import ../words

pub view PlanNotice() {
  <div role="status">
    if planning.report is some(report) { <Notice report={report}/> }
  </div>
}

// This goes by the saved plan, so that the notice holds still while a clip is dragged.
fn shortfalls() -> List<Text> {
  plan = desk.saved_work.plan
  forecasts = forecast.of_plan(desk.water, plan)
  var found = List<Text>()
  for position, pen in plan.pens {
    outcome = totals.day_outcome(forecasts.filter(it => it.clip.pen == position))
    if words.shortfall(pen, outcome) is some(text) { found.push(text) }
  }

  found
}

view Notice(report: Report) {
  live short = shortfalls()
  live is_fed = report != :no_room and @short.is_empty()

  <div class="notice alert" class.success={@is_fed} class.warning={not @is_fed}>
    <p>
      match report {
        :placed(meals) => <b>"Placed {meals.with_noun("meal", "meals")}."</b>
        :no_room => {
          <b>"No meal can be placed, so nothing has changed."</b>
          " A meal needs known water and a free blower, within your hours and the pen's rest, and "
          "at most {meal.most_pulses} pulses."
        }
      }
      if @short.is_empty() { " Every pen gets its ration." } else { " {@short.join(" ")}" }
    </p>
    <button class="ghost icon small" aria-label="Dismiss the notice" on.click={planning.dismiss()}>
      <Icon name={icons.x}/>
    </button>
  </div>
}
