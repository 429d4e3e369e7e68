// The operator's work, which is saved in the browser, and the forecasts that follow from it.
import json { Json }
import storage
import ../rules/currents { Currents }
import ../rules/forecast { Forecast }
import ../rules/plan { Plan }
import ../rules/readings { Unit }
import ../rules/sample

// The readings are kept as they were pasted, so that they can be corrected.
pub data Log { text: Text, unit: Unit }

pub data Work { plan: Plan, log: Log }
pub Work is Json

pub const sample_log = Log { text: sample.readings, unit: :centimeters }

live saved = storage.slot("feed-plan", Work { plan: sample.plan(), log: sample_log })

pub live log = @saved.value.log
pub live farm = @saved.value.plan
pub live water = readings.parse(@log.text, @log.unit) catch _ { Currents([], []) }
pub live forecasts = forecast.of_plan(@water, @farm)

var selected_id: Int? = @forecasts.max_by(it => it.outcome().drifted)?.clip.id
pub live selected: Forecast? = @forecasts.first_where(it => it.clip.id == @selected_id)

pub fn select(id: Int) { @selected_id = id }
