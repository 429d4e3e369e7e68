// The example in README.md, step by step.
import test_tabs { css }
import ./testing { open_sample, rows }

with test_tabs

const log = """
  time, 2 m, 10 m
  06:00, -12, -8
  07:00, 1, 2
  08:00, 15, 11
  09:00, 26, 19
  10:00, 30, 22
  11:00, 25, 18
  12:00, 14, 9
  13:00, 0, -1
  14:00, -14, -11
  15:00, -25, -19
  """

test "README.md's example shows the figures that it gives" {
  set_time_limit(120s)
  tab = open_sample()
  tab.click("Paste currents")
  tab.paste("Readings", log)
  tab.type("Logger's interval (minutes)", "60")
  expect tab.texts(css("dialog .alert")) == [
    "10 readings at 2 depths, up to 30 cm/s. Using your interval of 60 minutes."
      + " Unknown: 00:00–06:00, 15:00–24:00.",
  ]

  tab.click("Use these readings")
  expect tab.texts(css(".timeline h2")) == ["The day loses up to 708.4 kg of 1,656.0 kg (43%)"]

  tab.click("Plan the day")
  expect tab.texts(css(".notice p")) == ["Placed 6 meals. Every pen gets its ration."]
  expect tab.texts(css(".timeline h2")) == ["The day loses 46.2 kg of 1,656.0 kg (3%)"]
  expect rows(tab, headings: ["Start", "Pen", "Pulses", "Sent (kg)", "Eaten (kg)", "Lost (kg)"])
    == [
      "06:00 Inner 65 260.0 253.1 6.9",
      "06:40 Middle 64 256.0 250.7 5.3",
      "07:20 Outer 78 312.0 302.0 10.0",
      "11:40 Outer 78 312.0 300.0 12.0",
      "12:30 Inner 64 256.0 250.7 5.3",
      "13:10 Middle 65 260.0 253.3 6.7",
    ]
}
