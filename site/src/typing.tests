// A setting that's typed, and then left without Enter.
import test_tabs { css }
import ./testing { drag_by, hold, open_sample, rows, sample_rows, sample_rows_with }

with test_tabs

test "a dragged clip keeps its pen when a typed rate takes planning's notice away" {
  set_time_limit(120s)
  tab = open_sample()
  tab.click("Plan the day")
  tab.type("Rate in figures", "350")
  drag_by(tab, "Inner at 07:00", 10.0)
  expect rows(tab)[..2] == ["06:20 Middle 350 64", "07:12 Inner 400 65"]
  expect tab.texts(css(".pen small"))
    == ["eats 495 of 500 kg", "eats 473 of 500 kg", "eats 606 of 600 kg"]
}

test "a dragged clip moves only as far as the mouse when a typed start is out of view" {
  tab = open_sample()
  tab.click("3 h")
  tab.type("Start time", "15:00")
  drag_by(tab, "Middle at 08:10", 30.0)
  expect rows(tab)[..4]
    == ["06:40 Inner 400 66", "08:15 Middle 400 66", "13:25 Inner 400 64", "15:00 Outer 400 78"]
}

test "a typed repeat doesn't go to the clip that a finger holds next" {
  tab = open_sample(width: 1024, height: 1366, has_touch: true)
  tab.tap("Inner at 06:40")
  tab.tap("Pin clip")
  tab.tap("Middle at 08:10")
  tab.type("Repeat in figures", "7")
  hold(tab, "Inner at 06:40")
  tab.tap(css("h1"))
  expect rows(tab) == sample_rows_with(1, "08:10 Middle 400 7")
}

test "a rate that's refused as another clip is clicked still gets its limits" {
  tab = open_sample()
  tab.type("Rate in figures", "1001")
  tab.click("Inner at 06:40")
  expect rows(tab) == sample_rows and tab.value("Start time") == "06:40"
  expect tab.has_text(css("body"), "The rate has to be a whole number from 10 to 1000 g/s.")
}
