import test_tabs { css }
import ../rules/clip { Clip }
import ../rules/fixtures { small_clip }
import ../testing { go_to, open_farm }

with test_tabs

test "the account follows the feed of every pen" {
  tab = open_farm(clips: [small_clip, Clip { ..small_clip, id: 2, pen: 1, minute: 660 }])
  go_to(tab, 9, 0)
  expect tab.texts(css(".account dd")) == ["0 g", "0 g", "0 g", "0 g", "0 g"]

  // The first clip is over. The second has sent 15 s of feed, and 5 s of that has landed.
  go_to(tab, 11, 1, second: 5)
  expect tab.texts(css(".account div")) == [
    "Sent by 11:01 14,000 g",
    "In the pipe 4,000 g",
    "Sinking 2,000 g",
    "Eaten 3,400 g",
    "Lost 4,600 g",
  ]
}

test "feed that sinks in unknown water is counted as lost, at worst" {
  tab = open_farm(clips: [Clip { ..small_clip, minute: 725 }])
  go_to(tab, 13, 0)
  expect tab.texts(css(".account .eaten, .account .lost"))
    == ["Eaten 0 g", "Lost, at worst 8,000 g"]
}

test "a little unknown feed in a measured day still makes the loss a worst case" {
  tab = open_farm(clips: [small_clip, Clip { ..small_clip, id: 2, minute: 725, rate: 10 }])
  go_to(tab, 13, 0)
  expect tab.texts(css(".account .lost")) == ["Lost, at worst 4,800 g"]
}
