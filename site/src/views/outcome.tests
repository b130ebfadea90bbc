// The first mirage is a 28 m lighthouse on an aqueduct, 5 km away, beyond sand that's 20 degrees
// warm under a layer 5.5 m deep.
import test_tabs { BrowserTab, css, open_tab, wait }
import ../rules/landmark { Placed }
import ../rules/likeness { difference }
import ../rules/samples { noon_link }
import ../rules/setter { set_puzzle }
import ../steps { give_answer, look_from }

with test_tabs

test "an answer needs a pick, and its button says what it will be" {
  tab = open_tab("/")
  expect tab.is_disabled(css(".answer"))
  tab.click("Lighthouse in an oasis, 31 m tall")
  tab.type("How far", "9")
  expect tab.is_enabled("Answer: in an oasis, 31 m, at 4.5 km")
}

test "the right landmark, distance and air earn three stars" {
  tab = open_tab("/")
  tab.type("Warmth of layer A", "20")
  tab.type("Depth of layer A", "11")
  give_answer(tab, "Lighthouse on an aqueduct, 28 m tall", 10)
  expect tab.is_visible("Read like a book") and tab.is_focused(css("#outcome"))
  expect tab.texts(css(".outcome li")) == [
    "★ Lighthouse on an aqueduct, 28 m tall You named it.",
    "★ 5.0 km away You said 5.0 km.",
    "★ Your air misses by 0.0 m That's over all eye heights, at 4.0 km. Up to 0.5 m earns the star.",
    "Layer A was +20° and 5.5 m deep.",
  ]
}

// The textbook's misses at 4 km are 0.497 m and 0.579 m.
test "a miss of 0.5 m earns the star and 0.6 m doesn't, wherever the player's own pole is" {
  (depth, star, miss) = each((11, "★", "0.5 m"), (10, "☆", "0.6 m"))
  tab = open_tab("/")
  tab.type("Pole at", "6")
  tab.click("Send the pole")
  tab.type("Warmth of layer A", "18")
  tab.type("Depth of layer A", "{depth}")
  give_answer(tab, "Lighthouse on an aqueduct, 28 m tall", 11)
  expect tab.texts(css(".star")) == ["★", "☆", star]
  expect tab.texts(css(".stars strong"))[2] == "Your air misses by {miss}"
}

test "a model that loses the air's star loses ticks on a near pole, and the kit gives both rules" {
  tab = open_tab("/")
  rule = "The star is judged from all heights, on a pole at 4.0 km."
  expect tab.texts(css(".star-rule")) == [rule]
  tab.type("Pole at", "6")
  tab.click("Send the pole")
  for height in [6, 11, 16] { look_from(tab, height) }
  tab.type("Warmth of layer A", "15")
  tab.type("Depth of layer A", "14")
  expect tab.texts(css(".misses li"))
    == ["from 2 m 0.5 m", "from 6 m 0.5 m", "from 11 m 0.2 m ✓", "from 16 m 0.0 m ✓"]
  expect tab.texts(css(".tick-rule")) == ["Up to 0.2 m earns a tick."]
  expect tab.count(css(".misses .good")) == 2 and tab.texts(css(".star-rule")) == [rule]
  give_answer(tab, "Lighthouse on an aqueduct, 28 m tall", 10)
  expect tab.texts(css(".stars li"))[2]
    == "☆ Your air misses by 1.3 m That's over all eye heights, at 4.0 km. Up to 0.5 m earns the star."
}

test "a miss of 0.52 m reads 0.5 m and earns the star, even with no tick" {
  tab = open_tab("/")
  tab.click("Send the pole")
  tab.type("Warmth of layer A", "18")
  tab.type("Depth of layer A", "12")
  expect tab.texts(css(".misses li")) == ["from 2 m 1.1 m"]
  give_answer(tab, "Lighthouse on an aqueduct, 28 m tall", 10)
  expect tab.texts(css(".stars li"))[2]
    == "★ Your air misses by 0.5 m That's over all eye heights, at 4.0 km. Up to 0.5 m earns the star."
}

test "the right footing in the wrong size earns nothing, and can't be taken back" {
  tab = open_tab("/")
  give_answer(tab, "Lighthouse on an aqueduct, 31 m tall", 11)
  tab.click("Lighthouse on an aqueduct, 28 m tall")
  expect tab.count(css(".answer")) == 0 and tab.texts(css(".star")) == ["☆", "☆", "☆"]
  expect tab.texts(css(".stars div"))[..2] == [
    "Lighthouse on an aqueduct, 28 m tall You said on an aqueduct, 31 m tall.",
    "5.0 km away You said 5.5 km.",
  ]
  expect tab.texts(css(".true-air")) == ["Layer A was +20° and 5.5 m deep."]
  expect tab.name_of(css(".suspect:has(mark)")) == "Lighthouse on an aqueduct, 28 m tall"
}

test "afterward every height is open, and each decoy can be compared with the truth" {
  tab = open_tab("/")
  give_answer(tab, "Lighthouse in an oasis, 31 m tall", 6)
  tab.click("Lighthouse on a mesa, 28 m tall")
  expect tab.value("How far") == "10"
  expect tab.texts(css(".likeness")) == ["From 2 m, this looks 100% like the truth."]
  tab.type("Eye height", "14")
  expect tab.count(css(".lens-cap")) == 0
  expect tab.texts(css(".likeness strong"))[0].replace("%", "").to_int() is some(0..=55)
}

test "the likeness is for the height and the distance that are being tried" {
  tab = open_tab("/")
  first = set_puzzle(1)
  give_answer(tab, "Lighthouse on a mesa, 28 m tall", 10)
  for (eye, distance) in [(2, 9), (7, 10), (16, 12)] {
    tab.type("Eye height", "{eye}")
    tab.type("How far", "{distance}")
    percent = 100 - difference(first.air, eye, first.truth, Placed { ..first.lineup[2], distance })
    expect tab.texts(css(".likeness")) == ["From {eye} m, this looks {percent}% like the truth."]
  }
}

test "an answered challenge has no next mirage, and a decoy's own distance outlasts a reload" {
  set_time_limit(2m)
  tab = open_tab(noon_link)
  give_answer(tab, "Pagoda on a fort, 25 m tall")
  expect tab.texts(css(".star")) == ["☆", "☆", "☆"] and tab.is_visible("Your air misses by 3.8 m")
  expect tab.count("Next mirage") == 0
  tab.click("Pagoda on a mesa, 28 m tall")
  expect tab.value("How far") == "10"
  expect tab.texts(css(".likeness")) == ["From 2 m, this looks 85% like the truth."]
  tab.type("Eye height", "16")
  expect tab.texts(css(".likeness")) == ["From 16 m, this looks 4% like the truth."]
  tab.reload()
  expect tab.value("How far") == "10"
  expect tab.texts(css(".likeness")) == ["From 2 m, this looks 85% like the truth."]
}

test headline {
  3 => "Read like a book"
  2 => "Nearly seen through"
  1 => "A glimpse of the truth"
  0 => "The desert wins this one"
}

test "a ride on the mast goes on until the player takes the eye back" {
  tab = open_tab("/")
  tab.set_frame_rate(5)
  give_answer(tab, "Lighthouse in an oasis, 31 m tall", 6)
  tab.click("Ride the mast")
  wait(3s)
  expect tab.value("Eye height").to_int() is some(4..=16)
  tab.type("Eye height", "3")
  wait(3s)
  expect tab.value("Eye height") == "3" and tab.is_visible("Ride the mast")
}
