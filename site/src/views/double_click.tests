import test_tabs { BrowserTab, css, open_tab, wait }
import ../rules/calendar { Month }
import ../rules/presets { example_farm }
import ./steps { months }

with test_tabs

fn example_at(width: Int, height: Int) -> BrowserTab {
  tab = open_tab("/")
  tab.resize(width, height)
  tab
}

fn bar(month: Month) -> Text { css(".monthly > :nth-child({Int(month) + 1}) > .bar") }

test "a double click on Keep editing keeps her months" {
  set_time_limit(120s)
  (width, height) = each((1280, 720), (1920, 1080))
  (opener, field, entry, august, hay) = each(
    ("Edit Top Bank", "Hectares", "5", "5.0", "76.4 days of hay"),
    ("Edit the flock", "Ewes", "300", "3.6", "122.7 days of hay"),
  )
  tab = example_at(width, height)
  tab.click(opener)
  tab.type(field, entry)
  tab.press("escape")
  tab.double_click("Keep editing")
  expect tab.value("August") == august
  tab.click("Save")
  expect tab.texts(css("mark")) == [hay]
}

test "a double click on Erase my figures chooses no weeks" {
  set_time_limit(120s)
  (width, height) = each((1280, 720), (1920, 1080))
  tab = example_at(width, height)
  tab.click("Edit the flock")
  tab.type("Ewes", "300")
  tab.click("Save")
  tab.click("Back to the example")
  tab.double_click("Erase my figures")
  expect tab.texts(css("mark, .chosen-dates")) == ["77.7 days of hay", "Jul 2 to Sep 9"]
}

test "a double click anywhere along a line of her farm opens its form with her own figures" {
  set_time_limit(240s)
  tab = example_at(1024, 768)
  lines = [("Edit the flock", example_farm().flock.monthly_intake.map(it => "{it}"))]
    + example_farm().paddocks.map(it => ("Edit {it.name}", it.monthly_growth.map(kg => "{kg}")))
  for (opener, figures) in lines {
    box = tab.bounding_box(opener)
    for share in [0.1, 0.5, 0.9] {
      tab.point_at(opener, box.width * share, box.height / 2.0)
      tab.double_click(opener)
      expect months(tab) == figures
      tab.press("escape")
      expect tab.count(css("dialog[open]")) == 0
    }
  }
}

test "a click or a double click on a bar itself sets its month" {
  set_time_limit(120s)
  tab = example_at(1024, 768)
  tab.click("Edit Top Bank")
  tab.point_at(bar(:august), 20.0, 1.0)
  tab.pointer_down()
  tab.pointer_up()
  tab.point_at(bar(:july), 20.0, 1.0)
  tab.double_click(bar(:july))
  expect months(tab)[5..9] == ["24.0", "90.0", "90.0", "16.0"]
}

// A visit that uses every kind of control that opens, closes, moves or renames something.
const tour: List<Text> = [
  "Pin Lucerne", "Pin Chicory", "Unpin Chicory", "Try it", "Try it in Long Acre", "Add to plan",
  "See the plan", "Remove the sowing in Long Acre", "Try Lucerne", "Close", "Edit the flock",
  "Lambing in May", "Keep editing", "Save", "Edit Home Close", "Dry bank", "Discard",
  "Edit Long Acre", "Remove", "Undo", "Add a paddock", "Cancel", "Clear the example",
  "Back to the example", "Erase my figures",
]

test "whatever she presses, a double click does just what a single one does" {
  set_time_limit(300s)
  (width, height) = each((360, 640), (800, 600), (1280, 720))
  (once, twice) = (open_tab("/", browser: "once"), open_tab("/", browser: "twice"))
  for tab in [once, twice] { tab.resize(width, height) }
  for control in tour {
    if control is "Keep editing" | "Discard" {
      for tab in [once, twice] { tab.press("escape") }
    }

    once.click(control)
    twice.double_click(control)
    wait(600ms)
    expect (control, twice.screen()) == (control, once.screen())
  }
}
