// What the flock's form and a paddock's both do.
import test_tabs { css, open_tab }
import ../rules/helpers { level_farm }
import ./steps { open_farm }

with test_tabs

// Each kind of field in each form, with something new to put in it.
const forms: List<(Text, List<(Text, Text)>)> = [
  ("Edit the flock", [("Ewes", "250"), ("January", "2.5"), ("December", "0.0")]),
  (
    "Edit Bank",
    [
      ("Name", "Brow"), ("Hectares", "8.5"), ("Ground", "wet"), ("January", "2.5"),
      ("December", "0.0"),
    ],
  ),
]

test "two tabs that edit different figures in one form keep them all" {
  set_time_limit(240s)
  (opener, entries) = forms[each(0..forms.size)]
  for (field, text) in entries {
    (first, second) = (open_farm(level_farm()), open_tab("/"))
    first.click(opener)
    second.click(opener)
    second.type(field, text)
    second.click("Save")
    for (other, other_text) in entries {
      if other != field { first.type(other, other_text) }
    }

    first.click("Save")
    second.click(opener.replace("Bank", "Brow"))
    expect entries.map(it => second.value(it.0)) == entries.map(it => it.1)
    first.close()
    second.close()
  }
}

test "whatever she has changed, Escape asks before it's lost" {
  set_time_limit(120s)
  tab = open_farm(level_farm())
  as_entered = tab.stored(:local, "farm")
  for (opener, entries) in forms {
    for (field, text) in entries {
      tab.click(opener)
      tab.type(field, text)
      tab.press("escape")
      tab.click("Keep editing")
      expect tab.value(field) == text
      tab.press("escape")
      tab.click("Discard")
      expect tab.count(css(".editor")) == 0 and tab.stored(:local, "farm") == as_entered
    }
  }
}

test "Escape doesn't throw away a paddock that she has typed in" {
  tab = open_farm(level_farm())
  tab.click("Add a paddock")
  tab.type("Name", "Brow")
  tab.press("escape")
  expect tab.count(css(".editor")) == 1
  tab.click("Keep editing")
  expect tab.value("Name") == "Brow"
}

test "a reload asks while a form has changes" {
  (opener, preset) = each(("Edit the flock", "Lambing in May"), ("Add a paddock", "Dry bank"))
  tab = open_farm(level_farm())
  tab.click(opener)
  tab.click(preset)
  tab.reload()
  expect tab.browser_messages() == ["Leave site?"]
}

test "nothing is asked about a form that she hasn't changed" {
  tab = open_farm(level_farm())
  for opener in ["Edit the flock", "Edit Bank", "Add a paddock"] {
    tab.click(opener)
    tab.press("escape")
    expect tab.count(css("dialog[open]")) == 0
    tab.click(opener)
    tab.reload()
    expect tab.browser_messages().is_empty()
  }
}
