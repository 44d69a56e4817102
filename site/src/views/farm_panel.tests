import test_tabs { open_tab }
import ../rules/helpers { level_farm }
import ./steps { open_farm }

with test_tabs

// Each kind of field in each form, with something new to put in it.
const forms: List<(Text, List<(Text, Text)>)> = [
  ("Edit the flock", [("Ewes", "250"), ("January", "2.5"), ("December", "0.0")]),
  (
    "Edit Bank",
    [
      ("Name", "Brow"), ("Hectares", "8.5"), ("Ground", "wet"), ("January", "2.5"),
      ("December", "0.0"),
    ],
  ),
]

test "two tabs that edit different figures in one form keep them all" {
  set_time_limit(120s)
  (opener, entries) = forms[each(0..forms.size)]
  for (field, text) in entries {
    (first, second) = (open_farm(level_farm()), open_tab("/"))
    first.click(opener)
    second.click(opener)
    second.type(field, text)
    second.click("Save")
    for (other, other_text) in entries {
      if other != field { first.type(other, other_text) }
    }

    first.click("Save")
    second.click(opener.replace("Bank", "Brow"))
    expect entries.map(it => second.value(it.0)) == entries.map(it => it.1)
    first.close()
    second.close()
  }
}
