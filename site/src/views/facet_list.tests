import test_tabs { BrowserTab, css, open_tab }

with test_tabs

fn choose(tab: BrowserTab, label: Str) { tab.click(css(".option-name", text: label)) }

// Each choice is made on top of those before it, so the later ones meet facets that are narrowed.
test "each count is the number of results that choosing it gives" {
  set_time_limit(120s)
  tab = open_tab("/")
  tab.click(each("Jul 2 to Sep 9", "Nov 5 to Mar 11"))
  labels = tab.texts(css(".option-name"))
  expect labels.size == 13
  for i in List.filled_by(13, it => it) + List.filled_by(13, it => 12 - it) {
    promised = tab.texts(css(".count"))[i]
    choose(tab, labels[i])
    expect "{tab.count(css(".result"))}" == promised
  }
}

test "facets narrow together, and can be cleared when they leave nothing" {
  tab = open_tab("/")
  choose(tab, "5 years or more")
  choose(tab, "6 weeks or more")
  expect tab.texts(css(".result h3")) == ["Lucerne", "Sainfoin"]
  expect tab.is_visible("2 matching forages grow from Jul 2 to Sep 9")
  choose(tab, "Heavy and wet")
  expect tab.count(css(".result")) == 0
  tab.click("Clear the filters")
  expect tab.count(css(".result")) == 27
  expect tab.texts(css(".option:has(:checked)"))
    == ["Any ground 27", "Any lifespan 27", "Any rest 27"]
}

test "one result is headed in the singular" {
  tab = open_tab("/")
  choose(tab, "Grazed only once")
  expect tab.texts(css("#results-title, .result h3"))
    == ["1 matching forage grows from Jul 2 to Sep 9", "Summer turnips"]
}

test "each choice of lifespan and of rest gives results that say what its label does" {
  (label, traits) = each(
    ("One season", "One season"),
    ("2 to 4 years", "2 years|3 years|4 years"),
    ("5 years or more", "5 years|6 years|8 years|10 years|12 years|15 years"),
    ("Up to 3 weeks", "3 weeks’ rest"),
    ("4 to 5 weeks", "4 weeks’ rest|5 weeks’ rest"),
    ("6 weeks or more", "6 weeks’ rest"),
    ("Grazed only once", "Grazed once"),
  )
  tab = open_tab("/")
  choose(tab, label)
  shown = tab.texts(css(".result .traits"))
  expect not shown.is_empty()
  expect shown.all(line => traits.split('|').list().any(it => line.contains("· {it}")))
}
