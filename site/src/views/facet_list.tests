import test_tabs { BrowserTab, css, open_tab }

with test_tabs

fn choose(tab: BrowserTab, label: Str) { tab.click(css(".option-name", text: label)) }

// Each choice is made on top of those before it, so the later ones meet facets that are narrowed.
test "each count is the number of results that choosing it gives" {
  set_time_limit(120s)
  tab = open_tab("/")
  tab.click(each("Jul 2 to Sep 9", "Nov 5 to Mar 11"))
  labels = tab.texts(css(".option-name"))
  expect labels.size == 13
  for i in List.filled_by(13, it => it) + List.filled_by(13, it => 12 - it) {
    promised = tab.texts(css(".count"))[i]
    choose(tab, labels[i])
    expect "{tab.count(css(".result"))}" == promised
  }
}

test "facets narrow together, and can be cleared when they leave nothing" {
  tab = open_tab("/")
  choose(tab, "5 years or more")
  choose(tab, "6 weeks or more")
  expect tab.texts(css(".result h3")) == ["Lucerne", "Sainfoin"]
  expect tab.is_visible("2 matching forages grow from Jul 2 to Sep 9")
  choose(tab, "Heavy and wet")
  expect tab.count(css(".result")) == 0
  tab.click("Clear the filters")
  expect tab.count(css(".result")) == 27
  expect tab.texts(css(".option:has(:checked)"))
    == ["Any ground 27", "Any lifespan 27", "Any rest 27"]
}
