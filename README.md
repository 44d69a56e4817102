# Forage for the Hungry Weeks

Which field should a sheep farmer reseed, and with what, to stop feeding hay in August? This page
charts her grass against her flock's needs, and lays 36 grasses, legumes and grazing crops over the
weeks when she runs short. She can try one in a paddock, and build a five-year plan of sowings.
**Every forage number is illustrative.** None was measured.

## Run it

The page is written in Stet, and has no server. Stet's pages are experimental, and this one has only
been tried in Chromium. With `stet` and node 22.15 or later, this serves it at http://127.0.0.1:8080:

    stet run --watch

## An example

The page opens on an example farm of 220 ewes and six paddocks, which needs 77.7 days of hay a year.

1. **Choose the hungry weeks.** The chart shades two gaps. Press "Jul 2 to Sep 9" below it. The farm
   needs 20.1 days of hay in those weeks, and 27 forages grow then.
2. **Narrow the results.** Choose "4 to 5 weeks" of rest, which leaves 14. The best bet is Herbal ley
   in Top Bank, which would save 16 days of that hay.
3. **Try it.** Press "Try it". Counting every week, the ley gains 11.6 days in its sowing year, and
   18.5 in a settled year, when hay falls from 77.7 to 59.2 days.
4. **Plan it.** Press "Add to plan", and then "See the plan". The ley is sown on Apr 9 of year 1. The
   five years need 65.6, 60.7, 59.2, 59.2 and 64.6 days of hay, and so save 79.2 in all.

The results now help you choose the next sowing. You can also drag across the chart, click a gap or pick
dates to choose weeks, and a click or the dates can cross New Year. "Pin" sets a result beside others
from any paddock. Put in your own figures under "Your farm", and they're saved in your browser.

## What must always hold, and what is proved

A *sowing year* is the 52 weeks from sowing, and a *settled year* is any after it. The *wait* runs from
sowing to the first grazing. *Her weeks* are the ones that she has chosen, and a gain in them is always
for a settled year. The *settled plan* is her farm once every planned sowing has settled. A *day* of
grazing or hay is a day's feed for the whole flock.

Each rule in this list is proved, apart from what it calls only tested.

- **A month comes to what she entered.** Its days average its figure exactly, and none is outside the
  range of that figure and the two beside it. Its slope is only tested.
- **The old sward is always subtracted.** In every week of a trial, the farm loses the paddock's old
  sward and gains the new sowing, whatever is planned there. A trial starts from her farm as entered,
  with every other paddock's sowing settled.
- **The sowing year is kept apart from a settled year.** During the wait, the paddock grows nothing and
  saves no hay. It then grows its first year's share, which is never more than in a settled year. A
  settled perennial is at full yield. An annual is sown again each year, so its two years are alike.
- **Every forage feeds something in the week that it's first grazed.**
- **The days add up.** A week's hay is the share of its seven days that the grass doesn't feed, to the
  nearest tenth. Days gained are the hay saved in the weeks that improve, and days lost establishing are
  the extra hay during the wait. Days gained, less all days lost, equal the fall in hay. Each year of
  the plan is set against her farm as entered, and any sowing's wait counts in it, as an annual's does
  in a settled year too. The tonnes and the five years' total are only tested.
- **In every week of the plan, each paddock counts exactly once.** It grows its old sward until it's
  sown, and only its forage from then on. The forage has a sowing year, across New Year, and then
  settled years. When those are up it's sown again, with the same wait.
- **A trial's settled gain is what adding it saves.** If the paddock has no sowing yet, adding the trial
  cuts the settled plan's hay by exactly that gain, in any weeks. The proof assumes that no two paddocks
  are saved under one id.
- **Changing one sowing leaves the others alone.** A paddock has one sowing at most, in any of years 1
  to 5. A new one is for year 1, and a replacement keeps its year. The list has all her paddocks'
  sowings and no others, earliest first. That none is listed twice, and that those of one day are in her
  paddocks' order, is only tested.
- **A facet's count matches what choosing it returns.** The results are exactly the forages that grow in
  her weeks and fit the chosen drainage, lifespan and rest. A forage grows then if, in a settled year, it
  averages 10 kg of dry matter a hectare a day, or a hectare of it grows strictly more than a hectare of
  at least one of her paddocks. Those that gain most in her weeks come first, and a tie goes to the
  better settled year, and then the better sowing year. That a choice has the right label and changes
  only its own facet is only tested.
- **The best bet is worth sowing.** It's chosen from every pairing of a result with an unplanned
  paddock, and no others. A pairing is worth sowing if it suits the ground, saves hay in her weeks, and
  saves hay over its whole life. If any is, one is chosen. Of those that gain at least three quarters of
  the most in her weeks, it saves the most days a year, which are its whole life's divided by its years,
  unrounded. A tie goes to more in her weeks, then the better settled year, the better sowing year and
  the longer life. That the results' order doesn't change it is only tested.
- **A pin's three figures are the ones that its forage would have as a result in its paddock.**
- **She has three pins at most, oldest first, and no two alike.** A fourth is refused. Unpinning one, or
  dropping those whose paddocks have gone, keeps the rest in order.
- **No line runs off its chart.** The small charts, which are the results and the pins, have a scale
  that's tall enough for the old sward, her gap and each forage's settled year. The scales of the year
  chart, a trial and the plan are tall enough for the flock's needs and the farm's growth. That the
  charts use those scales, and that the small charts all share one, as a trial's two and the plan's six
  do, is only tested.
- **Trying or pinning a forage saves nothing, and planning never changes her farm.** Only "Your farm"
  and its forms can use the code that saves her farm. Elsewhere, only "Add to plan" and the list of
  sowings can save anything, and only by adding, moving or removing a sowing. The compiler checks this,
  by site/src/app.stet and package.stet. That those controls save only when and what she asks, and that
  saving the plan doesn't overwrite her farm, is only tested.
- **Changing a paddock leaves the rest of the farm alone.** Saving or removing one keeps the flock, and
  the other paddocks in order. Saving it again makes no second copy, and Undo loses nothing that's in
  the farm. "Clear the example" keeps the flock, and removes exactly the example's unchanged paddocks.

These must always hold too, and are only tested:

- A figure in her farm changes only when she means to change it, and never by a swipe or by the second
  half of a double click.
- Whenever Undo is offered, she can see it and press it.
- Her monthly figures, her flock's size and her paddocks' areas become the right weekly growth and
  needs. A second, simpler calculation checks them.
- The page gives the sums the right farm, plan, weeks, forages and paddocks, and its words and shading
  show what they come to. It doesn't crash or hang.

Finding the gaps, the catalog's other numbers and the rules below are only tested as well. The limits on
her figures are checked as she enters them, and as a saved farm is read.

## The other rules

### The sums

- Units are metric, and the catalog's seasons are northern. A year is 52 weeks from January, so
  December 31 is in no week.
- The flock, the paddocks and the catalog all have monthly figures. A month that's strictly between its
  neighbors slopes evenly, by half the difference between them, but by no more than twice its smaller
  step to them. Any other month is level. A day is read at noon, and a week is the average of its seven
  days, to the nearest gram.
- Spare grass isn't carried into later weeks, so a farm that saves standing grass will have smaller gaps
  than these. A sowing in the spring flush may lose no days, so each trial says what happens to the
  spare grass too.
- A standing crop, such as kale, counts when it's grazed. An annual's paddock is bare between crops.
- A forage on the wrong ground is flagged, but its figures aren't reduced.

### The results and the plan

- The headline, the year chart, the gaps, what's listed and the facets' counts ignore the plan, and
  "Sown in" doesn't change what's listed.
- If a pairing that's worth sowing gains more in her weeks than the best bet, the one that gains most is
  named too, with ties settled in the same way. That none gains more than it does is proved.
- Both go by the hay that the settled plan leaves, so there can be a best bet for weeks that only the
  plan makes hungry. If it leaves no hay in her weeks, she's told that, even if every paddock is planned.
- Adding a trial closes it. A trial of the forage that's already planned there has nothing to add.
- A sowing goes when its paddock does, and one whose paddock isn't in her farm is ignored. Undo brings it
  back, unless that paddock has been given another since. "Back to the example" empties the plan.

### Pins

- A pin is one forage in one paddock, and a forage may be pinned in several. With three pins, the other
  results' "Pin" is disabled, and each says why.
- Pins sit between the best bet, which ignores them, and the results. With none, nothing is drawn. Each
  is drawn over its own paddock's gap, and opening it tries it there, which becomes "Sown in".
- A pin stays whichever weeks, filters or paddock she picks, and follows her weeks, farm and plan.
- It goes when its paddock does, even in another tab, and Undo doesn't bring it back. "Back to the
  example" keeps the pins in the example's own paddocks, even ones that she had changed.
- Each tab has its own pins, and a reload clears them.

### Charts

- The small charts' scale follows the chosen paddock, ignores the filters, and grows only if a pin needs
  more. A trial's two charts show the whole farm, and begin on the day of sowing.
- In a trial, the plan and the small charts, a shaded area's name is on that area, or on blank paper
  right beside it or with a pointer to it. It's never on another color, and is left out if it has no
  such place or the area is under a hundredth of the chart high. No two labels touch, and "Establishing"
  is below the months.
- The year chart names its upper line above both lines, and its lower one below both. If there's no room
  below, that name goes between them, where a line may cross it. On a narrow chart, they wrap. "Grass to
  spare" is written between the lines, and is left out where it wouldn't fit.
- In a high-contrast theme, labels take the theme's own colors, and the charts' lines and shading keep
  theirs. The chosen paddock's name in a trial's table has the theme's highlight.

### Her figures

- Hectares go from 0.1 to 10,000, with up to two decimals. No two paddocks share a name. If Undo brings
  back one whose name she has reused, it gets a number, as in "Top Bank 2".
- "Clear the example" is offered while any of the example's paddocks is just as it came.
- A form saves only the figures that she changed in it, so two tabs keep each other's figures and
  sowings. If both change the same one, the later save stands.
- A farm that an earlier version saved still opens. The plan is saved apart from it, so if the plan
  can't be read, her farm opens without it.
- Escape, a reload and closing the tab ask before unsaved figures are lost, though a phone's browser
  may not.
- On any device, a finger's or a pen's tap sets a month's bar, and its swipe scrolls the form. A mouse
  can drag a bar too.
- The second click of a double click does nothing to whatever the first one opened, uncovered or
  renamed, as "Pin" is to "Unpin". Two clicks on one thing both count. A mouse's double click is as slow
  as her device allows, and a double tap is within half a second and 24 pixels.
- A notice and its buttons stay in the window, from 360 pixels wide. A long name is broken over lines,
  and is cut short only if the notices would be too tall. If even their buttons don't fit, they scroll.

## Limits

- "Clear the example" takes its paddocks' sowings out of the plan without asking, and has no Undo.
- A sowing on the wrong ground counts at full yield in the plan, the results and the next best bet. The
  list of sowings flags it, but the figures that rest on it don't say so.
- A button that fills in the months saves only those that differ from what the form opened with. If
  another tab has saved other months meanwhile, she can end up with a mixture of the two.
- She can't get back a saved farm or plan that can't be read. She's told, and her next change to it
  replaces it.
- Cancel, and the buttons that fill in the months, don't ask before losing what she has typed.
- On a phone, a notice can cover a form's Remove, Cancel and Save until it goes or she dismisses it.
- Undoing two removals in the order that she made them can change her paddocks' order, and so which is
  "Sown in". Nothing is lost, but no control reorders them.
- In a crowded trial, plan or small chart, a line's name may lie across lines or shading. If the grass
  peaks within about a tenth of the top of the year chart, "Grass grown" can touch her weeks' dates.

## The tests and the code

These two commands prove the claims and run the tests, in about ten minutes:

    stet prove --thorough
    stet test --thorough --scripts

The tests need `node` and `chromium` on the PATH. Those that measure the page run in Chromium. The
scripts in test/ drive it themselves, for forced colors, a slow double click and a double tap.

In site/src, rules/ has the sums and the catalog, charts/ has scales, shapes and the placing of labels,
state/ has the saved farm, the saved plan, her pins and what she's browsing, and views/ has the page.

The page uses Stet's look, dialogs, toasts, icons and data table, and leaves these parts:

- A range in widgets/range_slider can't run over New Year, as a winter does.
- With widgets/tabs, she couldn't see a trial's two years together, or the plan's six, or the pins.
- Nothing needs widgets/tooltips, since the charts are labeled directly, and the reason for a disabled
  "Pin" is written beside it, where a phone shows it too.
- The facets' counts would be hidden behind a button by widgets/menus, widgets/combobox or the data
  table's filters.
