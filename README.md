# Forage for the Hungry Weeks

Which field should a sheep farmer reseed, and with what, to stop feeding hay in August? This page
charts her grass against her flock's needs, and lays 36 grasses, legumes and grazing crops over the
weeks when she runs short. **Every forage number is illustrative.** None was measured.

1. Under **Your farm**, replace the example's flock and paddocks. They're saved in your browser.
2. Drag across the chart, click a shaded gap, or pick dates. A click or the dates can cross New Year.
3. Narrow the results by drainage, lifespan and rest, or take the page's best bet.
4. **Pin** up to three results, from any paddocks, to see them side by side.
5. Open a result to see its sowing year beside a settled year, and to compare your paddocks.
6. Press **Add to plan**. **Your plan**, below the results, charts five years of all your sowings, and
   the results then help you choose the next.

It's written in Stet, and has no server. Stet's pages are experimental, and this one has only been
tried in Chromium.

    stet run --watch                  # serves the page
    stet prove --thorough             # proves its claims
    stet test --thorough --scripts    # runs its tests

## The rules that it keeps

The proofs cover the sums. Three things that they rest on are only tested:

- That her monthly figures, her flock's size and her paddocks' areas become the right weekly growth
  and needs. Those are compared with a second, simpler calculation.
- That the page gives the sums the right farm, plan, weeks and forages, and shows what they come to.
- That the page doesn't crash or hang.

A *sowing year* is the 52 weeks from sowing, and a *settled year* is any after it. The *wait* runs from
sowing to the first grazing. *Her weeks* are the ones that she has chosen, and a gain in them is always
for a settled year.

| Rule | Proved | Only tested |
|-|-|-|
| A month comes to what she entered. | A month's days average its figure exactly. No day is above the highest, or below the lowest, of that figure and the two beside it. | How growth rises or falls within a month. |
| The old sward is always subtracted. | In every week of a trial, the farm loses the paddock's old sward and gains the new sowing. A trial starts from her farm as entered, with any sowings that are planned for other paddocks settled. | |
| The sowing year is shown apart from a settled year. | During the wait, the paddock grows nothing and saves no hay. For the rest of the sowing year it grows its first year's share, and never more than in a settled year. A settled perennial is at full yield, and an annual waits every year. | That both years are shown. |
| Every forage feeds something in the week that it's first grazed. | A hectare of each forage in the catalog gives more than nothing in that week of its sowing year. | That a trial prints that week's date. |
| In the plan, each paddock counts exactly once. | In every week, the farm grows the sum of its paddocks. Each grows its old sward until it's sown, and only its forage from then on. It has a sowing year each time that it's sown, and settled years between. | |
| A trial's settled gain is what adding it saves. | If the paddock has no sowing yet, adding the trial cuts the settled plan's hay by exactly the trial's settled gain, in any weeks. | That the button adds the forage and the paddock that are on trial. The proof also assumes that no two paddocks are saved under one id. |
| Changing one sowing leaves the others alone. | A paddock has one sowing at most. Adding, moving, removing or restoring one changes no other. A new one is for year 1, and a replacement keeps its year. The list has all her paddocks' sowings and no others, earliest first. | That none is listed twice, the order within a day, and the flag for wrong ground. That a sowing goes and comes back with its paddock, that two tabs keep each other's sowings, and what happens if the plan can't be read. |
| The days add up. | A week's hay is the share of its seven days that the grass doesn't feed, to the nearest tenth. Days gained are the hay saved in the weeks that improve. Days lost establishing are the extra hay during the wait, which in the plan is any sowing's wait. Days gained, less all days lost, equal the fall in hay. The plan's days are against her farm as entered. | The captions' words, the shading, the tonnes, and the five years' total. |
| All the small charts share one scale. | The scale is tall enough for the old sward, her gap on top of it, and each forage's settled year. That goes for each pin too, in its own paddock. | That every result and pin uses that scale, that filters don't change it, and that it isn't needlessly tall. |
| No line runs off a chart of the whole farm. | The scales of the year chart, a trial and the plan are tall enough for the flock's needs and the farm's growth, before and after reseeding. | That the charts use those scales, and that the plan's six share one. |
| A facet's count matches what choosing it returns. | The count is the number of results, for any weeks and any other choices. The results are exactly the forages that grow in her weeks and fit the chosen drainage, lifespan and rest. Those that gain most in her weeks come first. A tie goes to the better settled year, and then to the better sowing year. | That a choice has the right label and changes only its own facet. That a forage's growth is compared with all her paddocks'. |
| A pin has the figures that its result would. | A pin's sowing year and settled year are worked out just as a result's are, for its own forage in its own paddock. | The three figures that are shown for those years. That "Pin" takes the forage and the paddock on its card, and that opening a pin tries it there. |
| She has three pins at most, oldest first. | There are never more than three, or two alike. A new one goes last, and a fourth is refused. Unpinning one, or dropping those whose paddocks have gone, keeps the rest in order. | That they're dropped whenever a paddock goes, that Undo doesn't bring them back, that a reload clears them, and the buttons. |
| Trying a forage, pinning it or planning it leaves her figures alone. | Only the **Your farm** panel and its forms can use the code that saves her farm. Elsewhere, only **Add to plan** and the list of sowings can save anything, and only by adding, moving or removing a sowing. The compiler checks this, by site/src/app.stet and package.stet. | That saving the plan doesn't overwrite her farm. That those controls save only when she asks, and only what she asks. That opening a trial or a pin saves nothing, and that a trial leaves the headline and the growth line alone. |
| Changing a paddock leaves the rest of the farm alone. | Saving or removing a paddock keeps the flock, and the other paddocks in order. Saving one again doesn't make a second copy. Undo loses nothing that's in the farm. Clearing the example keeps the flock, and removes exactly the example's unchanged paddocks. | The forms, and that the right paddock goes and comes back. That two tabs keep each other's figures, that no two paddocks share a name, and that a farm saved by an earlier version opens. |
| The best bet is worth sowing. | It's chosen from every pairing of a result with an unplanned paddock, and no others. A pairing is worth sowing if it suits the ground, saves hay in her weeks, and saves hay over its whole life. If any is, one is chosen. Of those that gain at least three quarters of the most in her weeks, it saves the most days a year, with ties settled as below. If another is named beside it, none that's worth sowing gains more in her weeks. | That the results' order doesn't change it, when the other is named, and what's said when there's no best bet. |

Finding the gaps, the brush, the catalog's other numbers, the placing of labels, high-contrast themes
and asking about unsaved figures are only tested. The limits on her figures are checked at run time, as
she enters them and as a saved farm is read.

These must always hold too, and are only tested:

- A figure in her farm changes only when she means to change it, and never by a swipe or by the second
  half of a double click.
- Whenever Undo is offered, she can see it and press it.

## The plan

- A paddock has one sowing at most, in any of years 1 to 5. A new one starts in year 1, and one that
  replaces another keeps its year. They're listed by year and date, and then in her paddocks' order.
- Each year is 52 weeks from January. A paddock grows its old sward until the week of sowing, then
  the forage's sowing year, across New Year, and then its settled years. When those are up it's sown
  again, with the same wait. The old sward never returns.
- Each year, and a settled year, is set against her farm as entered. A loss is put down to
  establishing in any week when any sowing is waiting, which an annual does in a settled year too.
- A forage is tried against the farm with every other paddock's sowing settled, and this paddock's
  old sward, whatever is planned for it. A trial's days lost establishing are its own wait's.
- The best bet, and the pairing named beside it, come from unplanned paddocks. They go by the hay that
  the settled plan leaves, so there can be one for weeks that only the plan makes hungry.
- If the settled plan leaves no hay in her weeks and every paddock is planned too, she's told the first.
- Adding a trial closes it. A trial of the forage that's already planned there has nothing to add.
- The headline, the year chart, the gaps, what's listed and the facets' counts ignore the plan.
- The plan is saved apart from her farm. If it can't be read, she's told, and her farm opens without
  it. If two tabs change the same sowing, the later save stands. A sowing whose paddock isn't in her
  farm is ignored.
- A sowing goes when its paddock is removed. Undo brings it back, unless that paddock has been given
  another since. "Clear the example" removes its paddocks' sowings too. "Back to the example" empties
  the plan.

It must always hold that:

- In every week of the plan, each paddock counts exactly once: its old sward before it's sown, and
  only the new forage from then on.
- A trial's settled gain in an unplanned paddock is exactly what adding it takes off the plan's
  settled hay.
- Planning never changes her farm's figures, and merely trying a forage saves nothing.

## Pins

- A pin is one forage in one paddock. There are three at most, oldest first, and one forage may be
  pinned in several paddocks. With three, the other results' "Pin" is disabled, and each says why.
- Pins sit between the best bet and the results. With none, nothing is drawn for them.
- A pin is drawn like a result, over its own paddock's gap, and on the results' scale. Opening it tries
  it in its paddock, which becomes "Sown in".
- It stays whichever weeks, filters or paddock she picks, and follows her weeks, farm and plan.
- It goes when its paddock does, even if another tab removed that, and Undo doesn't bring it back.
  "Back to the example" keeps the pins in the example's own paddocks, even ones that she had changed.
- Each tab has its own pins, and a reload clears them. The best bet ignores them.

It must always hold that:

- A pin's three figures are the ones that its forage would have as a result in its paddock.
- Pinning saves nothing, and leaves her farm and plan as they are.

## Where the brief was silent

- A day of grazing or hay is a day's feed for the whole flock, rounded to a tenth in each of 52 weeks.
- A month's figure is its average, for the flock, the paddocks and the catalog. If it's strictly
  between its neighbors', the month slopes evenly through it, by half the difference between them,
  but by no more than twice its smaller step to them. Any other month is level. A day is read at
  noon, and a week is the average of its seven days, to the nearest gram. December 31 is in no week.
- Spare grass isn't carried into later weeks, so a farm that saves standing grass will have smaller
  gaps than these. It also means that a sowing in the spring flush may lose no days, so each trial
  says what happens to the spare grass too.
- The sowing year is the 52 weeks from the day of sowing, and a trial's charts begin there.
- An annual is sown again each year, so its two years are alike. Its paddock is bare between crops.
- A forage grows in a stretch if, in a settled year, it averages 10 kg of dry matter a hectare a day,
  or a hectare of it grows strictly more then than a hectare of at least one of her paddocks. "Sown
  in" doesn't affect that. A standing crop, such as kale, counts when it's grazed.
- The small charts are the results and the pins. Their scale follows the chosen paddock, and grows if
  a pin needs more. A trial's two charts show the whole farm, and share a scale of their own.
- In a trial, the plan and the small charts, a shaded area's name is on that area, or on blank paper
  right beside it, or on blank paper with a pointer to it. It's never on another color, and is left out
  if it has no such place or the area is under a hundredth of the chart high. No two labels touch, and
  "Establishing" is below the months. In a crowded chart, a line's name may lie across lines or shading.
- The year chart names its upper line above both lines, and its lower one below both. If there's no
  room below, that name goes between them, where a line may cross it. On a narrow chart, they wrap.
- "Grass to spare" is written between the year chart's two lines, and is left out where it wouldn't
  fit, as on a phone with 300 ewes on the example.
- In a high-contrast theme, labels take the theme's own colors, and the charts' lines and shading keep
  theirs. The chosen paddock's name in a trial's table has the theme's highlight.
- A forage on the wrong ground is flagged, and is never the best bet, but its figures aren't reduced.
- The best bet saves the most days a year, of the pairings that are worth sowing and gain at least
  three quarters of the most that any of those does in her weeks. Days a year are its whole life's,
  divided by its years, and are rounded only to be shown. A tie goes to more in her weeks, then the
  better settled year, the better sowing year, and the longer life.
- If a pairing that's worth sowing gains more in her weeks than the best bet, the one that gains most
  is named too, with ties settled in the same way.
- "Clear the example" removes the example's paddocks that are just as they came, and is offered while
  there are any.
- Hectares go from 0.1 to 10,000, with up to two decimals.
- If Undo brings back a paddock whose name she has reused, it gets a number, as in "Top Bank 2".
- A notice and its buttons stay in the window, from 360 pixels wide. A long name is broken over lines,
  and is cut short only if the notices would be too tall. If even their buttons don't fit, they scroll.
- A form saves only the figures that she changed in it. If two tabs change the same one, the later
  save stands.
- Escape, a reload and closing the tab ask before unsaved figures are lost, though a phone's browser
  may not.
- On any device, a finger's tap sets a month's bar, and its swipe scrolls the form. A pen counts as a
  finger. A mouse can drag a bar too.
- The second click of a double click does nothing to whatever the first one opened, uncovered or
  renamed, as "Pin" is to "Unpin". Two clicks on one thing both count. A mouse's double click is as
  slow as her device allows, and a double tap is within half a second and 24 pixels.
- Units are metric, and the catalog's seasons are northern.

## Limits

The reviews asked about these seven, and the owner has left them as they are.

- "Clear the example" takes its paddocks' sowings out of the plan without asking, and has no Undo.
- A sowing on the wrong ground counts at full yield in the plan, the results and the next best bet.
  The list of sowings flags it, but the figures that rest on it don't say so.
- A button that fills in the months saves only those that differ from what the form opened with. If
  another tab has saved other months meanwhile, she can end up with a mixture of the two.
- She can't get back a saved farm or plan that can't be read. She's told, and her next change to it
  replaces it.
- Cancel, and the buttons that fill in the months, don't ask before losing what she has typed.
- On a phone, a notice can cover a form's Remove, Cancel and Save until it goes or she dismisses it.
- Undoing two removals in the order that she made them can change her paddocks' order, and so which is
  "Sown in". Nothing is lost, but no control reorders them.

Also, if the grass peaks within about a tenth of the top of the year chart, "Grass grown" can touch her
weeks' dates above it.

## The code

In site/src, rules/ has the sums and the catalog, charts/ has scales, shapes and labels, state/ has
the saved farm, the saved plan, her pins and what she's browsing, and views/ has the page. The scripts in
test/ drive Chromium themselves, for what a page test can't do: forced colors, a slow double click and
a double tap.

It uses Stet's look, dialogs, toasts, icons and data table. It leaves these parts:

- widgets/range_slider, whose range can't run over New Year as a winter does.
- widgets/tabs, since a trial's two years are meant to be seen together, and so are the plan's six
  and the pins.
- widgets/tooltips, since the charts are labeled directly, and the reason for a disabled "Pin" is
  written beside it, where a phone shows it too.
- widgets/menus, widgets/combobox and the data table's filters, which would hide the facets' counts
  behind a button.
