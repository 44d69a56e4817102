# Forage for the Hungry Weeks

Which field should a sheep farmer reseed, and with what, to stop feeding hay in August? This page
charts her grass against her flock's needs, and lays 36 grasses, legumes and grazing crops over the
weeks when she runs short. **Every forage number is illustrative.** None was measured.

1. Under **Your farm**, replace the example's flock and paddocks. They're saved in your browser.
2. Drag across the chart, click a shaded gap, or pick dates. A click or the dates can cross New Year.
3. Narrow the results by drainage, lifespan and rest, or take the page's best bet.
4. Open a result to see its sowing year beside a settled year, and to compare your paddocks.

It's written in Stet, and has no server. Stet's pages are experimental, and this one has only been
tried in Chromium.

    stet run --watch                  # serves the page
    stet prove --thorough             # proves its claims
    stet test --thorough --scripts    # runs its tests

## The rules that it keeps

The proofs are about the sums, for calls that return. That the page passes them the right values,
and draws what they give, is only tested.

| Rule | Proved | Only tested |
|-|-|-|
| The old sward is always subtracted. | In each week of both years, the farm grows its paddocks' total, less the old sward, plus the new sowing. | Turning her monthly figures into weekly growth and demand. |
| The sowing year is shown apart from a settled year. | While it establishes, the paddock grows nothing and saves no hay. | The thinner first yield, an annual's yearly wait, and showing both years. |
| The days add up. | Days gained less days lost is the fall in hay, and no more is gained than was fed as hay. A week with enough grass needs no hay, and a hungry one with none needs seven days. | The hay for a week in between, and which losses count as establishing. |
| All the small charts share one scale. | The scale holds the old sward, the gap and every forage that it's made for. | That every chart uses it, and that narrowing doesn't change it. |
| A facet's count matches what choosing it returns. | The count is the number of results, for any weeks and any other choices. Every result suits the chosen drainage. | Matching by weeks, lifespan and rest, and the order of the results. |
| Trying a forage leaves her figures alone. | No claim covers this. | What's saved, the headline and the growth line are the same after several trials. |
| The best bet is worth sowing. | It suits its paddock's ground, its days over its life add up to a gain, and no such pairing that it's compared with gains more in her weeks. | Listing the pairings, and their figures. |

The brush, the forms, saving and the placing of labels are only tested.

## Where the brief was silent

- A day of grazing or hay is a day's feed for the whole flock, rounded to a tenth in each of 52 weeks.
- Spare grass isn't carried into later weeks, so a farm that saves standing grass will have smaller
  gaps than these. It also means that a sowing in the spring flush may lose no days, so each trial
  says what happens to the spare grass too.
- The sowing year is the 52 weeks from the day of sowing, and a trial's charts begin there.
- An annual is sown again each year, so its two years are alike. Its paddock is bare between crops.
- A forage grows in a stretch if it averages 10 kg of dry matter a hectare a day. A standing crop,
  such as kale, counts when it's grazed.
- The small charts are the results, and their scale follows the chosen paddock. A trial's two charts
  show the whole farm, and share a scale of their own.
- A forage on the wrong ground is flagged, and is never the best bet, but its figures aren't reduced.
- Units are metric, and the catalog's seasons are northern.

## The code

In site/src, rules/ has the sums and the catalog, charts/ has scales, shapes and labels, state/ has
the saved farm and what she's browsing, and views/ has the page.

It uses Stet's look, dialogs, toasts, icons and data table. It leaves these parts:

- widgets/range_slider, whose range can't run over New Year as a winter does.
- widgets/tabs, since the two years are meant to be seen together.
- widgets/tooltips, since the charts are labeled directly.
- widgets/menus, widgets/combobox and the data table's filters, which would hide the facets' counts
  behind a button.
