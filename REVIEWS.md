# Reviews

## 2027-01-08, at 07de3e0

Two small bugs, and no wrong figure.

### What was tried

All of it was in Chromium, on the page as `stet run` serves it.

- **The sums.** 150 random farms with plans, against a separate model in exact fractions. They had
  months of no growth or no demand, paddocks of 0.1 and 10,000 hectares, odd names, and weeks across
  New Year. The headline, the results and their order, pins, the best bet's choice, trials, the
  paddock table and the plan's six years all matched. Facets' counts matched their results, the small
  charts shared a scale, no line ran off its chart, and browsing saved nothing.
- **Doing it twice.** Double clicks on Pin, Unpin, Add to plan, Save, both Removes and Clear the
  example each acted once.
- **Entries.** Decimal commas, thousands marks, extra decimals and the limits, in English and German.
  None was saved as the wrong number.
- **Saved work.** A farm and a plan cut short, full storage, and Undo after other changes. A paddock
  removed in another tab while it was pinned, on trial or being edited, or while this tab was frozen.
- **Labels.** The year chart for 17 flocks at 7 widths, and the example's trials in three paddocks at
  360 and 1,280 pixels.
- **Size.** With 500 paddocks and 166 sowings, new weeks or a moved sowing took under a second.
- **Planted mistakes.** The compiler refused a pin that clears the plan, and a trial that saves the farm.

### Bugs

**1. A long name with no spaces puts Undo off the screen, so a removed paddock is lost.**

- Input: on the example, add Lucerne in Top Bank to the plan. Rename Top Bank to
  `NORTH_MEADOW_BEHIND_THE_OLD_BARN_2026`, which is 37 of the 40 characters allowed. Open it, and
  press Remove.
- Right: Undo can be seen and pressed, as it can for a 40-character name with spaces. Remove doesn't
  ask first, so Undo is her only way back, and README.md says that it restores the sowing too.
- Seen: the notice shows "Removed" and part of the name, and no button. Undo starts at pixel 367 of a
  360-pixel window, and at 1,279 of 1,280. After ten seconds the paddock's figures and its sowing are
  gone. F8 and Enter still reach it, but that hint is off the screen too, and a phone has no F8.

**2. On a phone, two labels are printed over each other in the trial of forage oats.** The last
change's closing note mentions this.

- Input: on the example, 360 pixels wide, choose "All year" and open Forage oats in Top Bank, Long Acre
  or Water Meadow.
- Right: each label can be read. The brief asks for charts that are labeled directly, and the last
  ticket counted labels that touch as a fault.
- Seen: in both charts, "Gained" covers the end of "Establishing".

### For the owner to decide

Each of these looks deliberate, and could still hurt her.

1. **Should "Clear the example" ask, or offer Undo, when it takes sowings with it?** With her own 300
   ewes, and sowings in Top Bank and Long Acre, one click emptied the plan. Nothing asked, said so or
   offered Undo. README.md read as if Undo covered this.
2. **Should figures that rest on a sowing in the wrong ground say so?** Plan lucerne in Water Meadow.
   The page says "Your settled plan leaves 6.3 days" of 20.1, and picks the next best bet on that
   footing. It counts the lucerne at full yield, and the only warning is in the list of sowings, far below.
3. **Should a button that fills in the months save all twelve?** Open the flock in two tabs. Save
   lambing in January in one, and then lambing in May in the other. That form shows 3.7 kg for July,
   but January's 2.0 is kept, since 3.7 is what the form opened with. The flock is then neither choice.
4. **Should she be able to get back a farm or a plan that can't be read?** She's told that it can't
   be. Her next change then replaces it, and the warning goes. The old text stays in the browser, but
   the page has no way to reach it.
5. **Should those same buttons, and Cancel, ask before losing typed months?** One press of "Old
   pasture" replaced a typed August with no question.
