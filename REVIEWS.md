# Reviews

## 2027-01-08, at 07de3e0

Two small bugs, and no wrong figure.

### What was tried

All of it was in Chromium, on the page as `stet run` serves it.

- **The sums.** 150 random farms with plans, against a separate model in exact fractions. They had
  months of no growth or no demand, paddocks of 0.1 and 10,000 hectares, odd names, and weeks across
  New Year. The headline, the results and their order, pins, the best bet's choice, trials, the
  paddock table and the plan's six years all matched. Facets' counts matched their results, the small
  charts shared a scale, no line ran off its chart, and browsing saved nothing.
- **Doing it twice.** Double clicks on Pin, Unpin, Add to plan, Save, both Removes and Clear the
  example each acted once.
- **Entries.** Decimal commas, thousands marks, extra decimals and the limits, in English and German.
  None was saved as the wrong number.
- **Saved work.** A farm and a plan cut short, full storage, and Undo after other changes. A paddock
  removed in another tab while it was pinned, on trial or being edited, or while this tab was frozen.
- **Labels.** The year chart for 17 flocks at 7 widths, and the example's trials in three paddocks at
  360 and 1,280 pixels.
- **Size.** With 500 paddocks and 166 sowings, new weeks or a moved sowing took under a second.
- **Planted mistakes.** The compiler refused a pin that clears the plan, and a trial that saves the farm.

### Bugs

**1. A long name with no spaces puts Undo off the screen, so a removed paddock is lost.**

- Input: on the example, add Lucerne in Top Bank to the plan. Rename Top Bank to
  `NORTH_MEADOW_BEHIND_THE_OLD_BARN_2026`, which is 37 of the 40 characters allowed. Open it, and
  press Remove.
- Right: Undo can be seen and pressed, as it can for a 40-character name with spaces. Remove doesn't
  ask first, so Undo is her only way back, and README.md says that it restores the sowing too.
- Seen: the notice shows "Removed" and part of the name, and no button. Undo starts at pixel 367 of a
  360-pixel window, and at 1,279 of 1,280. After ten seconds the paddock's figures and its sowing are
  gone. F8 and Enter still reach it, but that hint is off the screen too, and a phone has no F8.

**2. On a phone, two labels are printed over each other in the trial of forage oats.** The last
change's closing note mentions this.

- Input: on the example, 360 pixels wide, choose "All year" and open Forage oats in Top Bank, Long Acre
  or Water Meadow.
- Right: each label can be read. The brief asks for charts that are labeled directly, and the last
  ticket counted labels that touch as a fault.
- Seen: in both charts, "Gained" covers the end of "Establishing".

### For the owner to decide

Each of these looks deliberate, and could still hurt her.

1. **Should "Clear the example" ask, or offer Undo, when it takes sowings with it?** With her own 300
   ewes, and sowings in Top Bank and Long Acre, one click emptied the plan. Nothing asked, said so or
   offered Undo. README.md read as if Undo covered this.
2. **Should figures that rest on a sowing in the wrong ground say so?** Plan lucerne in Water Meadow.
   The page says "Your settled plan leaves 6.3 days" of 20.1, and picks the next best bet on that
   footing. It counts the lucerne at full yield, and the only warning is in the list of sowings, far below.
3. **Should a button that fills in the months save all twelve?** Open the flock in two tabs. Save
   lambing in January in one, and then lambing in May in the other. That form shows 3.7 kg for July,
   but January's 2.0 is kept, since 3.7 is what the form opened with. The flock is then neither choice.
4. **Should she be able to get back a farm or a plan that can't be read?** She's told that it can't
   be. Her next change then replaces it, and the warning goes. The old text stays in the browser, but
   the page has no way to reach it.
5. **Should those same buttons, and Cancel, ask before losing typed months?** One press of "Old
   pasture" replaced a typed August with no question.

## 2027-01-08, a second review, at 8b365f6

Four new bugs. The first can put a figure that she never entered into her saved farm. The code hasn't
changed since the review above, so its bugs and questions stand.

### What was tried

All of it was in Chromium, on the site that `stet build` makes. Touch and display modes were emulated.
The sums were read, and not modeled again.

- **A second click on whatever the first uncovers.** Double clicks on the farm's entries, "Keep
  editing" and "Erase my figures", in windows from 800 to 1,920 pixels wide. See bug 1. Double taps on
  an entry, a result and a sowing's Remove each acted once.
- **Touch.** Drags, taps, a long press and a scroll on the year chart all chose the right weeks, or
  left them alone. All of 40 paddocks could be reached in a trial's table on a phone.
- **The browser.** Back, with and without its page cache, showed what another tab had planned since.
  With storage blocked, the page worked, said that it couldn't save, and asked before a reload.
  Repeated Escapes, a click outside a form and the mouse wheel lost nothing. It runs from a subfolder.
- **Earlier entries.** Five removals in a row each kept their Undo. The paddock table sorted properly.
- **Labels.** Every trial in two paddocks, for four flocks, and 24 plans, at 360 and 1,280 pixels. The
  only overlap found was that of forage oats, above, but see bug 2. Dark mode was fine.
- **The catalog.** Each forage's first grazing against its own curve. Only fodder beet disagrees.

### Bugs

**1. A double click can change a month that she never touched, and Save keeps it.**

- Input: on the example, with a mouse, open Top Bank and make it 5 hectares. Press Escape, double-click
  the middle of "Keep editing", and press Save. It's the same at 1,280, 1,366 and 1,920 pixels wide.
- Right: only the area changes, and the farm needs 76.4 days of hay. She asked to keep what she had
  typed, and every answer on the page rests on those figures.
- Seen: August's growth goes from 5 to 53 kg, and is saved. The headline says 67 days. The form shows
  the new figure, but nothing points it out, and there's no Undo. In the flock's form, the same steps
  take August from 3.6 to 3.0 kg, which is easy to miss.
- Opening a form can do it too. In a window of 1,024 by 768, double-click the name "Home Close", rename
  it, and save. November goes from 12 to about 74 kg, and 77.7 days become 71.9. This also happened to
  some entries at 960 and 1,152 pixels wide, and to all seven at 800, but not at 1,280.
- Less harmfully, at 1,280 by 720, a double click on "Erase my figures" also chooses Oct 15 to Oct 21.

**2. A shaded area's name can be printed on an area that means the opposite.**

- Input: on the example with 300 ewes, 1,280 pixels wide, choose "All year" and open Forage oats in
  Top Bank.
- Right: "Gained" is on or clearly beside the blue strip of days gained. The brief asks for direct
  labels, and there's no legend to fall back on.
- Seen: in both charts, "Gained" is in the middle of the large yellow area, which is the winter's hay
  that she'd still feed. Only the color of its letters says otherwise. Forage rye and triticale do the
  same, and "Lost" is often on the hay too, as in lucerne's settled year in Long Acre with 220 ewes.
- The reverse happens in the plan. With 220 ewes, plan lucerne in Top Bank, chicory in Church Field and
  kale in Long Acre. In the settled year, "Still hay" is against the winter's blue gain, and no yellow
  can be seen.

**3. In a high-contrast theme, the charts' labels are blots.**

- Input: open the example with forced colors on, as Windows' contrast themes set them. Chromium's
  developer tools can emulate `forced-colors: active`. Then open Lucerne.
- Right: the labels can be read, as the text around them can. They're the only key to the lines, and
  whoever uses that theme has poor sight already.
- Seen: the letters run together into solid shapes, white on a dark theme and black on a light one.
  That goes for both gaps' days of hay, "Grass grown" and "Flock’s needs", and a trial's six names. In
  the light theme, the chosen paddock's name in the trial's table is also nearly black on dark blue.

**4. Fodder beet is "first grazed" in a week when it gives nothing.**

- Input: on the example, choose "All year", and open Fodder beet in Long Acre. Then choose Oct 22 to
  Oct 28.
- Right: it feeds something from its first grazing, as the other 35 forages do. README.md says that a
  standing crop counts when it's grazed, and that the extra hay until then is lost establishing.
- Seen: the trial says "first grazed Oct 22", but its curve is at zero that week, and it isn't listed
  for that week. The week's 0.7 days are captioned as lost "in other weeks", apart from the 21.7 lost
  establishing. The year's total isn't affected.

### For the owner to decide

1. **Should a notice cover a form's buttons on a phone?** At 360 by 700, remove a paddock and open
   another. While the notice lasts, it lies over half of Remove, Cancel and Save, with Undo just where
   Save's lower edge is. A tap in the middle of Save did nothing.
2. **Should two Undos restore her paddocks' order?** Remove Top Bank and then Church Field, and undo
   them in that order. Nothing is lost, but Church Field is now first, and so becomes "Sown in". No
   control reorders paddocks.
