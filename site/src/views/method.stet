// The small print, which says what the figures mean and what they leave out.
import ../rules/search { useful_growth }

pub view Method() {
  <footer>
    <h2>"How this is worked out"</h2>
    <p>
      <strong>"The forage numbers are illustrative. "</strong>
      "They’re plausible shapes for a mild northern farm with dry summers, and none was measured. "
      "Seed, fertilizer and feed quality are left out. Check local trials before you sow."
    </p>
    <p>
      <strong>"A month’s figure is its average. "</strong>
      "If the figure is between its two neighbors’, the month slopes evenly through it. "
      "Any other month is level. A week is the average of its seven days."
    </p>
    <p>
      <strong>"A day is a day’s feed for the whole flock. "</strong>
      "A week that grows half of what they eat needs 3.5 days of hay. "
      "Spare grass isn’t carried into later weeks, and all weights are dry matter."
    </p>
    <p>
      <strong>"The sowing year starts on the day of sowing. "</strong>
      "The old sward is gone from then on, and the paddock feeds nothing until its first grazing. "
      "That costs days only in weeks when the other paddocks can’t cover for it."
    </p>
    <p>
      <strong>"A forage is listed if it grows in your weeks. "</strong>
      "That means an average of at least {useful_growth} kg a hectare a day in a settled year, "
      "or more than a hectare of at least one of your paddocks grows then. "
      "A crop that stands until it’s eaten, such as kale, counts in the months when it’s grazed."
    </p>
    <p>
      <strong>"The best bet weighs the whole life. "</strong>
      "It has to suit its paddock, repay its sowing, and gain at least three quarters as much in your "
      "weeks as any other that does. Of those, it saves the most days a year, sowing year included."
    </p>
    <p>
      <strong>"A plan’s years run from January. "</strong>
      "A paddock grows its old sward until it’s sown, and then only the new forage, which is sown again "
      "when its years are up. The headline and the year chart stay as you entered your farm."
    </p>
  </footer>
}
