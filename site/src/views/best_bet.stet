// The page's answer to "which field, and with what?", out of every unplanned paddock and every
// result.
import ../rules/advice { best_bet, best_in_stretch, unplanned_pairings }
import ../rules/budget { DayTenths }
import ../state/browsing
import ../state/planning
import ../words

// `hay_left` is what her weeks need once the plan has settled. With no plan, that's all their hay.
pub view Advice(hay_left: DayTenths) {
  if hay_left == 0 {
    if planning.has_plan {
      <NoBet>"Your settled plan leaves no hay in these weeks, so there’s no best bet."</NoBet>
    }
  } else if browsing.sites.all(it => it.planned is not none) {
    <NoBet>"Every paddock is planned, so there’s no best bet."</NoBet>
  } else if not browsing.results.is_empty() {
    <BestBet/>
  }
}

view NoBet(children: view()) { <div class="best-bet"><p>children()</p></div> }

view BestBet() {
  live pairings =
    unplanned_pairings(browsing.sites, browsing.results.map(it => it.forage), browsing.stretch)
  live best = best_bet(@pairings)
  live rival = best_in_stretch(@pairings)

  <div class="best-bet">
    if @best is some(best) {
      <p>
        <strong>"Best bet: {best.forage.name} in {best.paddock.name}."</strong>
        " It would save {words.days(best.in_stretch)} of "
        if planning.has_plan { "the hay that your plan leaves," } else { "that hay" }
        " in a settled year."
        <small>
          "Counting every week, it’s {words.change(best.sowing_year)} of grazing in the sowing year, "
          "and {words.change(best.settled_year)} in a settled one. "
          "Over its whole life, it saves {words.days(best.days_a_year())} a year."
        </small>
        if @rival is some(rival) and rival.in_stretch > best.in_stretch {
          <small class="rival">
            "{rival.forage.name} in {rival.paddock.name} would save more in these weeks, "
            "{words.days(rival.in_stretch)}, but {words.days(rival.days_a_year())} a year over its life."
          </small>
        }
      </p>
      <button class="primary" on.click={browsing.open_in_its_paddock(best)}>"Try it"</button>
    } else {
      <p>
        if planning.has_plan {
          "With your plan, none of these would help in an unplanned paddock"
        } else {
          "None of these would help in a paddock"
        }
        " that suits it, without costing more days than it saves."
      </p>
    }
  </div>
}
