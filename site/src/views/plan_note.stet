// Says how the figures for one paddock count her plan, if she has one.
import ../rules/trial { Site }
import ../state/planning

pub view PlanNote(site: Site) {
  if planning.has_plan {
    <p class="plan-note">
      <strong>"These charts and figures count your plan"</strong>
      ", with every other paddock’s sowing settled."
      if site.planned is some(sowing) {
        " They’re against {site.paddock.name}’s old sward, and not the {sowing.entry.forage().name} that’s planned for it."
      }
    </p>
  }
}
