// The small charts, which each lay one forage over a paddock's gap.
import ../rules/pins { Pinned }
import ../rules/search { Candidate }
import ../rules/trial { Site }
import ./scale { Scale }

// It's given the whole catalog, so that nothing changes size as she narrows it.
pub fn shared_scale(site: Site, all: [Candidate], pins: [Pinned]) -> Scale {
  claim result.fits(site.old_sward) and result.fits(site.needed())
  claim every candidate in all { result.fits(candidate.settled.new_growth) }
  claim every pinned in pins {
    result.fits(pinned.site.old_sward)
      and result.fits(pinned.site.needed())
      and result.fits(pinned.candidate.settled.new_growth)
  }

  Scale.fitting(
    all.map(it => it.settled.new_growth)
      + [site.old_sward, site.needed()]
      + pins.map(it => it.candidate.settled.new_growth)
      + pins.map(it => it.site.old_sward)
      + pins.map(it => it.site.needed())
  )
}
