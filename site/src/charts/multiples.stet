// The small charts, which each lay one forage over a paddock's gap.
import ../rules/pins { Pinned }
import ../rules/prospect { Prospect }
import ../rules/trial { Site }
import ./scale { Scale }

// It's given the whole catalog, so that nothing changes size as she narrows it.
pub fn shared_scale(site: Site, all: [Prospect], pins: [Pinned]) -> Scale {
  claim result.fits(site.old_sward) and result.fits(site.needed())
  claim every prospect in all { result.fits(prospect.new_growth) }
  claim every pinned in pins {
    result.fits(pinned.site.old_sward)
      and result.fits(pinned.site.needed())
      and result.fits(pinned.prospect.new_growth)
  }

  Scale.fitting(
    all.map(it => it.new_growth)
      + [site.old_sward, site.needed()]
      + pins.map(it => it.prospect.new_growth)
      + pins.map(it => it.site.old_sward)
      + pins.map(it => it.site.needed())
  )
}
