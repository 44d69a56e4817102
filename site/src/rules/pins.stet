// The results that she has pinned, to compare across paddocks. A pin has no figures, only its
// paddock's id and its forage, so it follows any change to her farm or her plan.
import ./calendar { Stretch }
import ./catalog { Entry }
import ./farm { Paddock }
import ./prospect { Prospect }
import ./trial { Site }

pub const max_pins = 3

pub data Pin { paddock_id: Text, entry: Entry }

pub type Pins { pub readonly oldest_first: List<Pin> }
  claim @oldest_first.size <= 3
  claim every later in 0..@oldest_first.size {
    every earlier in 0..later { @oldest_first[earlier] != @oldest_first[later] }
  }

pub fn Pins.new() -> Pins { Pins { oldest_first: [] } }

pub fn Pins.has(self, pin: Pin) -> Bool { @oldest_first.has(pin) }

pub fn Pins.is_full(self) -> Bool { @oldest_first.size == max_pins }

// A fourth is refused, and never pushes out one that she has.
pub fn Pins.add(edit self, pin: Pin) {
  spec before = old @oldest_first
  claim @oldest_first
    == if before.size < 3 and not before.has(pin) { before + [pin] } else { before }

  if not @is_full() and not @has(pin) { @oldest_first.push(pin) }
}

pub fn Pins.remove(edit self, pin: Pin) {
  claim @oldest_first == (old @oldest_first).filter(it => it != pin)

  @oldest_first.retain(it => it != pin)
}

pub fn Pins.keep_in(edit self, paddocks: [Paddock]) {
  claim @oldest_first
    == (old @oldest_first).filter(pin => paddocks.any(it => it.id == pin.paddock_id))

  @oldest_first.retain(pin => paddocks.any(it => it.id == pin.paddock_id))
}

// A pin, as a result in its own paddock.
pub data Pinned { key pin: Pin, site: Site, prospect: Prospect }

pub fn Pins.as_results(self, sites: [Site], stretch: Stretch) -> List<Pinned> {
  claim result.map(it => it.pin)
    == @oldest_first.filter(pin => sites.any(it => it.paddock.id == pin.paddock_id))

  // No pin shows another paddock's figures, or another forage's.
  claim every shown in result {
    sites.has(shown.site)
      and shown.site.paddock.id == shown.pin.paddock_id
      and shown.prospect == Prospect(shown.site, shown.pin.entry.forage(), stretch)
  }

  @oldest_first.filter_map(pin => {
    site = try sites.first_where(it => it.paddock.id == pin.paddock_id)
    Pinned { pin, site, prospect: Prospect(site, pin.entry.forage(), stretch) }
  })
}
