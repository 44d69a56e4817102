// What she means to sow, where and when. It has none of her farm's figures, only its paddocks' ids,
// so it follows any change to them.
import json { Json }
import ./calendar { Week }
import ./catalog { Entry }
import ./farm { Paddock }

pub const years_in_plan = 5

pub type Year = Int where 1 <= it <= years_in_plan

pub data Sowing { entry: Entry, year: Year }

// The keys are paddocks' ids, so none has two sowings. One for a paddock that has gone is ignored.
pub data Plan { sowings: Map<Text, Sowing> }
pub Plan is Json { is_saved = true }

pub fn Plan.new() -> Plan { Plan { sowings: Map() } }

pub fn Plan.sowing_in(self, paddock: Paddock) -> Sowing? { @sowings.get(paddock.id) }

pub spec fn keeps_others(now: Plan, before: Plan, id: Str) -> Bool {
  every other: Text {
    other == id or now.sowings.get(other) == before.sowings.get(other)
  }
}

pub fn Plan.add(edit self, id: Str, entry: Entry) {
  claim keeps_others(self, old self, id)
  claim @sowings.get(id) == match (old @sowings).get(id) {
    some(replaced) => Sowing { ..replaced, entry }
    none => Sowing { entry, year: 1 }
  }

  @sowings[id] = Sowing { entry, year: @sowings.get(id)?.year else 1 }
}

// If another tab has removed the sowing, it stays removed.
pub fn Plan.move(edit self, id: Str, year: Year) {
  claim keeps_others(self, old self, id)
  claim @sowings.get(id) == (old @sowings).get(id).map(it => Sowing { ..it, year })

  if edit @sowings.get(id) is some(sowing) { sowing.year = year }
}

// Gives what `put_back` needs to undo it.
pub fn Plan.remove(edit self, id: Str) -> Sowing? {
  claim keeps_others(self, old self, id)
  claim not @sowings.has(id) and result == (old @sowings).get(id)

  @sowings.swap_remove(id)
}

// Undoes a removal, unless the paddock has been given another sowing since.
pub fn Plan.put_back(edit self, id: Str, sowing: Sowing) {
  claim keeps_others(self, old self, id)
  claim @sowings.get(id) == ((old @sowings).get(id) else sowing)

  if not @sowings.has(id) { @sowings[id] = sowing }
}

pub fn Sowing.week(self) -> Week { @entry.forage().establishing.first }

spec fn sown_at(sowing: Sowing) -> Int {
  52 * sowing.year + sowing.entry.forage().establishing.first
}

pub data Planned { paddock: Paddock, sowing: Sowing }

// The earliest comes first, and those of one day are in her paddocks' order.
pub fn Plan.schedule(self, paddocks: [Paddock]) -> List<Planned> {
  claim every listed in result {
    paddocks.has(listed.paddock) and @sowings.get(listed.paddock.id) == listed.sowing
  }

  claim every paddock in paddocks {
    if @sowings.get(paddock.id) is some(sowing) { result.has(Planned { paddock, sowing }) }
  }

  claim every i in 1..result.size { sown_at(result[i - 1].sowing) <= sown_at(result[i].sowing) }

  paddocks
    .filter_map(paddock => Planned { paddock, sowing: try @sowing_in(paddock) })
    .sorted_by(it => (it.sowing.year, it.sowing.week()))
}
