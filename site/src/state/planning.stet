// What her plan comes to on her farm. None of it is saved.
import ./my_farm
import ./my_plan

pub live schedule = my_plan.current.schedule(my_farm.figures.paddocks)
pub live has_plan = not @schedule.is_empty()
