// What her plan comes to on her farm. None of it is saved.
import ../rules/outlook { Outlook, five_years }
import ./my_farm
import ./my_plan

pub live schedule = my_plan.current.schedule(my_farm.figures.paddocks)
pub live has_plan = not @schedule.is_empty()

pub live years = five_years(my_farm.figures, my_plan.current)
pub live settled = Outlook(my_farm.figures, my_plan.current, :settled)
