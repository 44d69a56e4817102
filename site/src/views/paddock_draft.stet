// A paddock as it stands in its form, and what can be wrong with it there.
import unicode
import ../rules/farm { Drainage, Farm, GrowthRate, Hectares, Paddock, name_key }
import ../rules/presets { typical_growth }
import ./monthly_figures { MonthsDraft, draft_of, read_back }

pub data Draft { id: Text, name: Text, area: Hectares?, drainage: Drainage, figures: MonthsDraft }

// With no paddock, it's a new one's.
pub fn Draft.new(id: Str, paddock: Paddock?) -> Draft {
  Draft {
    id,
    name: paddock?.name else "",
    area: paddock?.area,
    drainage: paddock?.drainage else Drainage.moderate,
    figures: draft_of(paddock?.monthly_growth else typical_growth(:old_pasture)),
  }
}

// It's none while a figure is missing or out of range.
pub fn Draft.paddock(self) -> Paddock? {
  Paddock {
    id: @id,
    name: unicode.trim(@name),
    area: try @area,
    drainage: @drainage,
    monthly_growth: try read_back(@figures, kg => GrowthRate.of(kg)),
  }
}

pub table Field | id: Literal {
  paddock_name  | "paddock-name"
  hectares      | "paddock-area"
}

pub table Problem | field: Field  | message: Str {
  blank_name      | :paddock_name | "Give the paddock a name."
  taken_name      | :paddock_name | "Another paddock has that name."
  bad_area        | :hectares     | "Enter from 0.1 to 10,000 hectares, with no more than two decimals."
}

pub fn Draft.name_problem(self, farm: Farm) -> Problem? {
  if name_key(@name).is_empty() { return :blank_name }
  if farm.has_other_named(@name, @id) { :taken_name } else { none }
}
