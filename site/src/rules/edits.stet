// Another tab may save while a form is open, so a form saves only the figures that she changed in
// it.
import ./farm { Flock, Paddock }

// `opened` is what the form showed at first, and `entered` is how she left it.
pub fn edited_flock(saved: Flock, opened: Flock, entered: Flock) -> Flock {
  claim if entered == opened { result == saved }
  claim if saved == opened { result == entered }

  Flock {
    ewes: newest(saved.ewes, opened.ewes, entered.ewes),
    monthly_intake: newest_months(
      saved.monthly_intake, opened.monthly_intake, entered.monthly_intake,
    ),
  }
}

pub fn edited_paddock(saved: Paddock, opened: Paddock, entered: Paddock) -> Paddock {
  claim if entered == opened { result == saved }
  claim if saved == opened { result == Paddock { ..entered, id: saved.id } }

  Paddock {
    id: saved.id,
    name: newest(saved.name, opened.name, entered.name),
    area: newest(saved.area, opened.area, entered.area),
    drainage: newest(saved.drainage, opened.drainage, entered.drainage),
    monthly_growth: newest_months(
      saved.monthly_growth, opened.monthly_growth, entered.monthly_growth,
    ),
  }
}

fn newest<T: Equal + Copy>(saved: T, opened: T, entered: T) -> T {
  if entered == opened { saved } else { entered }
}

fn newest_months<T: Equal + Copy>(saved: [T; 12], opened: [T; 12], entered: [T; 12]) -> [T; 12] {
  var months = saved
  for i in 0..12 { months[i] = newest(saved[i], opened[i], entered[i]) }
  months
}
