// The published formula, which turns rankings and grades into money.
import ./apportion { Points }
import ./plan { District, Grade }
import ./ranking { Place, ranking_points }

// What one district has for one theme that it ranked.
pub data Score { district_id: Text, place: Place, population: Grade, shortage: Grade }

pub fn Score.points(self) -> Points {
  claim result == (5 - @place) + @population + @shortage

  ranking_points(@place) + @population + @shortage
}

// This is none if a grade is missing, which can't happen once they're locked.
pub fn score(district: District, theme_id: Str, place: Place) -> Score? {
  Score {
    district_id: district.id,
    place,
    population: try district.population,
    shortage: try district.shortages.get(theme_id),
  }
}
