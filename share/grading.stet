// A plan's scales, and the grades that follow from them. With no theme, a scale is population's.
part of plan

pub fn Plan.scale_of(self, theme_id: Text?) -> Scale? {
  id = theme_id else return @population_scale
  @theme_scales.get(id)
}

pub fn Plan.themes_with_scales(self) -> List<Theme> {
  @themes.filter(it => @theme_scales.has(it.id))
}

pub fn Plan.set_scale(edit self, theme_id: Text?, take chosen: Scale) {
  if theme_id is some(id) { @theme_scales[id] = chosen } else { @population_scale = chosen }
}

// The grades stay, and from then on count as chosen by hand.
pub fn Plan.remove_scale(edit self, theme_id: Text?) {
  if theme_id is some(id) {
    _ = @theme_scales.swap_remove(id)
    for edit district in @districts { _ = district.figures.swap_remove(id) }
  } else {
    @population_scale = none
  }
}

pub fn Plan.without_figures(self) -> Plan {
  Plan { ..self, districts: @districts.map(it => District { ..it, figures: Map() }) }
}

// Each grade that's under a scale is worked out afresh, and the others are left alone.
pub fn Plan.regraded(self) -> Plan {
  Plan { ..self, districts: @districts.map(it => it.regraded(@population_scale, @theme_scales)) }
}

fn District.regraded(self, for_population: Scale?, for_themes: Map<Text, Scale>) -> District {
  var shortages = copy @shortages
  for id, theme_scale in for_themes {
    if @figures.get(id) is some(figure) {
      shortages[id] = theme_scale.grade(figure)
    } else {
      _ = shortages.swap_remove(id)
    }
  }

  population = if for_population is some(it) {
    some(it.grade_of_residents(@residents))
  } else {
    @population
  }

  District { ..self, population, shortages }
}
