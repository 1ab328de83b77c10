// A plan's scales, and the grades that follow from them. With no theme, a scale is population's.
part of plan

pub fn Plan.scale_of(self, theme_id: Text?) -> Scale? {
  id = theme_id else return @population_scale
  @theme_scales.get(id)
}

pub fn Plan.themes_with_scales(self) -> List<Theme> {
  @themes.filter(it => @theme_scales.has(it.id))
}

pub fn Plan.set_scale(edit self, theme_id: Text?, take chosen: Scale) {
  if theme_id is some(id) { @theme_scales[id] = chosen } else { @population_scale = chosen }
}

// The grades stay, and from then on count as chosen by hand.
pub fn Plan.remove_scale(edit self, theme_id: Text?) {
  if theme_id is some(id) {
    _ = @theme_scales.swap_remove(id)
    for edit district in @districts { _ = district.figures.swap_remove(id) }
  } else {
    @population_scale = none
  }
}

pub fn Plan.without_figures(self) -> Plan {
  Plan { ..self, districts: @districts.map(it => District { ..it, figures: Map() }) }
}

// Each grade that's under a scale is worked out afresh, and the others are left alone.
pub fn Plan.regraded(self) -> Plan {
  claim audit.grades_follow_scales(result)

  Plan { ..self, districts: @districts.map(it => it.regraded(@population_scale, @theme_scales)) }
}

fn District.regraded(self, for_population: Scale?, for_themes: Map<Text, Scale>) -> District {
  // No figure changes, and nor does a grade that was chosen by hand.
  claim identical(result, District {
    ..self,
    population: result.population,
    shortages: result.shortages,
  })

  claim if for_population is some(it) {
    result.population == it.grade_of_residents(@residents)
  } else {
    result.population == @population
  }

  claim every id: Text { result.shortages.get(id) == @shortage_due(id, for_themes) }

  var shortages = copy @shortages
  for id, theme_scale in for_themes {
    invariant every other: Text {
      shortages.get(other)
        == if _rest.has(other) { @shortages.get(other) } else { @shortage_due(other, for_themes) }
    }

    if @figures.get(id) is some(figure) {
      shortages[id] = theme_scale.grade(figure)
    } else {
      _ = shortages.swap_remove(id)
    }
  }

  population = if for_population is some(it) {
    some(it.grade_of_residents(@residents))
  } else {
    @population
  }

  District { ..self, population, shortages }
}

spec fn District.shortage_due(self, theme_id: Text, for_themes: Map<Text, Scale>) -> Grade? {
  theme_scale = for_themes.get(theme_id) else return @shortages.get(theme_id)
  theme_scale.grade(try @figures.get(theme_id))
}
