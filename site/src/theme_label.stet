// A theme has the same icon and color wherever it's shown, and its symbol decides both.
import icons { Icon }
import /share/legible { shown }
import /share/plan { Symbol, Theme }

pub view ThemeLabel(theme: Theme) {
  <span class="theme-label"><SymbolIcon symbol={theme.symbol}/>{shown(theme.name)}</span>
}

pub view SymbolIcon(symbol: Symbol) {
  <span class="symbol tint-{symbol.name}">
    match symbol {
      :road => <Icon name={icons.construction}/>
      :water => <Icon name={icons.droplets}/>
      :house => <Icon name={icons.house}/>
      :health => <Icon name={icons.heart_pulse}/>
      :school => <Icon name={icons.graduation_cap}/>
      :light => <Icon name={icons.lightbulb}/>
      :bus => <Icon name={icons.bus}/>
      :park => <Icon name={icons.trees}/>
      :culture => <Icon name={icons.drama}/>
      :other => <Icon name={icons.shapes}/>
    }
  </span>
}
