// The coordinator's desk, which is always about the newest budget.
import messages
import widgets/tabs
import /src/budgets { Budget }
import /src/years
import ../layout { Layout }
import ../stage_steps { StageSteps }
import ./delegates_panel { DelegatesPanel }
import ./grades_panel { GradesPanel }
import ./next_step { NextStep, StartForm }
import ./scales_panel { ScalesPanel }
import ./themes_panel { ThemesPanel }

type Part = themes | scales | grades | delegates

view ManageScreen(edit part: Part = :themes) at "/manage" in Layout {
  live next_year = await Server.years.suggest()
  live latest = await Server.budgets.latest()

  <title>{say(:page_title)}</title>
  if @latest is some(budget) {
    <Desk budget={budget} next_year={@next_year} part={edit @part} key={budget.year}/>
  } else {
    <hgroup><h1>{say(:first_title)}</h1><p>{say(:first_help)}</p></hgroup>
    <StartForm year={@next_year}/>
  }
}

view Desk(budget: Budget, next_year: Int, edit part: Part) {
  live may_edit = budget.stage is :grading

  <h1>{say(:title("{budget.year}"))}</h1>
  <StageSteps stage={budget.stage}/>
  <NextStep budget={budget} next_year={next_year}/>
  <tabs.Tabs
    id="desk"
    aria-label={say(:page_title)}
    items={Part.all}
    selected={@part}
    on.select={@part = value}
  >
    view label(item) { {say(part_name(item))} }
  </tabs.Tabs>
  <tabs.Panel id="desk" class="stack">
    match @part {
      :themes => <ThemesPanel year={budget.year} themes={budget.plan.themes} may_edit={@may_edit}/>
      :scales => <ScalesPanel year={budget.year} plan={budget.plan} may_edit={@may_edit}/>
      :grades => <GradesPanel year={budget.year} plan={budget.plan} may_edit={@may_edit}/>
      :delegates => <DelegatesPanel budget={budget}/>
    }
  </tabs.Panel>
}

table part_name(part: Part) -> Say {
  :themes    => :themes
  :scales    => :scales
  :grades    => :grades
  :delegates => :delegates
}

table Say           | text: Literal? {
  page_title        | `Coordinate`
  title(year: Text) | `Coordinate the {year} budget`
  first_title       | `Start the first budget`
  first_help        | `You'll enter the themes and their pots, grade the districts, and then open ranking to the delegates.`
  themes            | `Themes and pots`
  scales            | `Scales`
  grades            | `Districts and grades`
  delegates         | `Delegates`
}

Say is translated
