// Reads a spreadsheet of figures that a coordinator has uploaded, or finds its faults.
import csv
import unicode
import ../share/plan { District, Name, Plan, Residents }
import ../share/scale { Figure }
import ../share/upload_limits { most_bytes, most_districts, most_faults_listed }
import ./brazilian
import ./figure_sheet { district_column, residents_column }
import ./names
import ./windows_1252

// One district's row. The name is the plan's spelling, if the plan has that district, and an empty
// cell for residents has been filled in from the plan. The figures are by theme id.
pub data Row { name: Name, residents: Residents, figures: Map<Text, Figure> }

pub type Problem =
  | too_large
  | too_many_districts
  | bad_quotes
  | wrong_header
  | unknown_column
  | repeated_column
  | wrong_length
  | bad_name
  | repeated_district
  | bad_residents
  | needs_residents
  | bad_figure

// A column goes by its heading, or by its number if that's blank.
pub data Fault { row: Int?, column: Text?, problem: Problem }

pub data Faults { listed: List<Fault> }

// This fails with `Faults` if the file has any.
pub fn read(file: [u8], draft: Plan) -> List<Row> {
  if file.size > most_bytes {
    fail Faults { listed: [Fault { row: none, column: none, problem: :too_large }] }
  }

  text =
    csv.repair(decode(file), ';', csv.Leniency { quotes: :allow_bare, trim_around_quotes: true })
  var reading = Reading { lines: csv.reader(text, ';') }
  columns = reading.read_header(draft)
  rows = reading.read_rows(draft, columns)
  if not reading.faults.is_empty() { fail Faults { listed: reading.faults } }
  rows
}

// The ã of Região isn't UTF-8 in Windows-1252, so a file can't be taken for the wrong one.
fn decode(file: [u8]) -> Text {
  text = file.utf8() else return windows_1252.decode(file)
  text.strip_prefix("\u{feff}") else text
}

// The theme is none in the first two columns, and in one that's unknown.
data Column { label: Text, theme_id: Text? }

// The district that a row is about. One that the draft lacks goes by how its name reads.
type Subject = saved(id: Text) | added(reading_key: Text)

type Reading { lines: csv.Reader, faults: List<Fault> = [], subjects: Set<Subject> = Set() }

// Notes a fault in the row that was just read, and goes on to look for more.
fn Reading.note(edit self, problem: Problem, column: Text? = none) {
  @faults.push(Fault { row: @lines.row_number, column, problem })
  if @faults.size == most_faults_listed { fail Faults { listed: @faults } }
}

// After this kind of fault, the rest of the file can't be made sense of.
fn Reading.give_up(edit self, problem: Problem, row: Int?) -> Faults {
  @faults.push(Fault { row, column: none, problem })
  Faults { listed: @faults }
}

// The cells of the next row that has anything in it.
fn Reading.next_cells(edit self) -> List<Text>? {
  loop {
    has_row = @lines.next() catch _ { fail @give_up(:bad_quotes, @lines.row_number) }
    if not has_row { return none }
    if @lines.row.any(cell => not unicode.trim(cell).is_empty()) {
      return @lines.row.map(cell => csv.unescape_formula(unicode.trim(cell)))
    }
  }
}

fn Reading.read_header(edit self, draft: Plan) -> List<Column> {
  headings = @next_cells() else fail @give_up(:wrong_header, 1)
  [first, second, ..] = headings else fail @give_up(:wrong_header, @lines.row_number)
  if not names.read_the_same(first, district_column)
      or not names.read_the_same(second, residents_column) {
    fail @give_up(:wrong_header, @lines.row_number)
  }

  themes = draft.themes_with_scales()
  known = names.Finder(themes.map(theme => theme.name))
  var columns = headings[..2].map(label => Column { label, theme_id: none })
  for heading in headings[2..] {
    label = if heading.is_empty() { "{columns.size + 1}" } else { Text(heading.first_bytes(240)) }
    theme_id = known.position_of(heading).map(at => themes[at].id)
    if theme_id is none {
      @note(:unknown_column, label)
    } else if columns.any(earlier => earlier.theme_id == theme_id) {
      @note(:repeated_column, label)
    }

    columns.push(Column { label, theme_id })
  }

  columns
}

fn Reading.read_rows(edit self, draft: Plan, columns: [Column]) -> List<Row> {
  known = names.Finder(draft.districts.map(district => district.name))
  var rows = List<Row>(), count = 0
  while @next_cells() is some(cells) {
    count += 1
    if count > most_districts { fail @give_up(:too_many_districts, none) }
    if cells.size != columns.size {
      @note(:wrong_length)
      continue
    }

    saved: District? = known.position_of(cells[0]).map(at => draft.districts[at])
    if @read_row(cells, columns, saved) is some(row) { rows.push(row) }
  }

  rows
}

// `saved` is the draft's district that the row names, if it has one.
fn Reading.read_row(edit self, cells: [Text], columns: [Column], saved: District?) -> Row? {
  name = @read_name(cells[0], saved)
  residents = @read_residents(cells[1], saved, is_needed: name is not none)
  figures = @read_figures(cells, columns)
  Row { name: try name, residents: try residents, figures }
}

// This is none if the name is bad, or if an earlier row was about the same district.
fn Reading.read_name(edit self, cell: Str, saved: District?) -> Name? {
  subject: Subject = if saved is some(it) { :saved(it.id) } else { :added(names.reading_key(cell)) }
  is_first = @subjects.add(subject)
  name: Name? = saved?.name else names.read(cell)
  if name is not none and is_first { return name }
  @note(if name is none { :bad_name } else { :repeated_district }, district_column)
  none
}

// A row whose name is at fault isn't also told that it needs residents.
fn Reading.read_residents(edit self, cell: Str, saved: District?, is_needed: Bool) -> Residents? {
  if cell.is_empty() {
    if saved is none and is_needed { @note(:needs_residents, residents_column) }
    return saved?.residents
  }

  residents = brazilian.read_residents(cell)
  if residents is none { @note(:bad_residents, residents_column) }
  residents
}

fn Reading.read_figures(edit self, cells: [Text], columns: [Column]) -> Map<Text, Figure> {
  var figures = Map<Text, Figure>()
  for i, column in columns {
    theme_id = column.theme_id else continue
    if brazilian.read_figure(cells[i]) is some(figure) {
      figures[theme_id] = figure
    } else if not cells[i].is_empty() {
      @note(:bad_figure, column.label)
    }
  }

  figures
}
