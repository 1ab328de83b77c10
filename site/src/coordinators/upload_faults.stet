// Why a spreadsheet of figures was refused.
import messages
import /share/legible { shown }
import /share/upload_limits { most_districts, most_faults_listed }
import /src/sheet_reader { Fault, Problem }

pub view UploadFaults(faults: List<Fault>) {
  <p class="alert danger" role="alert">{say(:refused)}</p>
  <ul class="faults">
    for i, fault in faults key i {
      <li>
        if place(fault) is some(found) { <strong>"{say(found)} "</strong> }
        {say(explanation(fault.problem))}
      </li>
    }
  </ul>
  if faults.size == most_faults_listed { <p class="muted">{say(:cut_short(faults.size))}</p> }
}

fn place(fault: Fault) -> Say? {
  row = "{try fault.row}"
  if fault.column is some(column) { Say.at_cell(row, shown(column)) } else { Say.at_row(row) }
}

table explanation(problem: Problem) -> Say {
  :too_large          => :too_large
  :too_many_districts => :too_many(most_districts)
  :bad_quotes         => :bad_quotes
  :wrong_header       => :wrong_header
  :unknown_column     => :unknown_column
  :repeated_column    => :repeated_column
  :wrong_length       => :wrong_length
  :bad_name           => :bad_name
  :repeated_district  => :repeated_district
  :bad_residents      => :bad_residents
  :needs_residents    => :needs_residents
  :bad_figure         => :bad_figure
}

table Say                          | text: Literal? {
  refused                          | `This file was refused, and nothing has changed. Correct it, and upload it again.`
  cut_short(count: Int)            | `Only the first {count, plural, one {fault is} other {# faults are}} listed.`
  at_row(row: Text)                | `Row {row}:`
  at_cell(row: Text, column: Text) | `Row {row}, column {column}:`
  too_large                        | `The file is over 1 MB.`
  too_many(most: Int)              | `The file has over {most, plural, one {# district} other {# districts}}.`
  bad_quotes                       | `A quotation mark or a line break is out of place, so the rest of the file can't be read.`
  wrong_header                     | `The first two columns have to be Região and Moradores. Save the file as CSV, with semicolons.`
  unknown_column                   | `This isn't a theme that has a scale.`
  repeated_column                  | `This column is repeated.`
  wrong_length                     | `This row doesn't have as many cells as the header.`
  bad_name                         | `A district needs a name of up to 60 characters.`
  repeated_district                | `This district is repeated.`
  bad_residents                    | `Write a whole number from 1 up, such as 1500 or 1.500.`
  needs_residents                  | `A new district needs its number of residents.`
  bad_figure                       | `Write a number from 0 to a billion, with a comma before at most two decimals, such as 12,5 or 1.500.`
}

Say is translated
