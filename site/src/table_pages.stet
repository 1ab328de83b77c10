// A table's buttons for paging, which only a city with many districts needs.
import fields
import extra/data_table

pub view TablePages<T: fields.Fields + Owned + Copy>(table: data_table.table<T>) {
  if (table.total else 0) > data_table.Query {}.page_size { <data_table.Footer table={table}/> }
}
