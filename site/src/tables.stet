// What the screens' data tables share.
import fields
import unicode
import extra/data_table

// A name as a table's row should hold it. A table sorts by its rows' own fields, and ignores
// capitals and accents but not spaces, so it would put " Yan" ahead of "Ana". The server's lists
// do the same by `account.alphabetical`.
pub fn sortable_name(name: Str) -> Text { unicode.trim(name) }

// A table, with the buttons for its pages if it has more than one.
pub view PagedTable<T: fields.Fields + Owned + Copy>(
  table: data_table.table<T>,
  label: Str,
  empty: Str = "",
  cell: view(T, Text),
  ...div,
) {
  <data_table.Table table={table} label={label} empty={empty} cell={cell} .../>
  if table.page_count > 1 { <data_table.Footer table={table}/> }
}
