// Reads the pages and sheets that the server replies with.
import csv
import json { Json }
import server/scenarios { Reply }
import server/sheets

// One field of each item on a page.
pub fn page_field<T: Json + Owned>(page: Reply, name: Str) -> List<T> {
  List.filled_by(page.int_at("items.size"), i => json.decode<T>(page.json_at("items.{i}.{name}")))
}

pub fn margins(page: Reply) -> List<Int> { page_field<Int>(page, "margin") }

// The header comes first.
pub fn sheet_rows(sheet: Reply) -> List<List<Text>> {
  expect sheet.status() == 200 and sheet.header("content-type") == sheets.content_type
  csv.rows(sheet.body, ',')
}

// The cells under one heading.
pub fn sheet_column(sheet: Reply, name: Str) -> List<Text> {
  rows = sheet_rows(sheet)
  at = rows[0].find_where(heading => heading == name) else panic("the sheet has that column")
  rows[1..].map(cells => copy cells[at])
}
