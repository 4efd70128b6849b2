// Turns the filter and the sort order that a client wrote into a query.
import filters { Filter, Sort }
import system
import server/db_query { Query }
import ./days

pub fn parse_filter(text: Str) -> Filter {
  if text.is_blank() { filters.everything() } else { filters.parse(text) }
}

pub fn parse_sort(text: Str, if_blank: Str) -> List<Sort> {
  filters.parse_sort(if text.is_blank() { if_blank } else { text })
}

const unlimited = db_query.Limits { max_terms: system.no_limit, max_depth: system.no_limit }

// Fails with 400 if the search is too large, or doesn't suit the table's fields.
pub fn build(
  table: Str,
  written: Filter,
  sort: [Sort],
  table_for: fn(take Text) -> db_query.Table,
) -> Query {
  from table_for

  // The library only checks a filter by building its query, so this one is built just for that.
  // Checking the rewritten filter won't do. It has more terms and levels, so it could be refused
  // for a size that the client didn't write, and a refusal would speak of times in place of dates.
  _ = db_query.build(table, written, sort, table_for)

  rewritten = without_joins(days.as_whole_days(written))
  db_query.build(table, rewritten, sort, table_for, limits: unlimited)
}

// Postgres turns a `violations.any` into a join unless it's under an `or`. It can't tell how many
// violations have a status, and if it guesses too few, that join tries each of them with each pose.
// Left as a subquery, it's run once and hashed, or else looks each pose up by its id. The `1 = 2`
// is dropped after that's decided, so the rest of the filter still uses indexes.
fn without_joins(take filter: Filter) -> Filter {
  :any_of([:compare(:value(:int(1)), :equal, :value(:int(2))), filter])
}
