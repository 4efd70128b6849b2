// In a filter, a date stands for that whole day in UTC. The library would take it for midnight.
import filters { Comparison, Filter, Operand, Value }
import time { Date }

// Rewrites each comparison of a field with a date. Only a time can be compared with one.
// allow(may-not-terminate): it walks a filter, which the parser keeps to 100 levels.
pub fn as_whole_days(filter: Filter) -> Filter {
  match filter {
    :all_of(parts) => :all_of(parts.map(as_whole_days))
    :any_of(parts) => :any_of(parts.map(as_whole_days))
    :none_of(parts) => :none_of(parts.map(as_whole_days))
    :exists(relation, inner) => :exists(relation, as_whole_days(inner))
    :compare(:field(name), comparison, :value(:date(day))) =>
      compare_with_day(:field(name), comparison, day)
    :compare(:value(:date(day)), comparison, :field(name)) =>
      compare_with_day(:field(name), mirrored(comparison), day)
    :one_of(:field(name), values) if values.any(value => value is :date(_)) => :any_of(
      values.map(value => match value {
        :date(day) => compare_with_day(:field(name), :equal, day)
        else => :compare(:field(name), :equal, :value(value))
      })
    )
    else => filter
  }
}

// Times are kept to the microsecond. The next day's start won't do, since 9999-12-31 has none.
fn compare_with_day(field: Operand, comparison: Comparison, day: Date) -> Filter {
  first = Operand.value(:time(day.start_of_day()))
  last = Operand.value(:time(day.start_of_day() + 24h - 1us))
  match comparison {
    :equal => :all_of([:compare(field, :at_least, first), :compare(field, :at_most, last)])
    :at_most | :greater => :compare(field, comparison, last)
    else => :compare(field, comparison, first)
  }
}

// The same comparison, with its sides swapped.
fn mirrored(comparison: Comparison) -> Comparison {
  match comparison {
    :less => :greater
    :at_most => :at_least
    :greater => :less
    :at_least => :at_most
    else => comparison
  }
}
