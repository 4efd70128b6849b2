// A slow, obvious model of searching, and drawn searches to try it on. It shares no code with the
// server or with its filter library.
import random { Rng }
import time
import ./draws { pick }

// ## What a search means

// Only a filter has a `day`, which is written as 2027-02-01.
pub type Value = null | flag(Bool) | number(Int) | text(Text) | id(Text) | time(Moment) | day(Text)
pub type Row = Map<Text, Value>

// A pose with its violations, or a violation with none.
pub data Item { fields: Row, violations: List<Row> = [] }

// Texts compare by their bytes, and a null sorts last.
type Rank = (Bool, Int, Text)

fn Value.rank(self) -> Rank {
  match self {
    :null => (true, 0, "")
    :flag(flag) => (false, if flag { 1 } else { 0 }, "")
    :number(number) => (false, number, "")
    :text(text) | :id(text) | :day(text) => (false, 0, text)
    :time(moment) => (false, moment.micros(), "")
  }
}

fn day_of(moment: Moment) -> Value { :day(time.format(moment).first_bytes(10)) }

// A time that's compared with a day counts as its own day in UTC.
fn Value.rank_beside(self, other: Value) -> Rank {
  if self is :time(moment) and other is :day(_) { day_of(moment).rank() } else { @rank() }
}

table Operator | symbol: Str {
  equal        | "="
  unequal      | "!="
  less         | "<"
  at_most      | "<="
  greater      | ">"
  at_least     | ">="
  contains     | "contains"
  starts_with  | "starts_with"
}

fn Operator.holds(self, left: Value, right: Value) -> Bool {
  (a, b) = (left.rank_beside(right), right.rank_beside(left))
  if left is :null or right is :null {
    return self == if a == b { Operator.equal } else { :unequal }
  }

  match self {
    :equal => a == b
    :unequal => a != b
    :less => a < b
    :at_most => a <= b
    :greater => a > b
    :at_least => a >= b
    :contains => a.2.lower_ascii().contains(b.2.lower_ascii())
    :starts_with => a.2.lower_ascii().starts_with(b.2.lower_ascii())
  }
}

pub type Filter =
  | everything
  | compare(Text, Operator, Value)
  | value_first(Value, Operator, Text)
  | one_of(Text, List<Value>)
  | opposite(Filter)
  | both(Filter, Filter)
  | either(Filter, Filter)
  | any_violation(Filter)

pub fn Filter.matches(self, item: Item) -> Bool {
  match self {
    :everything => true
    :compare(field, operator, value) => operator.holds(item.fields[field], value)
    :value_first(value, operator, field) => operator.holds(value, item.fields[field])
    :one_of(field, values) => values.any(value => Operator.equal.holds(item.fields[field], value))
    :opposite(inner) => not inner.matches(item)
    :both(a, b) => a.matches(item) and b.matches(item)
    :either(a, b) => a.matches(item) or b.matches(item)
    :any_violation(inner) => item.violations.any(fields => inner.matches(Item { fields }))
  }
}

pub data SortKey { field: Text, is_descending: Bool }

// By a field of its violations, a pose goes where the first of those that have it would.
fn SortKey.rank_of(self, item: Item) -> Rank {
  field = @field.strip_prefix("violations.") else return item.fields[@field].rank()
  values =
    item.violations.map(violation => copy violation[field]).filter(value => value is not :null)
  ranks = values.map(value => value.rank()).sorted()
  rank = if @is_descending { ranks.last() } else { ranks.first() }
  rank else Value.null.rank()
}

pub fn comes_before(a: Item, b: Item, order: [SortKey]) -> Bool {
  for key in order {
    (first, second) = (key.rank_of(a), key.rank_of(b))
    if first != second { return (first < second) != key.is_descending }
  }

  false
}

// ## How it's written

fn Value.written(self) -> Text {
  match self {
    :null => "null"
    :flag(flag) => "{flag}"
    :number(number) => "{number}"
    :text(text) | :id(text) => `"` + text.replace(`\`, `\\`).replace(`"`, `\"`) + `"`
    :time(moment) => time.format(moment)
    :day(text) => text
  }
}

pub fn Filter.written(self) -> Text {
  match self {
    :everything => "true"
    :compare(field, operator, value) => "{field} {operator.symbol} {value.written()}"
    :value_first(value, operator, field) => "{value.written()} {operator.symbol} {field}"
    :one_of(field, values) => "{field} in ({values.map(value => value.written()).join(", ")})"
    :opposite(inner) => "not ({inner.written()})"
    :both(a, b) => "({a.written()} and {b.written()})"
    :either(a, b) => "({a.written()} or {b.written()})"
    :any_violation(inner) => "violations.any({inner.written()})"
  }
}

pub fn written_order(order: [SortKey]) -> Text {
  order.map(key => if key.is_descending { "-{key.field}" } else { copy key.field }).join(",")
}

// ## Drawing one

// Its values are those of `items`, so that it often falls right on one.
pub fn draw_filter(edit rng: Rng, items: [Item], depth: Int) -> Filter {
  violations = items.flat_map(item => item.violations.map(fields => Item { fields }))
  match if depth == 0 { 0 } else { rng.below(7) } {
    1 => :opposite(draw_filter(edit rng, items, depth - 1))
    2 => :both(draw_filter(edit rng, items, depth - 1), draw_filter(edit rng, items, depth - 1))
    3 => :either(draw_filter(edit rng, items, depth - 1), draw_filter(edit rng, items, depth - 1))
    4 | 5 if not violations.is_empty() =>
      :any_violation(draw_filter(edit rng, violations, depth - 1))
    else => draw_comparison(edit rng, items)
  }
}

fn draw_comparison(edit rng: Rng, items: [Item]) -> Filter {
  fields = items[0].fields.keys()
  field: Text = if fields.has("recorded_at") and rng.chance(0.15) {
    "recorded_at"
  } else {
    pick(edit rng, fields)
  }

  values = items.map(item => match item.fields[field] {
    :time(moment) if rng.chance(0.5) => day_of(moment)
    else => copy item.fields[field]
  })

  (value, other) = (pick(edit rng, values), pick(edit rng, values))
  if value is not :null and other is not :null and rng.chance(0.15) {
    return :one_of(field, [value, other])
  }

  (equality, ordering) = (pick(edit rng, Operator.all[..2]), pick(edit rng, Operator.all[..6]))
  match value {
    :null | :flag(_) | :id(_) => :compare(field, equality, value)
    :text(text) if rng.chance(0.5) => {
      chars = text.char_list()
      from = rng.below(chars.size)
      part = chars[from..rng.between(from + 1, chars.size)].map(char => "{char}").join("")
      :compare(field, pick(edit rng, Operator.all[6..]), :text(part))
    }
    :number(_) | :time(_) | :day(_) if rng.chance(0.3) => :value_first(value, ordering, field)
    :text(_) | :number(_) | :time(_) | :day(_) => :compare(field, ordering, value)
  }
}

pub fn draw_order(edit rng: Rng, items: [Item]) -> List<SortKey> {
  var fields = items[0].fields.keys()
  if items.any(item => not item.violations.is_empty()) {
    fields.append([
      "violations.joint", "violations.angle", "violations.margin", "violations.status",
      "violations.waived_by",
    ])
  }

  rng.sample(fields, rng.below(4)).map(field => SortKey { field, is_descending: rng.chance(0.5) })
}
