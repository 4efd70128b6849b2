import keys
import time
import server/scenarios { Reply }
import server/sheets
import ./replies { page_field, sheet_column }
import ./scenes { Station, Taught, add_station, search_json, with_server }

with scenarios, Keys, keys.KeyChecks = scenes.database_password()

fn around_new_year() -> Station {
  weld = add_station("acme")
  for (label, at) in [
    ("A", "2025-12-31T23:59:59Z"),
    ("B", "2026-01-01T00:00:00Z"),
    ("C", "2026-01-01T09:00:00Z"),
    ("D", "2026-01-01T23:59:59.999Z"),
    ("E", "2026-01-02T00:00:00Z"),
  ] {
    _ = weld.teach(Taught { label, at })
  }

  weld
}

// The labels on a whole page or a sheet, in alphabetical order.
fn found(reply: Reply) -> Text {
  if reply.header("content-type") == sheets.content_type {
    return sheet_column(reply, "label").sorted().join("")
  }

  expect reply.int_at("total") == reply.int_at("items.size")
  page_field<Text>(reply, "label").sorted().join("")
}

test "a date stands for its whole day in UTC, and a time for an instant" {
  with_server(() => {
    weld = around_new_year()
    for (filter, labels) in [
      ("recorded_at = 2026-01-01", "BCD"),
      ("recorded_at != 2026-01-01", "AE"),
      ("recorded_at < 2026-01-01", "A"),
      ("recorded_at <= 2026-01-01", "ABCD"),
      ("recorded_at > 2026-01-01", "E"),
      ("recorded_at >= 2026-01-01", "BCDE"),
      ("recorded_at in (2025-12-31, 2026-01-02)", "AE"),
      ("recorded_at not in (2025-12-31, 2026-01-01T09:00:00Z)", "BDE"),
      ("2026-01-01 >= recorded_at", "ABCD"),
      ("recorded_at = 2026-01-01T00:00:00Z", "B"),
      ("recorded_at <= 9999-12-31", "ABCDE"),
      ("recorded_at > 9999-12-31", ""),
      (
        "recorded_at >= 2026-01-01T00:00:00-05:00 and recorded_at < 2026-01-02T00:00:00-05:00",
        "CDE",
      ),
    ] {
      expect found(weld.find("poses", filter)) == labels
      expect found(weld.find("violations", filter)) == labels
      expect found(weld.find("violations.csv", filter)) == labels
    }

    expect found(weld.find("poses", "violations.any(^recorded_at = 2026-01-01)")) == "BCD"
  })
}

test "a date is midnight beside a written time, and a misplaced or impossible one is refused" {
  with_server(() => {
    weld = add_station("acme")
    _ = weld.teach(Taught { at: none })
    expect weld.find("violations", "2026-01-01 = 2026-01-01T00:00:00Z").int_at("total") == 1
    expect weld.find("violations", "2026-01-01 = 2026-01-01T09:00:00Z").int_at("total") == 0
    for filter in ["margin = 2026-01-01", "recorded_at = 2026-02-30"] {
      expect weld.find("violations", filter).status() == 400
    }
  })
}

test "a saved search finds the whole day, and keeps its text" {
  with_server(() => {
    (weld, filter) = (around_new_year(), "recorded_at = 2026-01-01")
    saved = weld.firm.admin.post("{weld.firm.path}/searches", search_json("new year", filter))
    expect found(weld.get("searches/{saved.text_at("id")}/violations")) == "BCD"
    expect found(weld.get("searches/{saved.text_at("id")}/violations.csv")) == "BCD"
    expect weld.get("searches").text_at("items.0.filter") == filter
  })
}

// A pose can't be recorded in the year 0, and a filter that names it is refused.
type Day = time.Date where it.year > 0

test "each pose is before, on or after any date, according to its own day" (date: Day) {
  set_time_limit(2m)
  with_server(() => {
    weld = add_station("acme")
    var expected: List<Text> = ["", "", ""]
    for i, (days, hour) in [
      (-1, "23:59:59.999999"),
      (0, "00:00:00"),
      (0, "12:00:00"),
      (0, "23:59:59.999999"),
      (1, "00:00:00"),
    ] {
      own_day = date.plus_days(days) else continue
      if own_day.year == 0 { continue }
      _ = weld.teach(Taught { label: "{i}", at: "{own_day}T{hour}Z" })
      expected[days + 1].add("{i}")
    }

    for i, (symbol, mirrored) in [("<", ">"), ("=", "="), (">", "<")] {
      expect found(weld.find("poses", "recorded_at {symbol} {date}")) == expected[i]
      expect found(weld.find("poses", "{date} {mirrored} recorded_at")) == expected[i]
    }
  })
}
