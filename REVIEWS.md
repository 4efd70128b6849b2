# Reviews
The three bugs below have since been fixed, as have revoking a key under the wrong cell and what a date in a filter means.

## 2027-01-07, second review, at 3ae50d2
I looked where the review below didn't, mainly at an integrator with many cells and models, and found two bugs. Both are searches that time out. That review's bug is still open. I used `stet run` on Postgres 15, sent every pose through the API, and waited over a minute for autovacuum before each timing.

### Bug 1: a search for poses by joint times out with 40 cells and 40 models
**Input.** On an empty database, give one integrator 40 cells and 40 copies of README.md's arm-6, one for each cell. Each cell uploads the points `P0` to `P399` three times, with no `recorded_at`, which makes 48,000 poses. The elbow is at 45000, and the wrist is at 92500 in every fourth point and otherwise at 0. Wait for autovacuum, and don't run `analyze` by hand. Then ask for `GET ~/poses` with:

    violations.any(joint = "wrist")

**Right answer.** 200 with a `total` of 12,000, in about a second. SPEC.md has staff search poses by joint, and `violations.any(...)` is the way to do it. `GET ~/violations` with `joint = "wrist"` takes 0.1 s on the same data, as does `GET ~/poses` with `flagged`.

**What it did.** It took 29.5 s once, and then got 504 after 30 s, with nothing else running. `violations.any()` and `violations.any(margin > 1000)` got 504 too. Adding `and status = "open"` inside the parentheses made it 0.8 s.

| Cells, and as many models | Poses | Result |
|-|-|-|
| 40 | 16,000 | 0.4 s |
| 20 | 48,000 | 8 s |
| 40 | 48,000 | 29.5 s or 504 |
| 40 | 96,000 | 504, on both tries |
| 40 | 96,000, after `analyze cell, model` by hand | 0.2 s |

So a test that analyzes every table won't see it. README.md says that autovacuum ends slow searches in about a minute, but this lasted through several of its rounds.

### Bug 2: a search for poses with a status other than a given one times out
**Input.** The same, with 20 cells and models and six uploads, which also makes 48,000 poses. Ask for `GET ~/poses` with:

    violations.any(status != "open")

**Right answer.** 200 with a `total` of 10,000, in about a second. The ticket for statuses says that they work like any other field, also in `violations.any(...)`. `violations.any(status in ("waived", "superseded"))` means the same, and takes 0.9 s.

**What it did.** 504 after 30 s. Unlike bug 1, it stays after `analyze`. It also happens on data where the last review's `not violations.any(status = "open")` is quick, such as the last two rows here, so a cure for one may miss the other.

| Data | Filter in `violations.any(...)` | Result |
|-|-|-|
| 40 cells as above, 16,000 poses | `status != "waived"` | 14 s |
| 40 cells as above, 96,000 poses, `cell` and `model` analyzed by hand | `status != "waived"`, or `status != "open"` | 504 |
| 10 cells and 3 six-joint models, 52,000 poses, a quarter flagged | `status != "open"`, or `not status = "open"` | 21 to 24 s |
| The same with 100,000 poses, also after `analyze` | `status != "open"` | 504 |

### For the owner to decide
I saw each of these. They follow from NOTES.md or from how filters work, but give no warning.
- **Revoking a key under the wrong cell** gets 204, and the key goes on submitting poses. Someone who picks the wrong cell will think that a leaked key is dead.
- **A date in a filter is that day's first instant, in UTC.** `recorded_at = 2026-01-01` finds nothing that was taught during that day, and a range that ends with `<= 2026-01-01` leaves the day out. README.md doesn't say so.
- **`contains` only ignores the case of ASCII letters.** README.md finds Volt with `customer contains "volt"`, but `"škoda"` doesn't find ŠKODA, nor `"müller"` MÜLLER.
- **Accounts can look alike.** `аnn`, with a Cyrillic first letter, can be opened beside `ann`. It still needs an invitation, but a decision only shows its maker's name.

### What else I tried, and found right
- Some 75 searches and sheets, with their second pages, among 20,000, 52,000 and 100,000 poses in 10 cells, with waivers. Apart from bug 2, none took over about 3 s.
- Paging by 7 rows against one whole page, in some 90 sort orders with missing values, ties and the longest reasons.
- Those pages, a sheet and ten waivers at once, on a database with another time zone, date style and default isolation level.
- A restore from `pg_dump`. Sheets and waivers were the same, a retry got its first pose, and a new teaching superseded an older one.
- Revoking a key and renaming a cell while that cell sends poses on 32 connections. The slowest took 1.2 s.
- A pose with a repeated or misspelled member, a fraction, a leap second or a time with no zone; odd idempotency keys; joints named `NULL` or `\`; and a filter on the exact time that a pose shows.
- A waiver retried after a reopening, and a cell's key after its maker changes their password.

## 2027-01-07, at 07d168d
I ran the built server on Postgres 15, with its default settings, and found one bug.

### Bug: a search for poses with nothing open times out
**Input.** On an empty database, store README.md's model arm-6. Send 50,000 poses to `POST /poses`, labelled `P0` to `P49999`, each with the elbow at 45000 and the wrist at 92500. Wait two minutes, so that autovacuum has analyzed them all. Then ask for `GET ~/poses` with either filter:

    not violations.any(status = "open")
    flagged and not violations.any(status = "open")

**Right answer.** 200 with a `total` of 0, in about a second. These ask which poses have been dealt with. Without the `not`, the search takes 1.1 s on the same data. The ticket for statuses says that they work like any other field, also in `violations.any(...)`, and asks for searches that are quick enough for a meeting among 100,000 poses. `not violations.any(joint = "wrist")` takes 0.1 s on as many.

**What it did.** 504 after 30 seconds, on every try, with nothing else running. The time grows much faster than the data, and depends on its shape:

| Poses | Filter | Result |
|-|-|-|
| 10,000 as above | either | 2.2 s |
| 20,000 as above | either | 6.9 s |
| 50,000 as above | either | 504 |
| 100,000 as above | either | 1 s, so test a cure at several sizes |
| 100,000, of which a fifth are flagged | the second | 7.7 s |
| 100,000 with three violations each, 45,001 of them not superseded (stored by SQL) | the second | 504 |
| The same, with 10,000 waivers | either, or `violations.any(status = "waived") and not violations.any(status = "open")` | 504 |

### For the owner to decide
I saw each of these. They follow from README.md or NOTES.md, but could hurt a user. The first four hide a bad pose without warning.
- **A controller whose clock was reset.** Teach a point well, and then badly with a `recorded_at` in 1970. The new violation is superseded as it arrives, so it never shows as open.
- **A controller whose idempotency keys restart.** With no `recorded_at`, send a bad pose under the key 1, a good one for that point under 2, and the bad one under 1 again. It gets 201 and isn't stored, so the point has nothing open.
- **A driver beyond its table.** arm-6 with the elbow at 900000 and the wrist at 0 isn't flagged, though its table ends at 90000.
- **A misspelled search.** `status = "Open"` finds nothing, which looks like good news. `?status=open` is ignored and returns waived violations too, and `?units=degrees` gives millidegrees.
- **A long filter.** Three searches at once, each naming `status` 490 times, took Postgres's processes from 0.3 GB to 2 GB, with just two poses to search. Anyone with a role can do that to the shared database.
- **A label such as `MAR12`** is written to a sheet as it is, and a spreadsheet may take it for a date.

These aren't in the documents, and I don't count them as bugs:
- A sheet's row may have every cell in quotes, as in `"2.5","wrist","92.5","-75.0"`, in either unit. The ticket and README.md show none. It's the same CSV, but a spreadsheet that's set to read quoted cells as text won't see numbers. I had none to try.
- A ' can also go inside a text: the label `a,+b` is written as `a,'+b`.
- `GET ~/poses?sort=-violations.margin` is accepted, and puts poses with no violation first. `sort=-margin` is the one to use.

### What else I tried, and found right
- Degrees: halves, margins of 1, values around zero, empty ranges, the largest angles, and odd or repeated `unit`s.
- Input: some 50 odd filters, saved and run; names with quotes, braces, NULs and formulas; times at the ends of their range and finer than a millisecond; and a future time as it comes.
- Paging by one row, by the longest names, and while each page is waived or reopened.
- A stranger, a cell's key and quality staff on others' routes; a used invitation; a revoked key; and the last admin.
- Two servers, with retries under two keys, ten waivers at once and 1,000 teachings of one point.
- 4,000 retried poses across two kills and dropped database connections. Each was stored once.
- Twenty sheets of 10,000 rows at once, which kept no pose or other integrator waiting. With the widest names and reasons one takes 7 s, and 8 of the 20 got 504.
- Some twenty other searches among 100,000 poses with 300,000 violations, before or after 10,000 waivers. None took 3 s.
