# Reviews

## 2027-01-07, at 07d168d
I ran the built server on Postgres 15, with its default settings, and found one bug.

### Bug: a search for poses with nothing open times out
**Input.** On an empty database, store README.md's model arm-6. Send 50,000 poses to `POST /poses`, labelled `P0` to `P49999`, each with the elbow at 45000 and the wrist at 92500. Wait two minutes, so that autovacuum has analyzed them all. Then ask for `GET ~/poses` with either filter:

    not violations.any(status = "open")
    flagged and not violations.any(status = "open")

**Right answer.** 200 with a `total` of 0, in about a second. These ask which poses have been dealt with. Without the `not`, the search takes 1.1 s on the same data. The ticket for statuses says that they work like any other field, also in `violations.any(...)`, and asks for searches that are quick enough for a meeting among 100,000 poses. `not violations.any(joint = "wrist")` takes 0.1 s on as many.

**What it did.** 504 after 30 seconds, on every try, with nothing else running. The time grows much faster than the data, and depends on its shape:

| Poses | Filter | Result |
|-|-|-|
| 10,000 as above | either | 2.2 s |
| 20,000 as above | either | 6.9 s |
| 50,000 as above | either | 504 |
| 100,000 as above | either | 1 s, so test a cure at several sizes |
| 100,000, of which a fifth are flagged | the second | 7.7 s |
| 100,000 with three violations each, 45,001 of them not superseded (stored by SQL) | the second | 504 |
| The same, with 10,000 waivers | either, or `violations.any(status = "waived") and not violations.any(status = "open")` | 504 |

### For the owner to decide
I saw each of these. They follow from README.md or NOTES.md, but could hurt a user. The first four hide a bad pose without warning.
- **A controller whose clock was reset.** Teach a point well, and then badly with a `recorded_at` in 1970. The new violation is superseded as it arrives, so it never shows as open.
- **A controller whose idempotency keys restart.** With no `recorded_at`, send a bad pose under the key 1, a good one for that point under 2, and the bad one under 1 again. It gets 201 and isn't stored, so the point has nothing open.
- **A driver beyond its table.** arm-6 with the elbow at 900000 and the wrist at 0 isn't flagged, though its table ends at 90000.
- **A misspelled search.** `status = "Open"` finds nothing, which looks like good news. `?status=open` is ignored and returns waived violations too, and `?units=degrees` gives millidegrees.
- **A long filter.** Three searches at once, each naming `status` 490 times, took Postgres's processes from 0.3 GB to 2 GB, with just two poses to search. Anyone with a role can do that to the shared database.
- **A label such as `MAR12`** is written to a sheet as it is, and a spreadsheet may take it for a date.

These aren't in the documents, and I don't count them as bugs:
- A sheet's row may have every cell in quotes, as in `"2.5","wrist","92.5","-75.0"`, in either unit. The ticket and README.md show none. It's the same CSV, but a spreadsheet that's set to read quoted cells as text won't see numbers. I had none to try.
- A ' can also go inside a text: the label `a,+b` is written as `a,'+b`.
- `GET ~/poses?sort=-violations.margin` is accepted, and puts poses with no violation first. `sort=-margin` is the one to use.

### What else I tried, and found right
- Degrees: halves, margins of 1, values around zero, empty ranges, the largest angles, and odd or repeated `unit`s.
- Input: some 50 odd filters, saved and run; names with quotes, braces, NULs and formulas; times at the ends of their range and finer than a millisecond; and a future time as it comes.
- Paging by one row, by the longest names, and while each page is waived or reopened.
- A stranger, a cell's key and quality staff on others' routes; a used invitation; a revoked key; and the last admin.
- Two servers, with retries under two keys, ten waivers at once and 1,000 teachings of one point.
- 4,000 retried poses across two kills and dropped database connections. Each was stored once.
- Twenty sheets of 10,000 rows at once, which kept no pose or other integrator waiting. With the widest names and reasons one takes 7 s, and 8 of the 20 got 504.
- Some twenty other searches among 100,000 poses with 300,000 violations, before or after 10,000 waivers. None took 3 s.
