# Notes

## Open questions
- **What holds beyond a table's first or last breakpoint?** The spec doesn't say. The nearest breakpoint's limits hold there: they aren't extrapolated, and the driving joint isn't flagged for it.
- **Has a joint a range of its own, apart from the tables?** The spec gives only tables, so a joint that no table limits is never flagged. A table with one breakpoint gives a joint a fixed range.
- **May several tables limit one joint?** Yes, and the joint has to be within all of them.
- **What if no whole angle is left?** Rounding inwards, or two tables that disagree, can put the lower limit above the upper. Every angle is then flagged, since none is within the exact limits.

## Rules that must always hold
1. A model is refused unless each table's driving angles strictly increase and every lower limit is at most its upper limit.
2. At a breakpoint the limit is exactly the table's value.
3. Between breakpoints a limit lies between its neighbours' values, and rounding only ever narrows the range.
4. A pose is flagged exactly when some joint is outside the range worked out from that pose's own angles.
5. An integrator sees only its own customers' cells. Its counts, pages and sheets never reflect another integrator's poses.
6. A controller's key submits poses for its own cell and does nothing else, and stops when it's revoked.
7. A pose that was accepted is kept with all of its violations, and a retry doesn't record it twice.
