# Notes

## Rules that must always hold
1. A model is refused unless each table's driving angles strictly increase and every lower limit is at most its upper limit.
2. At a breakpoint a limit is exactly the table's value. Between breakpoints it lies between its neighbours' values, and rounding only ever narrows the range.
3. A pose is flagged exactly when some joint is outside the range worked out from that pose's own angles. Its margin is its worst violation's, and no joint has two.
4. A pose that was accepted is kept with its flag, its margin and all of its violations, and no later teaching or decision changes them.
5. A retry under the same idempotency key doesn't record a pose twice.
6. A violation is open unless its own point has been taught later, or a person's waiver of that joint at those very angles still stands. No decision is lost or altered.
7. An integrator sees only its own customers' cells. Another integrator's poses and decisions never show in its answers or affect them, and that includes counts, pages, sheets and refusals.
8. A controller's key submits poses for its own cell and does nothing else, and submits none once a revocation of it has succeeded. A refused revocation changes nothing, and tells nothing of another integrator's keys.
9. Slow searches never keep a pose waiting for a connection, and one integrator's never keep another's waiting for a turn.
10. For any date, each pose matches exactly one of `<`, `=` and `>`, according to its own day in UTC.
11. A sheet in degrees has the same violations, in the same order, as that sheet in millidegrees. It never shows a margin that's smaller than the real one, or a tenth of a degree or more larger.

## Other rules
These add to what SPEC.md and README.md say.

### Models and poses
- Angles and limits are within ±1,000,000,000 millidegrees. A joint that's exactly on its limit is within it.
- A joint has to be within all of its tables, and one that has none is never flagged. A table with one breakpoint gives a joint a fixed range.
- Rounding inwards, or two tables that disagree, can leave a joint's range empty. Every angle is then flagged, and its margin is from the limit that it's furthest past.
- A model has 1 to 100 joints, and its request at most 1 MiB. Any other request has at most 64 KiB.
- A model can't be changed, so a revision is a new model. One that has poses can't be deleted (409).
- A cell may submit poses for any of its integrator's models.
- A stored pose lists its worst violation first, unlike the reply to its controller.
- A pose's `recorded_at` is in the years 1 to 9999, and is the time that it arrived if it's left out.
- Poses, cells and integrators can't be deleted, and there's no quota.

### Retries
- A retry gets the first reply, however late it comes, however its JSON is laid out and whichever of the cell's keys sends it. To record an identical pose again, a controller has to send a new idempotency key, or none.
- A controller's key that has used an idempotency key in the last day gets 409 for any other pose under it. An empty idempotency key gets 400.

### Decisions
- A decision still counts after its maker leaves, and keeps their name.
- A superseded violation has no `waived_by` or `waiver_reason`, though its pose still lists the decisions that cover it.

### Names
- A name or a label has 1 to 100 characters, isn't blank and has no character below a space. A decision's reason is like a name, with up to 500 characters. Names are compared exactly, apart from accounts', which ignore case.
- A model's or a saved search's name is unique in its integrator, and a cell's for its customer. A customer is just a name on its cells.
- Renaming a cell or its customer renames it in its earlier poses too.

### People and keys
- An account reaches nothing until it has a role, and may have roles at several integrators. The operator has none unless one is given.
- There's no password reset: someone who forgets theirs opens a new account and is invited again. An integrator should therefore have two admins.
- An invitation works once, for whoever has its code, for a week, and only while its sender is an admin.
- An integrator's last admin can't be removed or demoted (409).
- A cell's key goes on working after its maker leaves.
- Revoking a key that the named cell doesn't have gets the same 404 whether it's another cell's, another integrator's, already revoked or unknown. But a revocation that's repeated under its own idempotency key within a day gets 204 again.

### Searches and sheets
- A page has at most 200 poses or violations, or 100 of anything else.
- Statuses sort by their names: open, superseded, waived.
- A date in a filter is in the years 1 to 9999. It only stands for a whole day beside `recorded_at`, and is midnight if it's compared with a time that's written out.
- Saved searches are shared: anyone at the integrator may run or delete them. One that couldn't be run isn't saved.
- A sheet always has the worst matches first, whatever order its saved search has.
- In degrees, a range with no whole tenth in it shows as empty, with its lower limit above its upper.
- In degrees, an angle that's halfway between tenths is rounded away from zero. Any angle is at least 0.1 past the shown limit that it broke, or broke by more.
- Each server runs 3 of an integrator's searches and sheets at once, and 8 in all. The rest wait their turn.
