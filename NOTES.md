# Notes

## Open questions
- **What holds beyond a table's first or last breakpoint?** The spec doesn't say. The nearest breakpoint's limits hold there: they aren't extrapolated, and the driving joint isn't flagged for it.
- **Has a joint a range of its own, apart from the tables?** The spec gives only tables, so a joint that no table limits is never flagged. A table with one breakpoint gives a joint a fixed range.
- **May several tables limit one joint?** Yes, and the joint has to be within all of them.
- **What if no whole angle is left?** Rounding inwards, or two tables that disagree, can put the lower limit above the upper. Every angle is then flagged, since none is within the exact limits.
- **Who adds integrators and people?** The operator adds an integrator with its first admin, and admins invite the rest. No mail is sent, so there's no password reset: someone who forgets theirs opens a new account and is invited again. An integrator should therefore have two admins.
- **How long does an idempotency key last?** For a pose, as long as the pose, so that rule 7 holds after an outage or a change of the cell's key. A controller that means to record an identical pose again has to send a new idempotency key, or none. One whose keys are a counter that restarts, and that sends no `recorded_at`, is told 201 for a repeated pose that isn't stored again. The alternative is to forget keys after some time, and record a later retry twice.
- **Should a sheet protect names that look like dates?** A label such as `MAR12`, `DEC-1` or `10 AM` is written as it is, so a spreadsheet may show it as a date or a time. The alternative is a visible ' before every name that has a digit, such as `'arm-6`.
- **Should an unknown query parameter be refused?** It's ignored, so `?joint=elbow` in place of `?filter=joint = "elbow"` returns every violation. Refusing it would also refuse what proxies and tools add to a link.
- **How long are poses kept?** For ever. Poses, cells and integrators can't be deleted, and there's no quota, since only integrators that the operator added can store anything.

## Rules that must always hold
1. A model is refused unless each table's driving angles strictly increase and every lower limit is at most its upper limit.
2. At a breakpoint the limit is exactly the table's value.
3. Between breakpoints a limit lies between its neighbours' values, and rounding only ever narrows the range.
4. A pose is flagged exactly when some joint is outside the range worked out from that pose's own angles. Its margin is its worst violation's, and no joint has two.
5. An integrator sees only its own customers' cells. Its counts, pages, sheets and refusals never reflect another integrator's poses.
6. A controller's key submits poses for its own cell and does nothing else, and stops when it's revoked.
7. A pose that was accepted is kept with all of its violations, and a retry under the same idempotency key doesn't record it twice.
8. Slow searches never keep a pose waiting for a connection, and one integrator's never keep another's waiting for a turn.

## Other rules
- Angles and limits are within ±1,000,000,000 millidegrees. A joint that's exactly on its limit is within it.
- A model has 1 to 100 joints, and its request at most 1 MiB. Any other request has at most 64 KiB.
- A model can't be changed, so a revision is a new model. One that has poses can't be deleted (409).
- A pose has an angle for each of its model's joints, and no others. A cell may submit poses for any of its integrator's models.
- The reply to a pose lists its violations in the order of the model's joints, and a stored pose lists the worst first.
- If a joint's range is empty, its margin is from the limit that it's furthest past.
- A retry is the same pose from the same cell under the same idempotency key. It gets the first reply, however late it comes, however its JSON is laid out and whichever of the cell's keys sends it. But a controller's key that has used an idempotency key in the last day gets 409 for any other pose under it. An empty idempotency key gets 400.
- A pose's `recorded_at` is in the years 1 to 9999, and is the time that it arrived if it's left out.
- A name or a label has 1 to 100 characters, isn't blank and has no character below a space. Names are compared exactly, apart from accounts', which ignore case.
- A model's or a saved search's name is unique in its integrator, and a cell's for its customer. A customer is just a name on its cells.
- Renaming a cell or its customer renames it in its earlier poses too.
- Anyone may open an account, which reaches nothing until it has a role. An account may have roles at several integrators. The operator has none unless one is given.
- An invitation works once, for whoever has its code, for a week, and only while its sender is an admin.
- An integrator's last admin can't be removed or demoted (409).
- A cell's key goes on working after its maker leaves. Revoking a key that the cell doesn't have does nothing, and gets 204.
- Saved searches are shared: anyone at the integrator may run or delete them. One that couldn't be run isn't saved.
- A sheet always has the worst matches first, whatever order its saved search has. Text that a spreadsheet would run as a formula, or change as a number, gets a ' before it.
- A page has at most 200 poses or violations, or 100 of anything else.
- Each server runs 3 of an integrator's searches and sheets at once, and 8 in all. The rest wait their turn. One that takes over 30 seconds, counting that wait, gets 504.
