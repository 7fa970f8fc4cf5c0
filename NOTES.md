# Notes

## Rules that must always hold
1. A version's files only go public on the terms of the plan that they came with. Nothing of it enters a title's public folder before its embargo there, not even a temporary file.
2. Each version's lead gets all of its head start, counted from when it really published, however late that was.
3. A withdrawn story never appears again, even if it was withdrawn while the publisher was down. Once `withdraw` has exited with 0, the story is gone from every title that was asked for, whatever then happens to its record.
4. No damaged record, stuck command or full disk keeps `withdraw` from taking a story down.
5. A picture is only put up during its license, and comes down when that ends, even where it stands in for another.
6. A stand-in never appears where its story may not. Once the publisher has caught up, it never hides a picture that may be shown.
7. After downtime, what has expired comes down before anything goes up.
8. Whatever may be public does get published, whole, and its delay is reported.
9. No takedown or publication depends on anyone reading the reports.
10. While a story's record can be read, nothing is removed or replaced for it in a title that none of its plans has named.
11. Waiting for an update never takes the current version down.
12. A switch replaces the folder in one step, and the title never goes back, even after a crash.

## Other rules
### Submissions
- A story's files are regular files directly in its folder. No name has a slash, an ASCII control character or a leading dot. A period includes its start and not its end.
- If the plan or a file that it names changes during the copy, even in its permissions, owner or hard links, the story is either stored as it was when the plan was read, or refused with that file's name.
- A new story can't take a name that's in use in any title. A later plan is refused in the same words, changing nothing, if it names a title for the first time and that has something of the name. No plan can name a link.
- A correction replaces a public folder in one step. If it's interrupted, catch-up takes the old version down before it puts the new one up.
- A submission that fails before it's saved gives its space back. One that's killed leaves its copy until the story is next submitted or scheduled, and so does a version that's discarded just before a crash.

### Head starts and the clock
- Downtime counts toward a head start that has begun. If a crash loses the time of a publication, it counts from when the story is next found public.
- A lead that comes down during its head start gets the whole length again from its return, and the others wait meanwhile. So does a lead that's embargoed again.
- If the lead is withdrawn or expires instead, its head start runs out by the clock. A later switch doesn't begin it again, and once it has run out, nor does `schedule` or `cancel`.
- A head start that `run` or `catch-up` saw run in full isn't given again after a later break. One that ended unseen is given again if the lead comes down for a damaged record first.
- A clock that's set back takes a story down until its embargo, and brings back what had expired. If it was ahead when the lead published, the others wait out the head start from that wrong time.
- A command that's frozen between its last look at the clock and the move can put up what has expired meanwhile. The next look takes it down.

### Pictures
- A story runs without an unlicensed picture, and its text isn't rewritten.
- A picture can't be its own stand-in, and a stand-in's own stand-in isn't used. Each version uses its own stand-ins.
- When a license ends, the picture comes down with the other takedowns, and its stand-in goes up with the publications. So the name is missing for a moment, or for as long as the disk is full. When a license begins, the stand-in stays until the picture replaces it, and no takedown is reported. `status` says OVERDUE until each change is made.
- If the private copies can't be examined, a name comes down if either its picture or its stand-in is unlicensed.

### Updates
- `schedule` never switches a title, even if that's due. If a switch fails, the title gets what the current plan allows meanwhile.
- A title that the update adds waits out the current head start too. One that has switched is no longer held back by the current plan, even if `submit` changes that.
- A lead that can still show the update hasn't lost the current head start, so the others just wait. If each plan's lead can only wait for the other's, that's reported as needing a new plan.
- `cancel` stays refused if the only title that showed the update has since been dropped from it. If that title is added again, it waits like any added title.
- A switch outlasts the restoring of an older record that has the same update. The update's head start then begins again, and any other title that had switched is without the story meanwhile.
- A revision isn't given out again after its update is canceled or replaced.
- An update is the current version from the moment that its last title switches, expires or is withdrawn, even if no publisher is running. Its head start still counts from when its lead showed the update. `status` then adds `; updated at TIME` for each title that had an earlier version.

### Withdrawals
- `--title` takes a title of the plan or of its update, or a dropped one that still has the story. If the record is damaged it takes any title of the site, and leaves the others alone. Each title gets its line once, in the order given, and if any is refused, nothing changes.
- With a damaged record, a disk with no room for data, or a lock that's stuck or can't be made, the whole command takes under 15 s. It names the trouble on standard error, prints its usual lines and exits with 0. It also exits with 0 if the only trouble is in a title that wasn't asked for.
- If not even a mark can be stored, `withdraw` takes down what it can, says that the withdrawal isn't saved in place of its usual line, and exits with 1, even if the record could be saved.
- `status` shows a withdrawal whenever the record can be read, except that a dropped title only has a line while it has the story. After a `withdraw` with no `--title`, `submit` refuses the story, whatever its record's state.
- A catch-up makes the marks for withdrawals and titles that an earlier release only saved in records.

### Titles
- A title counts as named for good, even if a plan drops it or only a canceled update named it. If the record is replaced by an older copy, or deleted and made again, a title that it lacks counts as a dropped one. A record from before this was kept starts from its present plan.
- Nothing under a story's name is reported in a title that none of its plans has named.
- A link in public/ is reported for each story that has named that title, and a withdrawal there is saved all the same. If the record is damaged, the story's marks say which titles those are, and if it has none, every link is reported.

### Reports
- A delay is counted from the title's embargo, even if the story was submitted after that. `status` keeps the delay of each first publication. A takedown's is only printed.
- A version that expired unpublished in a title is reported once, even if the title then gets the update. A title whose lead can no longer publish is reported at each look, until it has a new plan.
- The report of a first publication, or of a version that expired unpublished, stays in the record until it can be written. So a crash or a slow reader may repeat one, but can't lose it. Other reports can be lost.
- Up to 4 MB of reports are kept for a slow reader, and a command only waits for it once the work is done (`run`, when it's stopped, for 2 s). If any are lost, the command finishes its work, says so and exits with 1.

### Trouble
- A version whose private copy is gone is reported at each look, even before its embargo, until no title could show it any more.
- While a story's lock is stuck or can't be made, nothing of it goes up. What its saved record forbids still comes down, within about 3 s under `run`, or after a 10 s wait in `catch-up`. The rest of a stuck correction's old version stays until that command goes on or is killed.
- Expired files come down on a full disk. A publication that can't be saved is reported again at each retry, and its head start doesn't begin until it's saved.
- A replaced public folder that can't be deleted is logged, and kept as private/stories/STORY/leftover-N for the user to remove.
- `run` exits within 5 s of its site being moved or replaced, unless one title's work takes longer, as on a disk that hangs. If it can't watch the site, it catches up once before it exits.
- A repeated `--site` is a wrong command line.
