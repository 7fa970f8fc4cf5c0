# Notes

## Rules that must always hold
1. A version's files only go public on the terms of the plan that they came with. Nothing of it enters a title's public folder before its embargo there, not even a temporary file.
2. Each version's lead gets all of its head start, counted from when it really published, however late that was.
3. A withdrawn story never appears again, even if it was withdrawn while the publisher was down. Once `withdraw` has exited with 0, the story is gone from every title that was asked for, whatever then happens to its record.
4. No damaged record, stuck command or full disk keeps `withdraw` from taking a story down.
5. A picture is only put up during its license, and comes down when that ends, even where it stands in for another.
6. A stand-in never appears where its story may not. Once the publisher has caught up, it never hides a picture that may be shown.
7. After downtime, what has expired comes down before anything goes up.
8. Whatever may be public does get published, whole, and its delay is reported.
9. No takedown or publication depends on anyone reading the reports.
10. While a story's record can be read, nothing is removed or replaced for it in a title that none of its plans has named.
11. Waiting for an update never takes the current version down.
12. A switch replaces the folder in one step, and the title never goes back, even after a crash.

## Other rules
- A withdrawal is final. To run the story after all, submit it under a new name.
- A withdrawal outlasts its record's damage, replacement or deletion, and `status` shows it whenever the record can be read, except that a dropped title only has a line while it has the story. After a `withdraw` with no `--title`, `submit` refuses the story as withdrawn for good, whatever its record's state. A withdrawal that an earlier release saved gets this protection from the next catch-up.
- With a damaged record, a disk with no room for data, or a lock that's stuck or can't be made, `withdraw` takes the story down within 15 s, prints its usual line and exits with 0. It names the trouble on standard error. A stuck command that goes on doesn't put the story up, and finishes its work in the other titles.
- `--title` takes a title of the plan or of its update, or a dropped one that still has the story. If the record is damaged it takes any title of the site, and leaves the others alone.
- With several `--title`s, each title gets its line once, in the order given. If any is refused, nothing changes. The rules for trouble apply to each title, and the 15 s are for the whole command.
- A link in public/ is reported for each story that has named that title, even if it has since been dropped. If the record is damaged, the story's marks say which those are, and if it has none, every link is reported. A new plan can't name a link.
- If not even an empty file can be stored in private/, `withdraw` takes down what it can, says that the withdrawal isn't saved in place of its usual line, and exits with 1. It does so even if the record could be saved, since that alone might not last.
- A story whose record is deleted is no longer managed: whatever is public stays, and `withdraw` doesn't know it.
- A version whose private copy is gone is reported at each look, even before its embargo, until no title could show it any more. If that's the update, the titles that haven't switched keep the current version.
- A story runs without a picture that isn't licensed and has no stand-in. Only the picture is held back or taken down, and the story's text isn't rewritten.
- If the title with the head start never publishes, because the story was withdrawn there or expired first, the others keep waiting. The publisher reports it, and a new plan without the head start frees them.
- Downtime counts toward a head start that has begun, since the story stays in its public folder meanwhile.
- A lead that comes down during its head start, as for a damaged record, another plan, an interrupted correction or a missing file, gets the whole length again from its return, and the others wait meanwhile. If it's withdrawn or expires there instead, the head start runs out by the clock.
- The clock is trusted. Set back, it takes a story down until its embargo, and brings back what had expired. If it was ahead when the lead published, the others wait out the head start from that wrong time.
- A period includes its start and not its end. A time needs its zone.
- If a crash loses the time of a publication, it counts from when the story is next found public. A head start can then be longer, but never shorter.
- A delay is counted from the title's embargo, even if the story was submitted after that. `status` keeps the delay of each first publication. A takedown's is only printed.
- A head start that `run` or `catch-up` saw run in full isn't given again after a later break. One that ended unseen, during downtime, is given again if the lead comes down for a damaged record first.
- The report of a first publication, or of an edition that expired unpublished, stays in the story's record if it can't be written at once, and a later look prints it. So a crash or a reader that falls behind may repeat one, but can't lose it. Other reports can be lost.
- An edition that expired without being published is reported once, apart from such repeats. One whose lead can no longer publish is reported at each look, until it has a new plan.
- The latest plan decides. What it no longer allows comes down at once, as when it adds a head start or moves an embargo into the future. A lead that's embargoed again gets a new head start.
- A correction replaces a public folder in one step. If it's interrupted, catch-up takes the old version down before it puts the new one up.
- A story's files are regular files directly in its folder. No name has a slash, an ASCII control character or a leading dot.
- While a story is being copied, a file whose permissions, owner or hard links change counts as changed.
- A new story can't take a name that's in use in any title. A later plan is refused in the same words, changing nothing, if it names a title for the first time and that has something of the name. A title's other files are left alone.
- Nothing under a story's name is reported in a title that none of its plans has named. A title that a plan drops still counts as named, and so does one that only a canceled update named. A record from before this was kept starts from its present plan.
- The titles that a story has named outlast its record. If that's replaced by an older copy, or deleted and made again, a title that it lacks counts as a dropped one.
- A story whose record can't be read comes down everywhere until it can, even in a title that it never named.
- While a story's lock is stuck or can't be made, nothing of it goes up. It still comes down where its saved record forbids it, as do its unlicensed pictures, under any name, within about 3 s under `run`, or after a 10 s wait in `catch-up`. The rest of a stuck correction's old version stays until that command goes on or is killed.
- A command that's frozen between its last look at the clock and the move can put up what has expired meanwhile. The next look takes it down.
- If the site is moved or replaced during a `submit`, `schedule`, `cancel`, `withdraw` or `catch-up`, that says so and exits with 1, so run it again. `run` looks every second, and before each title of each story, so it only takes over 5 s to exit if one title's work does, as on a disk that hangs.
- Expired files come down on a full disk. A publication that can't be saved is reported again at each retry, and its head start doesn't begin until it's saved.
- A submission or an update that fails before it's saved gives its space back. One that's killed leaves its copy until the story is next submitted or scheduled, and so does a version that's discarded just before a crash.
- A replaced edition that can't be deleted is logged, and kept as private/stories/STORY/leftover-N for you to remove.

### Stand-ins
- A picture can't be its own stand-in.
- Where a stand-in is a picture too and neither is licensed, the name is missing. The stand-in's own stand-in isn't used.
- When a license ends, the picture comes down with the other takedowns, and its stand-in goes up with the publications. So a full disk or a stuck lock can leave the name missing until it's over.
- When a license begins, the stand-in stays until the picture replaces it, and no takedown is reported.
- If the private copies can't be examined, nothing says whether a name holds a picture or its stand-in, so it comes down if either is unlicensed.

### Updates
- A title that only ever had the update doesn't say `; updated at`, since that was its first publication.
- A revision's number isn't used again after its update is canceled or replaced.
- `cancel` stays refused if the only title that showed the update has since been dropped from it. If that title is added again, it waits like any added title.
- `schedule` never switches a title, even if that's due. If a switch fails, the title gets what the current plan allows meanwhile.
- A title that has switched is no longer held back by the current plan's embargo or head start, even if `submit` changes them.
- A lead whose current version expires during its head start doesn't get it again by switching later, since it runs out by the clock. One that has run out that way isn't given again by `schedule` or `cancel`.
- A lead that can still show the update hasn't lost the current head start, so the others just wait. If each plan's lead can only wait for the other's, that's reported as needing a new plan.
- A current version that expired unpublished is reported, even if the title then gets the update.
- An update is the current plan from the moment that its last title switches, expires or is withdrawn, even if no publisher is running. Its head start still counts from when its lead showed the update.
- A switch outlasts the restoring of an older record that has the same update. The update's head start then begins again, and any other title that had switched is without the story meanwhile. A record from before the update was scheduled forgets it, switches included.
