# embargo
`embargo` is a Linux program for a media group that runs the same stories in several publications, which it calls *titles*. It keeps each story private until a title's *embargo*, the earliest time at which that title may show it, and then moves it into the folder that the title's web server shows. It takes the story down when that expires or is withdrawn, and takes each picture down when its license ends.

One title, the *lead*, may have a *head start*. The others then wait for that long after it has really published, however late it was. After downtime, the program takes down what has expired, publishes what's allowed by then, and reports the delays.

## Publish a story
Build the program with `stet release -o out/embargo`, and put out/ on your PATH. Then run this in an empty folder. It makes a *site*, which is the folder that holds all of the titles, and hands in a story with its *plan*, which says who may show what, and when.

```sh
embargo --site site init herald post

mkdir budget
echo '<h1>Budget</h1>' > budget/index.html
echo 'a picture' > budget/minister.jpg
cat > budget/plan.json <<END
{
  "story": "budget",
  "files": ["index.html"],
  "pictures": {
    "minister.jpg": {"from": "2020-01-01T00:00:00Z", "until": "2090-01-01T00:00:00Z"}
  },
  "titles": {
    "herald": {"embargo": "$(date -Iseconds -d '1 hour ago')"},
    "post": {"embargo": "$(date -Iseconds)", "expires": "2099-01-01T00:00:00Z"}
  },
  "head_start": {"title": "herald", "length": "2h"}
}
END

embargo --site site submit budget
embargo --site site catch-up
embargo --site site status
```

Apart from the times, it prints this:

    titles: herald, post
    budget: submitted revision 1
    2027-01-08T11:30:00Z herald/budget: published 1h0m0s after its embargo
    herald/budget: released; at 2027-01-08T11:30:00Z published 1h0m0s after its embargo
    post/budget: behind herald until 2027-01-08T13:30:00Z

The story is now in site/public/herald/budget. The Post's embargo has passed too, but it has to wait out the Herald's two hours. Leave `embargo --site site run` going, and it will publish there on time.

In a plan, `pictures`, `expires` and `head_start` are optional, and every time needs its zone. Only the files that the plan names are copied.

## Everyday use
Every command begins with `embargo --site FOLDER`.

| Command | What it does |
|-|-|
| `init TITLE...` | Makes the site, or adds titles to it. |
| `submit FOLDER` | Takes a private copy of a story, and gives that a number, its *revision*. |
| `schedule FOLDER` | Does the same for the story's next version, its *update*. |
| `cancel STORY` | Discards the update, unless a title has shown it. |
| `withdraw STORY [--title TITLE]...` | Takes the story down for good, in every title or in those given. |
| `catch-up` | Brings the public folders up to date once. |
| `run` | Catches up, and then follows the clock and new submissions until it's stopped. |
| `status [STORY]` | Says where each title stands, how late it published, and what's overdue. |

Reports go to standard output, and problems to standard error. A command exits with 1 after a problem, and with 2 for a wrong command line.

### Correct a story
To change a story's files or its plan, submit it again. The titles that show it get the correction at once, and whatever the new plan doesn't allow comes down.

### Update a story at a set time
To replace a live story at a later embargo, write the next version in a folder of its own, and `schedule` that. Its plan has to name every title of the current one. Schedule it again to change it.

Each title *switches* to the update in one step, once both plans' embargoes there have passed and neither head start holds it back. Until then it follows the current plan, and `submit` corrects just that. Afterward it follows the update, and never goes back. Where the update expires, the story comes down, whichever version is showing. Once no title is waiting for the update, that becomes the current version.

### Show a stand-in for an unlicensed picture
A picture is left out before its license begins and after it ends. To show another of the folder's files under its name at those times, make that its *stand-in*:

    "minister.jpg": {"from": "...", "until": "...", "stand_in": "logo.jpg"}

Pictures may share a stand-in. It's only public under its own name if the plan lists it.

### Withdraw a story
`withdraw` takes a story down at once, with any update, whether or not `run` is going. If it exits with 0, the story is gone from the titles that you asked for. If it exits with 1, mend the problem that it names, and run it again. A withdrawal is final, so to publish the story after all, submit it under a new name.

## Set up a real site
- Serve each title from site/public/TITLE. A title may keep its own pages there too.
- Have a service manager keep `run` going. At boot, wait for the clock to be set (`After=time-sync.target` in systemd), and run `catch-up` before the web servers start.
- Keep the site on one local mount, and run every command as one user, whose umask lets the web servers read. `init` closes site/private to everyone else.
- Back up all of site/private.
- To upgrade, stop all of the earlier release's commands, and then run `catch-up`.

## Recover from trouble
Each story has a *record*, site/private/records/STORY.json, which holds its plans and what has happened to it. Commands take turns to change that, by the story's *lock*, so one that's stuck can hold up the others.

Each withdrawal, and each title that a story has named, also has a *mark*. That's an empty file in site/private, named withdrawn.\* or named.\*, which holds even if the record is lost. Never delete a mark, even when you restore a backup.

- **After a crash or downtime,** start `run` or run `catch-up`. Nothing else is needed.
- **If one story has a problem,** `run` logs it, carries on with the others, and tries again every 2 s.
- **If a record is damaged,** its story comes down in every title. Restore the record, or delete it and submit the story again, and then catch up.
- **If a restored record's files are gone,** as after a later correction, the story stays down, and `catch-up` names it until you submit it again. If they're the update's files, schedule that again or cancel it.
- **If the site is moved or replaced** while a command is changing it, that command says so and exits with 1. Start it again.
- **If a story has to come down meanwhile,** `withdraw` works despite a damaged record, a full disk or a stuck command.

## Limits
### When you edit stories
- A folder that's half saved when `submit` or `schedule` starts, such as new text beside the old plan, is taken as it is. Finish saving first.
- A correction that's submitted from inside the story's public folder takes the story down there until the next catch-up, and a catch-up can't replace that folder from inside it either. Run commands from outside public/.
- A correction that ends after the last title has switched replaces the update. Check `status` before you correct a story that's about to switch. If you were too late, submit the update's folder.
- An update that has already expired in every title takes the live story down, and can't be canceled. Check its dates first, and keep the live version's folder so that you can submit it again.
- A version that expires at its update's embargo comes down before the switch, which leaves a gap. Leave out its `expires`, or set that well after the switch is due.
- If a lead expired during its head start, a correction that extends its run takes the other titles down for a new one. Leave `head_start` out of that correction.
- If the lead is withdrawn or expires before it publishes, the others keep waiting. Submit a plan without the head start.
- A picture's name is left empty while both it and its stand-in are unlicensed. Use a stand-in that needs no license.

### When you run the site
- Nothing expires unless `run` or `catch-up` is running. `run` exits with 1 if it can't watch site/private, as when inotify's limits are used up, so watch its log, and raise those if need be.
- A cache that goes by dates can miss a stand-in or a switch, since a public file is dated by its submission. Have the web servers ignore `If-Modified-Since` for stories, or purge the caches after each change.
- The clock is trusted. One that's behind when the lead publishes shortens the head start. One that's ahead publishes early, and can switch to an update and delete the live version's copy. Keep it right, and after such a switch, submit and schedule both versions again.
- A submission under a strict umask is published in files that the web servers can't read, and a title folder's setgid group isn't passed on. Submit it again under a umask such as 022.
- While a command is stuck on a story, nothing of that story goes up, not even a stand-in or a newly licensed picture. A picture that a stuck correction drops can outstay its license. Kill the command, and catch up.
- Very large jobs delay other stories. In trials, 1,000 licenses that ended together cost 4 s, and 500 pictures in 200 titles cost 13 s. Keep such times away from an urgent embargo.
- A stand-in needs a hard link for each picture in each title. Past the file system's limit (65,000 on ext4), the remaining titles fail with "the path or the operation is invalid". Give some of the pictures a copy under another name.
- An earlier release takes newer records for damaged ones, so don't go back to one.

### When you change the site by hand
- `run` doesn't notice changes in public/. Run `catch-up` after you deploy or restore a title's folder.
- Overwriting a public file changes it in every title, and nothing notices, since they're all hard links to the private copy. Submit a correction instead, which also repairs that.
- A story doesn't follow a title's folder that has been renamed. It doesn't expire there, and `withdraw` can exit with 0 and leave it up. Rename the folder back, or else delete its stories by hand and submit them with the new title.
- No symbolic link is followed. If a title's folder is replaced by one, stories can't come down there, and `withdraw` and `catch-up` say so. Put the folder back, and catch up.
- A title's own page is deleted if it has a story's name, and either one of the story's plans has ever named that title or its record is damaged. Keep the names of pages and stories apart.
- A record that's copied under another name in private/records counts as a damaged one, so any title's page of that name is deleted. Keep copies somewhere else.
- A story whose record is deleted stays up, with its pictures, and no command knows it. Restore the record, or delete the story's public folders by hand.
- A record from before an update was scheduled forgets the update, and can take a title back to the old version. Schedule the update again after you restore one.
- A backup from an earlier release, whose record has no `stored_in`, can't tell apart two of that release's submissions with the same revision. Submit the story again rather than rely on it.

## What's proved and what's only tested
The compiler proves the rules below for every input. They're about which calls the program makes, and in what order, going by the story's record and the last look at the clock. They trust the clock and the system's locks, renames and syncs. Where something is "removed", what's proved is that the system was asked to remove it.

**Embargoes.** A version is only moved into a title if its embargo there has passed, it hasn't expired or been withdrawn there, and any other title's head start has run in full. Its folder is put together in private, from just the files that are allowed. It's only tested that this is the folder that moves, to the right place, and that its files are the ones that were submitted with the plan.

**Head starts.** A publication is timed after the story was made or found public. A correction keeps that time, unless it drops the title or embargoes it again. If the lead is noted as down before it has had its head start, the others wait until it has been back for the whole length, unless the story has expired or been withdrawn there. Noticing and remembering such a break, and finding a publication that a crash left unrecorded, are only tested.

**Pictures.** No unlicensed picture is put up under any name. A stand-in only goes up where its story may, and never in place of a licensed picture. That a catch-up replaces a stand-in once the license begins is only tested.

**Updates.** A title only switches once the current plan's embargo and head start are over too. Until then the current version is allowed there on its own terms, unless the update has expired there. It's never moved into a title that's known to have switched. It's only tested that a switch has no gap, that one that fails leaves the story up, and that one that wasn't saved is found.

**Withdrawals.** `withdraw` only succeeds after saving a mark that covers each title that was asked for, and then a takedown. Once it has accepted the names, it tries that takedown whatever fails. Nothing undoes a withdrawal in a record, and the program looks for a mark again before each move into public. It's only tested that a mark lasts and is read back, that a stuck command can't put the story back, and that `withdraw` ends within 15 s.

**Takedowns.** `catch-up` and `run` try the takedown of every story that's due before they publish anything, and at the start every story is due. With the story's lock and record, a takedown tries each title that its plans have named, whatever fails in the others. If it succeeds, it has removed all that it found and that wasn't allowed, though a stand-in may stay until its picture replaces it. Finding the titles and their files is only tested, as is what comes down after a failure, without the lock or for a damaged record.

**What's left alone.** While a story's record can be read, nothing is removed that's allowed and was found to be of the latest revision. Nor is anything removed in a title that no plan has named, unless that title was found to have the story's mark or a later revision of it. That just the named titles are marked, and telling a later revision from a title's own page, are only tested.

`stet prove --list-claims` lists these claims, and some smaller ones. Everything else is only tested. That includes that what may be public does get published, and on time, that changes survive a power cut, what the reports say, and that the rules hold when nobody reads them. The tests run the whole program on a simulated machine, with kills, power cuts, failing disks, lost records and commands that are stuck or run at once, and compare it with a plain model. The scripts in test/ try the built program on a real disk and clock.

## Work on the code
Check a change with `stet prove --thorough`, and then `stet test --thorough --scripts`. SPEC.md is the owner's brief, and NOTES.md has the rules that a change has to keep.

| In src/ | What it has |
|-|-|
| main.stet | The command line, and the claims about the whole program |
| desk.stet, withdrawals.stet, status.stet | `submit`, `schedule` and `cancel`; `withdraw`; and `status` |
| publisher.stet, agenda.stet | `catch-up` and `run`, and which story they look at next |
| plans.stet, versions.stet, stories.stet, stories/ | The rules, which touch no files. Begin with stories/verdicts.stet |
| takedowns.stet, takedowns/ | The four kinds of takedown, and which runs when |
| editions.stet | Publishing, correcting and switching one story |
| recovery.stet | Bringing a record up to date with what's public |
| records.stet, drafts.stet | A record under its story's lock, and an editor's folder as it was read |
| site.stet, site/ | The folders, locks and marks, and every write |
| report.stet, delays.stet, output.stet, backlog.stet | Wording the reports, keeping them, and writing them without waiting |
| names.stet, failures.stet | What a name may be, and going on after a failure |

The tests share the helpers in src/newsroom.tests, src/samples.tests and src/troubles.tests, and the scripts share test/newsroom.py.
