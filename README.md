# embargo
Releases and withdraws stories that several titles share, on Linux. Each title has its own embargo, pictures have license periods, and one title may have a head start. After downtime it takes down what has expired, publishes what's allowed by then, and reports the delays.

## Try it
Build it with `stet release -o out/embargo`, and put out/ on your PATH. Then, in an empty folder:

```sh
embargo --site site init herald post

mkdir budget
echo '<h1>Budget</h1>' > budget/index.html
echo 'a picture' > budget/minister.jpg
cat > budget/plan.json <<END
{
  "story": "budget",
  "files": ["index.html"],
  "pictures": {
    "minister.jpg": {"from": "2027-01-01T00:00:00Z", "until": "2030-01-01T00:00:00Z"}
  },
  "titles": {
    "herald": {"embargo": "2027-01-07T06:00:00Z"},
    "post": {"embargo": "2027-01-07T09:00:00+01:00", "expires": "2035-01-01T00:00:00Z"}
  },
  "head_start": {"title": "herald", "length": "2h"}
}
END

embargo --site site submit budget
embargo --site site catch-up
embargo --site site status
```

Both embargoes have passed, but the story is only in site/public/herald/budget. The Post has to wait two hours from now:

    herald/budget: released; at 2027-01-07T11:30:00Z published 5h30m0s after its embargo
    post/budget: behind herald until 2027-01-07T13:30:00Z

In a plan, `pictures`, `expires` and `head_start` are optional. Only the files that it names are copied.

If the plan or one of those files changes during the copy, `submit` and `schedule` either store the story as it was when its plan was read, or name the file that changed, store nothing and exit with 1. But they can't recognize a folder that's already half saved when they start, such as new text beside the old plan, so finish saving first.

## Commands
| Command | What it does |
|-|-|
| `init TITLE...` | Makes the site, or adds titles to it |
| `submit FOLDER` | Takes a private copy of a story. Submit it again to correct it or change its terms |
| `schedule FOLDER` | Takes a private copy of a story's next version, its update. Schedule it again to replace that |
| `cancel STORY` | Discards the update, unless a title has shown it |
| `withdraw STORY [--title TITLE]...` | Takes it down in every title, or in each one that's given, with any update, at once and for good, whether or not the publisher is running, and despite a damaged record, a full disk or a stuck command |
| `run` | The publisher. It catches up, and then follows the clock and new submissions until it's stopped |
| `catch-up` | Catches up once, and exits |
| `status [STORY]` | Says where each title stands, how late it published, and what's overdue |

A story only touches the titles that one of its plans has named, so any other title may have its own page of that name. There's one exception: a story whose record can't be read may still come down in every title, and such a page goes with it.

Reports go to standard output, and problems to standard error. A command exits with 1 after a problem, and with 2 for a wrong command line, such as one that repeats `--site`. But `withdraw` exits with 0 if it only had to go on without the story's record or lock, or if the problem was in a title that you didn't ask for. If it can't store even an empty file, it takes down what it can, says that the withdrawal isn't saved and exits with 1, so run it again after the repair. `run` logs a story's problem, carries on with the others, and retries every 2 s.

No takedown or publication waits for whoever reads the reports. Up to 4 MB of them are kept for a slow reader, and a command only waits for it once the work is done (`run`, when it's stopped, for 2 s). If any are lost, as to a closed pipe, the command finishes its work, says so and exits with 1.

## Updating a live story
An update's folder is like any other, and its plan has to name every title of the current one. `run` or `catch-up` switches each title in one step, once both plans' embargoes there have passed and neither head start holds it back. Until then the title follows the current plan, and `submit` corrects just that. Afterward it follows the update, and never goes back. Where the update expires, the story comes down, whichever version it's showing.

    post/budget: released; at 2027-01-07T07:00:00Z published 0s after its embargo
    herald/budget update: released; at 2027-01-07T12:30:00Z published 0s after its embargo
    post/budget update: behind herald until 2027-01-07T14:30:00Z

A current version that expires at its update's embargo comes down first, which leaves the title without the story until it switches. To avoid that gap, leave `expires` out of the current plan, or set it well after the switch is due, allowing for head starts and downtime. It no longer applies once the title has switched.

Once no title is waiting for it, the update becomes the current plan. `status` then adds `; updated at TIME` to each title that had an earlier version.

## Stand-ins
A picture may name another file in the story's folder as its stand-in, and pictures may share one:

    "minister.jpg": {"from": "...", "until": "...", "stand_in": "logo.jpg"}

Wherever the story is public, minister.jpg then holds the logo's bytes before its license begins and after it ends. `run` and `catch-up` make each change, and `status` says OVERDUE until then. The name may be missing for a moment meanwhile.

    2027-04-01T00:00:00Z herald/budget: took down minister.jpg 0s after its license ended
    2027-04-01T00:00:00Z herald/budget: put up minister.jpg (stand-in)

The logo is only public under its own name if the plan lists it. If it's listed as a picture, it only stands in during its own license. Each version uses its own stand-ins, and a correction may add, change or remove them.

## Running it for real
- Serve each title from site/public/TITLE. Nothing comes down while no publisher runs, so at boot, run `catch-up` before the web servers start, and have a service manager keep `run` going. If it can't watch site/private and its records, as when inotify's limits are used up, it catches up once and exits with 1.
- If the site's path no longer leads to the folder that `run` started with, as when a backup is put in its place, `run` says so and exits with 1 within 5 s, so that it's restarted there.
- It trusts the system's clock, so start it after that's been set (`After=time-sync.target` in systemd).
- Run every command as one user, whose umask lets the web servers read. `init` makes site/private closed to everyone else.
- Keep the site on one local mount. A story's folder is put together in private, from hard links, and moved into public by one rename. A stand-in has a link for each of its story's pictures that uses it, in each title. Past the file system's limit (65,000 on ext4), publishing that story fails in the remaining titles, so give some of its pictures a copy under another name.
- No link is followed. If a title's folder is replaced by one, its stories can't come down there, so `withdraw` and `catch-up` name it and exit with 1. The withdrawal is saved all the same, and a catch-up finishes it once the folder is back.
- Each withdrawal has a mark, which is an empty file named site/private/withdrawn.STORY.DIGEST. It holds whatever happens to the story's record. Each title that a story has named has one too, site/private/named.STORY.DIGEST. So back the marks up, and never delete one, even when you restore a backup.
- A record that's restored from a backup only shows its own versions' files. If they're gone, as after a later correction, the story stays down, and `catch-up` names it and exits with 1 until you submit it again, or schedule it if it's the update that's gone. A backup from an earlier release, which has no `stored_in`, can't publish anything submitted since the upgrade. But it can't tell apart two submissions from before it that had the same revision number.
- To upgrade, stop all of the earlier release's commands, and then run `catch-up`, which marks its withdrawals and titles. Don't go back: an earlier release takes newer records for damaged ones.

## What's proved
The proofs are about which calls the program makes, and in what order. They trust the clock and the system's locks, renames and syncs. Each rule holds by the story's record and the last look at the clock.

The rules share three gaps, which are only tested.
- **That a version's private files are the ones that were submitted with its plan.** What's proved is that `submit` and `schedule` only give a record a plan together with the folder that they've just stored for it. Noticing a change during the copy, and that no other plan gets that folder, whose name is random, are only tested.
- **Finding the site's titles, and what their folders hold.** That includes noticing a link, or a site that has been replaced. If a title's folder is renamed, `withdraw` can succeed and leave the story under the new name.
- **That a removal that fails is noticed.** Where a rule says that something has been removed, what's proved is that the system was asked to remove it.

**Publishing**
- A story's folder is only moved into a title if the title's embargo has passed, the story hasn't expired or been withdrawn there, and any other title's head start has run in full. That goes for each version by its own plan.
- Once the folder has been put together, the program looks again for a withdrawal's mark, and only moves the folder if it finds none.
- The folder starts empty, and gets exactly that version's files, its licensed pictures, and the stand-ins for its other pictures. A stand-in that's itself an unlicensed picture is left out. That it's this folder that moves, and to the right place, is only tested.

**Stand-ins**
- In a folder that's moved into a title, a licensed picture's name holds that picture, and never its stand-in. That a catch-up replaces a stand-in that's already there is only tested.
- A stand-in is only put up where its story may be shown, and only under a name that the plan lists.
- No unlicensed picture is put up under any name. A takedown that succeeds has removed each name that it found to hold one.

**Updates**
- An update isn't moved into a title before its embargo there. The current plan's embargo and head start have to be over too. A title that the update adds also waits out that head start.
- The current version is never moved into a title that has switched, or where the update has expired. The record keeps a switch until the title is dropped or the update becomes the current plan. Before anything is put in a title, the program looks for a switch that wasn't saved. Finding it is only tested.
- Until a title switches, the current version is allowed there on its own terms. A `schedule`, a `cancel` or another title's switch doesn't take that away, unless the update has expired there. That a failed switch leaves it in place, and that a switch has no gap, are only tested.
- An update only counts as published in a title that has switched, so showing the current version doesn't use up the update's head start.
- The update names every title of the current plan, and a correction leaves it unchanged. It only becomes the current plan once each title has switched, or the update has expired or been withdrawn there. That this happens promptly, and which plans are refused, are only tested.

**Records and withdrawals**
- A record is loaded, acted on and saved under its story's lock, and a new story's record is only made if none was found. If the lock can't be had, the record is only used to take down what it forbids.
- `withdraw` only succeeds if saving its mark has succeeded, for each title that it's given, and then a takedown. It tries to save every mark before it waits for the lock, and that wait has a limit. Once it has accepted the story and the titles, it tries the takedown whatever fails. That it gets every title on the command line, that it does succeed within 15 s, and that a mark lasts and is read back, are only tested.
- If `withdraw` has to go on without the record or the lock, it removes the story only from the titles that it's withdrawn from. If it succeeds, it has done so in each of those that it found, after discarding any folder that was about to move there. That a stuck command then can't put the story up is only tested.
- No publication, correction or later withdrawal undoes a withdrawal in a record.
- The program tries to sync the records before anything comes down, and tries the removal even if that fails. That a takedown then survives a power cut is only tested.
- A submission that fails only has its private copy discarded if the saved record doesn't use it.

**A title's own pages**
- A record keeps each title that its plans have named, and gains no other. Nothing is removed in any other title, unless reading the record has failed, or the title was found to have the story's mark or a later revision of it, as after an older record is restored. That just the named titles are marked, and telling a later revision from a title's own page, are only tested.
- A correction or an update only adds a title if nothing of the story's name was found there, or the title already has the story's mark.

**Head starts**
- A publication, or a return after a break, is timed after the folder was moved into public or found there. That time is only noted once the title's folder has been synced.
- The program looks for a publication that a crash left unrecorded before a new plan replaces the old, and before `catch-up` or `run` puts anything in that title. Finding it is only tested.
- A recorded publication keeps its time through later publications and corrections, unless the new plan drops the title or embargoes it again. The same goes for an update's, when that's replaced. That `status` keeps the first one after an update is only tested.
- If the lead (the title with the head start) is noted as down before it has had all of it, the other titles wait until it has been back for the whole length. Meanwhile they can't show that version, or switch from it. The exception is a lead where the story is withdrawn or has expired. A break that has been noted is saved before the story returns. Noticing the break, and that a `schedule`, a `cancel` or a switch doesn't forget it, are only tested.

**Takedowns**
- With the story's lock, a takedown tries every title that its plans have named and that the site still has, whatever fails in the others. If it succeeds, it has removed each folder and file that it found and that wasn't allowed. A stand-in may stay until its picture replaces it. If one file can't be removed, the others are still tried. What else comes down after a failure, or for a damaged record, is only tested.
- Without the lock, it still reads the record, and removes nothing that this allows, except a file that it can't identify and that could be an unlicensed picture. That expired stories and pictures then come down is only tested.
- Unless the record can't be read, nothing is removed that's allowed and was found to be the latest revision of the title's version.
- When `catch-up` or `run` starts, it tries every story's takedown before it publishes anything. Each later round does the same for the stories that are due. If a takedown fails, the publications still go ahead. Once `run` is the site's publisher, it doesn't fail before those first takedowns, unless it can't list the stories, or can't confirm that the site's path still leads to its folder.
- What a story's record allows doesn't change before the time that's worked out for its next look. That the publisher wakes then is only tested.

## What's only tested
Besides what's named above: that what may be public does get published, that a record reads back as it was saved, what the reports say, and that the rules hold when nobody reads them. Plans and records are checked as they're read.

The tests run the whole program on a simulated machine, with kills, power cuts, failing disks, damaged, restored and deleted records, drafts that change during their copy, linked titles, replaced sites, stuck commands and commands at the same time, and compare it with a plain model. The scripts in test/ use a real disk, clock and SIGKILL, with inotify watching what enters each title's and each story's folder, and they switch live stories and stand-ins under a reader, send the reports to full and closed pipes, withdraw stories while a lock is held or no byte can be written, save over a draft that's being copied, and replace the site under `run`.

## The code
| In src/ | What it has |
|-|-|
| plans.stet, versions.stet, stories.stet | A story's terms, each of its versions, its record, and the rules |
| drafts.stet | An editor's folder, as it was when its plan was read |
| site.stet | The folders, the locks and every write |
| records.stet | A record that was loaded under its story's lock |
| marks.stet | Keeping a record's withdrawals and titles and their marks in step |
| editions.stet | Taking down, publishing and switching one story |
| publisher.stet, agenda.stet | Catch-up, the event loop, and which story is next |
| desk.stet, report.stet | The editors' commands, and the wording of reports |
| output.stet, backlog.stet | Writing reports and problems without waiting |
