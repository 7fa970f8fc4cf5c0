# embargo
Releases and withdraws stories that several titles share, on Linux. Each title has its own embargo, pictures have license periods, and one title may have a head start. After downtime it takes down what has expired, publishes what's allowed by then, and reports the delays.

## Try it
Build it with `stet release -o out/embargo`, and put out/ on your PATH. Then, in an empty folder:

```sh
embargo --site site init herald post

mkdir budget
echo '<h1>Budget</h1>' > budget/index.html
echo 'a picture' > budget/minister.jpg
cat > budget/plan.json <<END
{
  "story": "budget",
  "files": ["index.html"],
  "pictures": {
    "minister.jpg": {"from": "2027-01-01T00:00:00Z", "until": "2030-01-01T00:00:00Z"}
  },
  "titles": {
    "herald": {"embargo": "2027-01-07T06:00:00Z"},
    "post": {"embargo": "2027-01-07T09:00:00+01:00", "expires": "2035-01-01T00:00:00Z"}
  },
  "head_start": {"title": "herald", "length": "2h"}
}
END

embargo --site site submit budget
embargo --site site catch-up
embargo --site site status
```

Both embargoes have passed, but the story is only in site/public/herald/budget. The Post has to wait two hours from now:

    herald/budget: released; at 2027-01-07T11:30:00Z published 5h30m0s after its embargo
    post/budget: behind herald until 2027-01-07T13:30:00Z

In a plan, `pictures`, `expires` and `head_start` are optional. Only the files that it names are copied.

## Commands
| Command | What it does |
|-|-|
| `init TITLE...` | Makes the site, or adds titles to it |
| `submit FOLDER` | Takes a private copy of a story. Submit it again to correct it or change its terms |
| `schedule FOLDER` | Takes a private copy of a story's next version, its update. Schedule it again to replace that |
| `cancel STORY` | Discards the update, unless a title has shown it |
| `withdraw STORY [--title TITLE]` | Takes it down, with any update, at once and for good, whether or not the publisher is running, and despite a damaged record, a full disk or a stuck command |
| `run` | The publisher. It catches up, and then follows the clock and new submissions until it's stopped |
| `catch-up` | Catches up once, and exits |
| `status [STORY]` | Says where each title stands, how late it published, and what's overdue |

A story only touches the titles that one of its plans has named, so any other title may have its own page of that name. There's one exception: a story whose record can't be read may still come down in every title, and such a page goes with it.

Reports go to standard output, and problems to standard error. A command exits with 1 after a problem, and with 2 for a wrong command line. But `withdraw` exits with 0 if it only had to go on without the story's record or lock. If it can't store even an empty file, it takes down what it can, says that the withdrawal isn't saved and exits with 1, so run it again after the repair. `run` logs a story's problem, carries on with the others, and retries every 2 s.

No takedown or publication waits for whoever reads the reports. Up to 4 MB of them are kept for a slow reader, and a command only waits for it once the work is done (`run`, when it's stopped, for 2 s). If any are lost, as to a closed pipe, the command finishes its work, says so and exits with 1.

## Updating a live story
An update's folder is like any other, and its plan has to name every title of the current one. `run` or `catch-up` switches each title in one step, once both plans' embargoes there have passed and neither head start holds it back. Until then the title follows the current plan, and `submit` corrects just that. Afterward it follows the update, and never goes back. Where the update expires, the story comes down, whichever version it's showing.

    post/budget: released; at 2027-01-07T07:00:00Z published 0s after its embargo
    herald/budget update: released; at 2027-01-07T12:30:00Z published 0s after its embargo
    post/budget update: behind herald until 2027-01-07T14:30:00Z

A current version that expires at its update's embargo comes down first, which leaves the title without the story until it switches. To avoid that gap, leave `expires` out of the current plan, or set it well after the switch is due, allowing for head starts and downtime. It no longer applies once the title has switched.

Once no title is waiting for it, the update becomes the current plan. `status` then adds `; updated at TIME` to each title that had an earlier version.

## Stand-ins
A picture may name another file in the story's folder as its stand-in, and pictures may share one:

    "minister.jpg": {"from": "...", "until": "...", "stand_in": "logo.jpg"}

Wherever the story is public, minister.jpg then holds the logo's bytes before its license begins and after it ends. `run` and `catch-up` make each change, and `status` says OVERDUE until then. The name may be missing for a moment meanwhile.

    2027-04-01T00:00:00Z herald/budget: took down minister.jpg 0s after its license ended
    2027-04-01T00:00:00Z herald/budget: put up minister.jpg (stand-in)

The logo is only public under its own name if the plan lists it. If it's listed as a picture, it only stands in during its own license. Each version uses its own stand-ins, and a correction may add, change or remove them.

## Running it for real
- Serve each title from site/public/TITLE. Nothing comes down while no publisher runs, so at boot, run `catch-up` before the web servers start, and have a service manager keep `run` going. If it can't watch site/private and its records, as when inotify's limits are used up, it catches up once and exits with 1.
- It trusts the system's clock, so start it after that's been set (`After=time-sync.target` in systemd).
- Run every command as one user, whose umask lets the web servers read. `init` makes site/private closed to everyone else.
- Keep the site on one local mount. A story's folder is put together in private, from hard links, and moved into public by one rename. A stand-in has a link for each of its story's pictures that uses it, in each title. Past the file system's limit (65,000 on ext4), publishing that story fails in the remaining titles, so give some of its pictures a copy under another name.
- Each withdrawal has a mark, which is an empty file named site/private/withdrawn.STORY.DIGEST. It holds whatever happens to the story's record. Each title that a story has named has one too, site/private/named.STORY.DIGEST. So back the marks up, and never delete one, even when you restore a backup.
- To upgrade, stop all of the earlier release's commands, and then run `catch-up`, which marks its withdrawals and titles. Don't go back: an earlier release takes newer records for damaged ones.

## What's proved
The proofs are about which calls the program makes, and in what order. They trust the clock and the system's locks, renames and syncs.

**Publishing**
- A story's folder is only moved into a title if, by the story's record and the last look at the clock, the title's embargo has passed, the story hasn't expired or been withdrawn there, and any other title's head start has run in full. That goes for each version by its own plan.
- Nor is it moved unless a look for the withdrawal's marks, made after the folder was put together, found none.
- The files that are chosen for that folder are exactly that version's own, the pictures that are licensed at that moment, and its stand-ins for the others, unless those are unlicensed pictures too. The private folder is cleared, and then just those are linked into it. That it's this folder that moves, and to the right place, is only tested.

**Stand-ins**
- In a folder that's moved into a title, a licensed picture's name is linked to that picture and never to its stand-in. That a catch-up replaces a stand-in that's already there is only tested.
- A stand-in is only put up where its story may be shown, and only under a name that the plan lists.
- No unlicensed picture is put up under any name. A takedown step that succeeds has removed each name that it found to hold one. Finding what a name holds is only tested.

**Updates**
- No file of an update is moved into a title before the update's embargo there. For a switch, the current plan's embargo and head start have to be over too, and an added title waits out that head start.
- The current version is never moved into a title that the record says has switched, or where the update has expired. A record keeps a switch until the title is dropped or the update becomes the current plan. A switch that wasn't saved is looked for before anything is put in that title. Finding it is only tested.
- The rules allow the current version in a title that hasn't switched for as long as its own terms do, unless the update has expired there. With that exception, where it's allowed just before a `schedule`, a `cancel` or another title's switch, it's allowed just after. That a failed switch leaves it in place, and that a switch has no gap, are only tested.
- A new update has no publications, and gains one only for a title that has switched, so the current version doesn't count toward its head start.
- In a record, the update names every title of the current plan, and a correction leaves it unchanged. It becomes the current plan just if each title has switched, expired or been withdrawn. That this is tried at each look, and what's refused, are only tested.

**Records and withdrawals**
- The record that's published from, trimmed by or saved was loaded under that story's lock, which is still held. A new story's is only made if none was found. If the lock can't be had, the record is only used to take down what it forbids.
- `withdraw` only succeeds if the step that saves its mark has succeeded, and then a takedown. It tries the mark before it waits for the lock, and never waits for that without a limit. Once it has accepted the story and the title, it tries the takedown whatever fails. That it does succeed within 15 s, and that the mark lasts and is read back, are only tested.
- Without the record or the lock, it removes the story only where it's withdrawn. If it succeeds, it has done so in each such title that it found, after canceling what was staged for that title. That a stuck command then can't put the story up is only tested.
- No publication, correction or later withdrawal undoes a withdrawal in a record.
- A sync of the records is tried before anything comes down, and the removal is tried even if that fails. That a takedown then survives a power cut is only tested.
- A submission that fails only has its copy discarded if the record, read again, has that revision as neither version.

**A title's own pages**
- A record keeps each title that its plans have named, and gains no other. Unless a read of it has failed, nothing is removed in any other title, except one that was found to have the story's mark or to show a later revision, as after an older record is restored. That just the named titles are marked, and telling a later revision from a title's own page, are only tested.
- A correction or an update only adds a title to a record if that has the story's mark, or nothing of the story's name was found there.

**Head starts**
- The time that's noted for a publication, or for a return after a break, is read after the move into public, or after the folder was found there. It's only noted once the title's folder has been synced.
- A publication that a crash left unrecorded is looked for before a new plan replaces the old, and before `catch-up` or `run` puts anything in that title. Finding it is only tested.
- A recorded publication keeps its time through later publications and corrections, unless the new plan drops the title or embargoes it again. The same goes for an update's, when that's replaced. That `status` keeps the first one after an update is only tested.
- If a version's lead is noted as down before it has had its head start, no other title may show that version, or switch from it, until the lead has been back for the whole length, unless it's withdrawn or has expired there. A break that has been noted is saved before the story returns. Noticing the break is only tested.

**Takedowns**
- A story's takedown step tries every title of its plan and its update, and each of the site's that an earlier plan named, whatever fails in the others. If it succeeds, it has removed each folder and each listed file that the rules didn't allow when it looked. They let a stand-in stay until its picture replaces it. Once it has listed a folder, it tries to remove each such file, whatever fails. The rest of what it removes after a failure, or for a damaged record, is only tested.
- If the step can't get the story's lock, it still reads the record, and removes nothing that this allows, except a file that it can't identify and that could be an unlicensed picture. That expired stories and pictures then come down is only tested.
- Unless the record can't be read, nothing is removed that's allowed and was found to be of the latest revision of the version that the title follows.
- `catch-up` and `run` try that step for every story that they list at the start before they publish anything, and each later round does so for every story that's due. A step that fails, as for a locked story, doesn't hold up the publications. Once `run` is the site's publisher, it doesn't fail before those steps unless it can't list the stories.
- What a story's record allows doesn't change before the time that's worked out for its next look. That the publisher wakes then is only tested.

## What's only tested
Besides what's named above: that what may be public does get published, reading what a folder holds, that a record reads back as it was saved, what the reports say, and that the rules hold when nobody reads them. Plans and records are checked as they're read.

The tests run the whole program on a simulated machine, with kills, power cuts, failing disks, damaged, restored and deleted records, stuck commands and commands at the same time, and compare it with a plain model. The scripts in test/ use a real disk, clock and SIGKILL, with inotify watching what enters each title's and each story's folder, and they switch live stories and stand-ins under a reader, send the reports to full and closed pipes, and withdraw stories while a lock is held or no byte can be written.

## The code
| In src/ | What it has |
|-|-|
| plans.stet, versions.stet, stories.stet | A story's terms, each of its versions, its record, and the rules |
| site.stet | The folders, the locks and every write |
| records.stet | A record that was loaded under its story's lock |
| marks.stet | Keeping a record's withdrawals and titles and their marks in step |
| editions.stet | Taking down, publishing and switching one story |
| publisher.stet, schedule.stet | Catch-up, the event loop, and which story is next |
| desk.stet, report.stet | The editors' commands, and the wording of reports |
| output.stet, backlog.stet | Writing reports and problems without waiting |
