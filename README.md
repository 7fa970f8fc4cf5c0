# embargo
Releases and withdraws stories that several titles share, on Linux. Each title has its own embargo, pictures have license periods, and one title may have a head start. After downtime it takes down what has expired, publishes what's allowed by then, and reports the delays.

## Try it
Build it with `stet release -o out/embargo`, and put out/ on your PATH. Then, in an empty folder:

```sh
embargo --site site init herald post

mkdir budget
echo '<h1>Budget</h1>' > budget/index.html
echo 'a picture' > budget/minister.jpg
cat > budget/plan.json <<END
{
  "story": "budget",
  "files": ["index.html"],
  "pictures": {
    "minister.jpg": {"from": "2027-01-01T00:00:00Z", "until": "2030-01-01T00:00:00Z"}
  },
  "titles": {
    "herald": {"embargo": "2027-01-07T06:00:00Z"},
    "post": {"embargo": "2027-01-07T09:00:00+01:00", "expires": "2035-01-01T00:00:00Z"}
  },
  "head_start": {"title": "herald", "length": "2h"}
}
END

embargo --site site submit budget
embargo --site site catch-up
embargo --site site status
```

Both embargoes have passed, but the story is only in site/public/herald/budget. The Post has to wait two hours from now:

    herald/budget: released; at 2027-01-07T11:30:00Z published 5h30m0s after its embargo
    post/budget: behind herald until 2027-01-07T13:30:00Z

In a plan, `pictures`, `expires` and `head_start` are optional. Only the files that it lists are copied.

## Commands
| Command | What it does |
|-|-|
| `init TITLE...` | Makes the site, or adds titles to it |
| `submit FOLDER` | Takes a private copy of a story. Submit it again to correct it or change its terms |
| `withdraw STORY [--title TITLE]` | Takes it down at once and for good, whether or not the publisher is running |
| `run` | The publisher. It catches up, and then follows the clock and new submissions until it's stopped |
| `catch-up` | Catches up once, and exits |
| `status [STORY]` | Says where each title stands, how late it published, and what's overdue |

Reports go to standard output, and problems to standard error. A command exits with 1 after a problem, and with 2 for a wrong command line. `run` logs a story's problem, carries on with the others, and retries every 2 s.

## Running it for real
- Serve each title from site/public/TITLE. Nothing comes down while no publisher runs, so at boot, run `catch-up` before the web servers start, and have a service manager keep `run` going.
- It trusts the system's clock, so start it after that's been set (`After=time-sync.target` in systemd).
- Run every command as one user, whose umask lets the web servers read. `init` makes site/private closed to everyone else.
- Keep the site on one local mount. A story's folder is put together in private, from hard links, and moved into public by one rename.

## What's proved
- The publisher only moves a story's folder into a title if, by the story's record and its last look at the clock, the title's embargo has passed, the story hasn't expired or been withdrawn there, and any other title's head start has run in full from its recorded publication.
- The files that it chooses for that folder are exactly the story's own and the pictures that are licensed at that moment.
- No publication, correction or later withdrawal undoes a withdrawal in a story's record. A recorded publication keeps its time through later publications and corrections, unless the new plan drops the title or embargoes it again.
- What a story may show doesn't change before the time that's worked out for its next look.

## What's only tested
Everything on the disk is only tested: that records are saved and reloaded under a lock, that the recorded time isn't before the real publication, that the chosen files and nothing else reach a public folder, that takedowns happen and come first, that the publisher wakes and publishes on time, and the reports. Plans and records are checked as they're read.

The tests run the whole program on a simulated machine, with kills, power cuts, failing disks and commands at the same time, and compare it with a plain model. The scripts in test/ use a real disk, clock and SIGKILL.

## The code
| In src/ | What it has |
|-|-|
| plans.stet, stories.stet | A story's terms and record, and the rules |
| site.stet | The folders, the locks and every write |
| editions.stet | Taking down and publishing one story |
| publisher.stet, schedule.stet | Catch-up, the event loop, and which story is next |
| desk.stet, report.stet | The editors' commands, and the wording of reports |
