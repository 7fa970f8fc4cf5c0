# Reviews

## 2027-01-08, of 72e2271 (stand-ins)
I tried the built program on a real disk:
- Odd times, lengths and names, repeated keys, a plan that's cut short, links and pipes among a story's files, and submitting a story from the site's own folders.
- About 35,000 random submissions, updates, cancels, withdrawals and catch-ups, with head starts and pictures that stand in for each other, checking the public bytes after each.
- 166 kills of `run` and `catch-up` side by side, over 300 stories and a damaged record.
- Stuck locks, restored and deleted records, and folders that were moved, linked or replaced.
- 5,000 stories, a story of 20,000 files, and 500 pictures in 200 titles.

I didn't try setting the clock, a full disk, a power cut, or freezing a command just before its move. I found three bugs. Each needs someone to have changed the site by hand, and none is in the stand-ins.

### Bugs
Each begins with `init herald post`. The story is `b`, in both titles, and its record is site/private/records/b.json.

**1. Restoring a record can publish embargoed text.**
1. Submit version A, with embargoes in 2020, and run `catch-up`. Copy the record to `monday`.
2. Submit a correction, B. Copy the record to `tuesday`.
3. Restore `monday`. `catch-up` takes the story down, and says that its files are missing.
4. Schedule an update, C, with embargoes in 2090.
5. Restore `tuesday`, the better backup, and run `catch-up`.

Right: nothing of C is public before 2090 (SPEC.md, and rules 1 and 10 of NOTES.md). The story should show B, or stay down with an error. Neither backup ever allowed C.

Seen: `herald/b: put up index.html`, the same for post, and exit 0. **Both titles have C's text.**

One restore is enough. After step 1, damage the record and run `catch-up`. `submit` now refuses the story, so delete the record, and submit C with embargoes in 2090. Then restore `monday` and run `catch-up`. Both titles have C's text, and `status` says `released`.

**2. `withdraw` can exit with 0 and leave the story up, in a title that has become a link.**
1. Submit the story and run `catch-up`.
2. `mv site/public/post www; ln -s "$PWD/www" site/public/post`
3. Damage the record, or hold an flock on site/private/stories/b.
4. `withdraw b`

Right: the story comes down in post, or `withdraw` names post and exits with 1, as it does without step 3. Exit 0 means that it's gone (rules 2 and 9).

Seen: `b: withdrawn from every title`, and exit 0. Standard error mentions only the record or the lock, and site/public/post/b/index.html can still be read. With the damaged record, `catch-up` and `status` don't mention post either.

**3. `run` goes on with the old folder when the site is replaced, and reports takedowns that readers don't get.**
1. Submit the story, to expire in 3 s, and start `run`.
2. `mv site old; cp -a old site`, as when a backup is put in place.
3. Submit a second story whose embargo has passed, and wait 4 s.

Right: `run` follows the site that it was given, or exits with 1 so that its service manager restarts it. It does exit when just site/private is replaced. What has expired has to come down, and what's allowed has to go up (rule 6).

Seen: it keeps running, logs no problem, and prints `herald/b: taken down 0s after it expired`. But site/public/herald/b is still there, and the second story isn't published. Only `status` shows the trouble, as OVERDUE.

### For the owner to decide
I saw each of these. They break no rule, or are gaps that README.md or NOTES.md names, but they could hurt.

- **Caches may miss a change.** A public file is dated by its submission, so a picture and its stand-in usually share their second. After each change, Python's http.server answered `If-Modified-Since` with 304. A browser or CDN that relies on the date would keep the unlicensed picture, or keep the logo over the licensed one. An update got 304 too, when the current version had been corrected after it was scheduled. I tried no server that sends ETags.
- **A late correction overwrites the update.** I began to `submit` a correction of the preview while its update was waiting, and both titles switched during the copy. The correction then replaced the full story in both, whose private copy was deleted, with exit 0 and no warning. The same happens if it's submitted just after the last switch.
- **An update with the wrong year can't be canceled.** If it has already expired in every title, `schedule` accepts it and takes the live story down. `cancel` says that there's no update, and the next catch-up deletes the live version's private copy.
- **Renaming a title's folder strands its stories.** After `mv site/public/post site/public/daily`, they don't expire there, and `withdraw` exits with 0 and leaves them up. Nothing reports it.
- **A story whose record is deleted stays up,** with its unlicensed pictures. `catch-up` and `status` say nothing, and `withdraw` says that there's no such story.
- **A record from before an update takes a switched title back** to the old version, and the update is forgotten.
- **A title's own page can be deleted for good,** if it has a story's name. That happens in a title that the story's plan dropped, even if it never ran there, and in any title while the record is damaged.
- **A stuck lock holds up stand-ins.** An expired picture's name stays empty, and a stand-in goes on hiding a newly licensed picture. If a stuck correction drops a picture, that stays up past its license (I set this state up by hand).
- **A picture's name is empty if its stand-in is an unlicensed picture too.** That's the open question in NOTES.md.
- **One very large story can fail, or delay the rest.** With 500 pictures on one logo, 71 of 200 titles failed, and the error, "the path or the operation is invalid", doesn't point to the limit on links. With four logos it worked, but when those licenses ended together, another story's takedown and a third's publication were 13 s late. 100 pictures in 30 titles caused no delay.

## 2027-01-08, of ba86ffa (clocks, faults and everyday use)
I looked where the review above didn't, with the built program. Clock changes and disk errors were faked in its system calls, by a tracer.
- About 48,000 random commands on a moving clock, some killed, or given a full disk or a failed read or write. After each I checked embargoes, head starts, withdrawals, stand-ins, and that no title went back a version.
- 597 freezes, one before each write, sync or move of a publication, correction, switch or change of stand-in, with a `withdraw` meanwhile. Every withdrawal held, and the other title was served.
- The clock set forward and back, under `run` and between commands.
- Reports sent to a stopped or closed terminal, closed streams, a log at its size limit, and a pipe whose reader restarts.
- Repeated options, odd working folders and site paths, names that aren't UTF-8, a story's folder rewritten during its submission, and an upgrade from the release before stand-ins.
- 20,000 stories in 5 titles. A restart took 4 s, and 1,000 licenses that ended together delayed an embargo by 4 s.

I didn't try a power cut, a disk that's really full, or a second user. I found three more bugs, and none needs the site to have been changed by hand. The three above are still open, since the code hasn't changed.

### Bugs
Each begins with `init herald post`, and the story is `b`, in both titles.

**4. Saving the next version into a folder that's being submitted publishes it before its embargo.**
1. Make a preview with embargoes in 2020, and `"files": ["video.mp4", "index.html"]`. The video has 500 MB.
2. Start `submit`. The copy took 0.3 to 0.9 s here.
3. After 0.1 s, save the next version into the same folder, as an export job would: first plan.json, with embargoes in 2090, and then index.html, with the embargoed text.
4. When `submit` has ended, run `catch-up`.

Right: `submit` stores the preview, or the next version with its own plan, or refuses, as it does if the video changes at step 3. The folder never held the new text with a plan that allowed it (SPEC.md, and rule 1 of NOTES.md).

Seen: `b: submitted revision 1`, exit 0 and no warning. **Both titles then have the embargoed text.** It's the same whether the two files are overwritten or replaced by a rename. Replacing the whole folder by a rename was safe.

**5. `withdraw` ignores all but the last `--title`.**
1. Submit the story, with embargoes in 1 s.
2. `withdraw b --title herald --title post`
3. After the embargo, run `catch-up`.

Right: the story is withdrawn from both, or the command is refused with exit 2, as `withdraw b c` is. An editor who names a title and gets exit 0 will take the story to be gone there.

Seen: `b: withdrawn from post`, exit 0 and nothing about herald. Then `herald/b: published 0s after its embargo`. If the story is already public, it stays up in herald.

**6. A correction takes the story down if it's submitted from the story's public folder.**
1. Submit the story and run `catch-up`.
2. `cd site/public/herald/b`, as to look at the live copy.
3. Submit a correction, giving the site and the story's folder by their whole paths.

Right: the correction replaces the folder in one step (NOTES.md), or is refused before it changes anything. Nothing is wrong with the site or the disk, and `withdraw` works from there.

Seen: `submitted revision 2`, `herald/b: taken down, as it wasn't the latest revision`, `denied a write to "…/public/herald/b", because it contains the working folder`, and exit 1. Herald has no story until `run` or `catch-up` next looks. If it was in its head start, that begins again, and post waits longer. A `catch-up` from that folder fails in the same words, and leaves a stand-in over a picture whose license has begun.

### For the owner to decide
I saw each of these. They break no rule, or are gaps that README.md or NOTES.md names, but they could hurt.

- **Extending the lead's run can take the other titles down.** Herald had a 2 h head start and expired after 1 h, so post published by the clock. A month later, a correction that only removed herald's `expires` took post's story down for a new 2 h head start.
- **`run` doesn't notice changes in public/.** I copied a withdrawn story back from a backup of a title, and deleted a live story from another. Six seconds later both were as I'd left them, and `run` had logged nothing about either. Only `status` showed them, as OVERDUE. So run `catch-up` after any deployment or restore of a title's folder.
- **Overwriting a public file changes it in every title.** As root, I wrote a new picture over herald's stand-in. Post then showed it too, and so did the other picture with that stand-in, in both titles. `catch-up` and `status` saw nothing wrong.
- **A copy of a record can delete a title's own page.** After `cp b.json archive.json` in private/records, `catch-up` deleted site/public/herald/archive for good, though no story ever had that name.
- **A clock that's behind can use up a head start.** The lead published with the clock 3 h slow. Once that was put right, post published at once, and `status` showed the head start as given. NOTES.md only mentions a clock that was ahead.
- **A clock that's ahead for one catch-up loses the live version.** Two days ahead, it switched both titles to tomorrow's update, and deleted the current version's private copy. Once the clock was right, neither title had the story, and `cancel` said that there was no update.
- **One submission with a strict umask leaves a story unreadable.** With umask 077, the public files had mode 0400, even though `catch-up` had the usual umask, and it reported them as published. A title folder's setgid group isn't passed on to stories either.
