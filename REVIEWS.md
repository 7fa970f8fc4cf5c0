# Reviews

## 2027-01-08, of 72e2271 (stand-ins)
I tried the built program on a real disk:
- Odd times, lengths and names, repeated keys, a plan that's cut short, links and pipes among a story's files, and submitting a story from the site's own folders.
- About 35,000 random submissions, updates, cancels, withdrawals and catch-ups, with head starts and pictures that stand in for each other, checking the public bytes after each.
- 166 kills of `run` and `catch-up` side by side, over 300 stories and a damaged record.
- Stuck locks, restored and deleted records, and folders that were moved, linked or replaced.
- 5,000 stories, a story of 20,000 files, and 500 pictures in 200 titles.

I didn't try setting the clock, a full disk, a power cut, or freezing a command just before its move. I found three bugs. Each needs someone to have changed the site by hand, and none is in the stand-ins.

### Bugs
Each begins with `init herald post`. The story is `b`, in both titles, and its record is site/private/records/b.json.

**1. Restoring a record can publish embargoed text.**
1. Submit version A, with embargoes in 2020, and run `catch-up`. Copy the record to `monday`.
2. Submit a correction, B. Copy the record to `tuesday`.
3. Restore `monday`. `catch-up` takes the story down, and says that its files are missing.
4. Schedule an update, C, with embargoes in 2090.
5. Restore `tuesday`, the better backup, and run `catch-up`.

Right: nothing of C is public before 2090 (SPEC.md, and rules 1 and 10 of NOTES.md). The story should show B, or stay down with an error. Neither backup ever allowed C.

Seen: `herald/b: put up index.html`, the same for post, and exit 0. **Both titles have C's text.**

One restore is enough. After step 1, damage the record and run `catch-up`. `submit` now refuses the story, so delete the record, and submit C with embargoes in 2090. Then restore `monday` and run `catch-up`. Both titles have C's text, and `status` says `released`.

**2. `withdraw` can exit with 0 and leave the story up, in a title that has become a link.**
1. Submit the story and run `catch-up`.
2. `mv site/public/post www; ln -s "$PWD/www" site/public/post`
3. Damage the record, or hold an flock on site/private/stories/b.
4. `withdraw b`

Right: the story comes down in post, or `withdraw` names post and exits with 1, as it does without step 3. Exit 0 means that it's gone (rules 2 and 9).

Seen: `b: withdrawn from every title`, and exit 0. Standard error mentions only the record or the lock, and site/public/post/b/index.html can still be read. With the damaged record, `catch-up` and `status` don't mention post either.

**3. `run` goes on with the old folder when the site is replaced, and reports takedowns that readers don't get.**
1. Submit the story, to expire in 3 s, and start `run`.
2. `mv site old; cp -a old site`, as when a backup is put in place.
3. Submit a second story whose embargo has passed, and wait 4 s.

Right: `run` follows the site that it was given, or exits with 1 so that its service manager restarts it. It does exit when just site/private is replaced. What has expired has to come down, and what's allowed has to go up (rule 6).

Seen: it keeps running, logs no problem, and prints `herald/b: taken down 0s after it expired`. But site/public/herald/b is still there, and the second story isn't published. Only `status` shows the trouble, as OVERDUE.

### For the owner to decide
I saw each of these. They break no rule, or are gaps that README.md or NOTES.md names, but they could hurt.

- **Caches may miss a change.** A public file is dated by its submission, so a picture and its stand-in usually share their second. After each change, Python's http.server answered `If-Modified-Since` with 304. A browser or CDN that relies on the date would keep the unlicensed picture, or keep the logo over the licensed one. An update got 304 too, when the current version had been corrected after it was scheduled. I tried no server that sends ETags.
- **A late correction overwrites the update.** I began to `submit` a correction of the preview while its update was waiting, and both titles switched during the copy. The correction then replaced the full story in both, whose private copy was deleted, with exit 0 and no warning. The same happens if it's submitted just after the last switch.
- **An update with the wrong year can't be canceled.** If it has already expired in every title, `schedule` accepts it and takes the live story down. `cancel` says that there's no update, and the next catch-up deletes the live version's private copy.
- **Renaming a title's folder strands its stories.** After `mv site/public/post site/public/daily`, they don't expire there, and `withdraw` exits with 0 and leaves them up. Nothing reports it.
- **A story whose record is deleted stays up,** with its unlicensed pictures. `catch-up` and `status` say nothing, and `withdraw` says that there's no such story.
- **A record from before an update takes a switched title back** to the old version, and the update is forgotten.
- **A title's own page can be deleted for good,** if it has a story's name. That happens in a title that the story's plan dropped, even if it never ran there, and in any title while the record is damaged.
- **A stuck lock holds up stand-ins.** An expired picture's name stays empty, and a stand-in goes on hiding a newly licensed picture. If a stuck correction drops a picture, that stays up past its license (I set this state up by hand).
- **A picture's name is empty if its stand-in is an unlicensed picture too.** That's the open question in NOTES.md.
- **One very large story can fail, or delay the rest.** With 500 pictures on one logo, 71 of 200 titles failed, and the error, "the path or the operation is invalid", doesn't point to the limit on links. With four logos it worked, but when those licenses ended together, another story's takedown and a third's publication were 13 s late. 100 pictures in 30 titles caused no delay.
