# Two Parts, One Melody

This is a web app for teaching Balinese kotekan, in which two players share a fast melody by playing parts that interlock. The two parts are called polos and sangsih.

A teacher, whom the app calls a composer, sets a short melody in numbered notes, and limits how many beats in a row one player may strike. They can also give each part its keys, which are the notes that it may play. They then put their students in pairs. Each student writes one part, while their partner and the composer can watch. The app lays both parts over the melody, plays them, and marks the gaps, the wrong notes and the tiring runs that go over the limit. A pair passes when there are none. Once both students approve the parts they hand them in, and the composer comments, or sends them back for another try.

[NOTES.md](NOTES.md) has the exact rules.

## A first lesson
You need Stet, and Node 22.15 or later. Start the server from this folder, and leave it running:

    ADMIN_EMAIL=made@example.com ADMIN_PASSWORD=first-lesson-3563 stet run

Then open http://127.0.0.1:8080. The server saves in the folder data/, and prints its mail in the terminal instead of sending it, so these addresses needn't be real. Three people take part. Give each a browser or a browser profile of their own, or sign out whenever it's someone else's turn.

1. **Set an exercise.** Sign in as `made@example.com`, with the password `first-lesson-3563`. That's the admin, who is a composer too. Press "New exercise", and type the title `Norot` and the melody `3563 5653`. Leave the most beats in a row at 2, and press "Set the exercise".
2. **Have two students join.** As the first, press "Create an account". Enter the email `ayu@example.com`, the name `Ayu` and the password `first-lesson-5653`, and press "Join". Find "Your code to join" in the server's log, type in the code from the line below it, and press "Join" again. Do the same for `budi@example.com`, with the name `Budi`.
3. **Pair them.** As the composer, open Norot. Under "Add a pair", type `ayu@example.com` for Polos and `budi@example.com` for Sangsih, pressing Enter after each. Then press "Add pair".
4. **Write the parts.** As Ayu, open Norot. Its grid of notes is called the roll. Tap the 3 on beat 1 to strike it, and the keyboard then writes from that beat. Type `3.6. 5.5.`, in which each dot is a rest. As Budi, tap the same note and type `.5.3 .6.3`. Both screens now say "These parts pass."
5. **Approve and hand in.** Each student presses "Approve both parts", and then either presses "Hand in". The parts are now locked.
6. **Comment.** As the composer, open Norot, where the pair is listed as "Passed", and press their row. Type `Well played.` in the comment box, and press "Comment". Both students see it under their roll.

When the lesson is over, press "Close exercise". That also collects any parts that pass and that both students have approved, but nobody handed in.

On the People screen, composers invite and disable students, and admins give roles. Any admin can demote or disable another. The first admin is named "Admin", and anyone can change their own name under their account.

## What's proved
Stet proves these for every input. The proofs trust Stet's store, and that sign-in found the right person. They stop short of the screen, so what's drawn, and what each button sends, is only tested.

**The judging is right.**
- Parts pass exactly when every melody note is covered, no wrong note sounds, and neither part goes over the limit, counting around the repeat. Passing parts sound the melody and nothing else, keep to their own keys, and both strike a shared key if the exercise says that they must.
- The gaps, wrong notes and tiring runs that are found are exactly the right ones.
- A pair is listed as "Passed" or "Doesn't pass" exactly while its parts are handed in. Each hand-in is judged by its own parts and its own exercise.

**An exercise is fair.**
- An exercise is found to be impossible exactly when no two parts would pass it, and the beat or the smallest limit that's given as the reason is right. The parts that are found for the composer's preview pass.
- The check behind the warning about playing alone says yes exactly when a pair could pass with one part silent.
- Every exercise that was accepted before there were keys can still be passed, with all seven keys for both parts.
- While an exercise has pairs, nothing that they're judged by can change.

**A student's work is their own.**
- Students edit only their own part, and each edit makes a new version.
- A student approves only for themselves, and only the current versions of both parts. Those have to be the versions that their page sent.
- A hand-in holds exactly the parts that both students approved, and is never changed or lost. The parts stay locked until the composer sends them back, which clears both approvals.
- While the exercise is open and the parts are unlocked, a student's approval of the current versions is always accepted. So is their hand-in, once both have approved.
- Only its composer changes an exercise, makes or removes its pairs, or comments. A comment that's accepted is saved as it was sent, on that hand-in and that beat.

**Closing is safe.**
- The composer can always close or reopen their exercise. While it's closed, nothing is written, approved, handed in or sent back.
- Closing hands in exactly the unlocked parts that pass and have both approvals, marks those as collected, and counts them correctly. It changes no note, and leaves every other pair as it was. Reopening changes nobody's work.

**Work is private.**
- The server can fetch a pair's parts and comments only for its two students and its composer.
- Whichever pair a student asks for, the reply says nothing about an exercise that they have no pair in, or about who is in a pair that they aren't in. Their first screen lists only their own pairs.

**The right student is offered.**
- When a composer types a student's whole address to pair them, a student with that address is listed first, whatever anyone is named.

## What's checked as it runs
- Only a composer sets someone else's name.
- A pair is two different people, each part has a key, and a saved exercise is one that can be passed.
- The proofs don't cover data from a backup or another release. So the server won't start unless each pair has an exercise, its work fits the melody, and any locked parts are the ones that were approved and handed in.

## What's only tested
- Everything that a screen shows or does is only tested. That includes reading a melody, typing a part, keeping an unsaved form, asking before deleting, and sending the versions that are on the screen. So is comparing addresses, and that the student whom the form shows is the one who is paired.
- The other actions are tested to work when they should, and the server's rules to refuse what they should. Whole lessons are compared with a plain model, and there are tests of several people at once, lost replies, crashes and restarts.
- Tests check that a strike lands on the beat that was sent, that an exercise which can be passed is saved, and that only current students are paired, in an open exercise. They also check the names, approvals, comments, stages and totals that a screen is sent, and that its lists leave nobody out.
- Tests check that no other reply gives away a pair's work, an exercise, who is paired or an email address. They don't compare timing, and a student can tell from an exercise's id when it was set.
- Tests check that no student's screen shows the composer's preview. But the search for it is in the page's code, which anyone can read.
- Accounts are only tested, and so is opening data from earlier releases.

The tests check which notes are played, but not how they sound. The tuning is a typical pelog, and won't match your own gamelan.

## Known limits
- The table of pairs shows only names, so it doesn't tell apart two students who have the same one.
- Undo after "Clear my part" is refused once anything has been struck in that part.
- The question before removing a pair doesn't say that its parts pass.
- When a composer leaves, their students' hand-ins stay locked. Nobody else can comment on them or send them back, not even an admin.
- Any composer can disable any student, and the table of pairs doesn't show it.
- With many hand-ins, the chosen tab can start out of sight on a phone.

## Working on it
    stet test     # checks the code and runs its tests, which need Chromium
    stet prove    # proves its claims

[AGENTS.md](AGENTS.md) says how to change it, and where the tests and their helpers are.
- share/ has the music, which the server and the page both use: the notation, the judging, and the search for parts that pass.
- src/ is the server. Start at state.stet, for the data and its rules, and access.stet, for who may see what. src/scenes/ tests the page against the real server.
- site/ is the page, which starts in site/src/app.stet.

The page uses Stet's look, data table, combobox, tabs, dialogs, toasts, avatars, relative times and icons. The roll is written by hand, since it's a drawing of notes that wraps into lines, and not a table of records. Typing on it doesn't use widgets/list_keys or widgets/shortcuts, since it moves in two directions, writes as it goes, and only applies inside the roll. A part's keys are seven plain checkboxes, and not a MultiSelect, so that all of them show at once. A student is picked in a plain Combobox, and not a SearchableSelect, which would fill the field with a name that could pass for an address.

## Putting it online
Stet's pages are experimental.

Take a backup before an upgrade, since a release without keys won't start on exercises that have them, and one without collecting won't start on a collected hand-in. Have everyone reload too. A tab from before keys ignores them in its own findings, though the server's verdicts don't. One from before collecting still collects when it closes an exercise, but doesn't say so or show the mark. Only the page asks before deleting, so an older tab may still delete an invited student at one press.

For a hosting service, run `stet release --verify --target x86_64-linux-gnu` and then `stet deploy docker`, which adds a Dockerfile and out/backup. Ship everything in out/, and give it these settings. `stet doc DEPLOY BACKUPS` has the rest.
- HOST=0.0.0.0 serves other machines, and PORT is 8080 by default. HOSTS lists the names that people call it by, separated by commas, such as notes.example.com or a router's nas.lan or nas.fritz.box. The server refuses any other, apart from an address or a local name such as localhost.
- STET_BEHIND_PROXY=https says that a proxy in front of it handles TLS. With no proxy, as on a local network, set it to `none`. Passwords and cookies then travel unencrypted.
- DATA is the folder that it saves in, which has to be on a disk that lasts. After the first start, set DATA_THERE=1, so that it won't start empty if that disk is missing. Back it up with `out/backup --from FOLDER --to NEW_FOLDER`, and never with cp.
- ADMIN_EMAIL and ADMIN_PASSWORD add an admin. Use an address that's yours, since its mail can reset the password. If no admin can sign in, a new address adds another.
- SMTP is the mail relay's HOST:PORT, and SMTP_LOGIN is user:password@HOST if it needs a login. MAIL_FROM is the sender's address, and SITE_URL is where a mail's links lead.
