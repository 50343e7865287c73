# Two Parts, One Melody

A web app for learning Balinese kotekan. A composer sets a short melody in numbered notes, gives each part its keys, limits how many beats in a row one player may strike, and puts students in pairs. One student writes the polos part and the other the sangsih, and each sees the other's strikes as they're made. The app lays both over the melody, marks the gaps, wrong notes and tiring runs, and plays the result. Once both approve the same versions they hand in, and the composer comments, or sends it back for another try. Closing the exercise collects any parts that pass and that both have approved, but nobody handed in.

    ADMIN_EMAIL=you@example.com ADMIN_PASSWORD=… stet run --watch    # http://127.0.0.1:8081
    stet test     # checks the code and runs its tests
    stet prove    # proves its claims

These need Node 22.15 or later, and the tests need Chromium. The server also starts with no settings, but then nobody can set an exercise. Sign in as the admin, who is a composer too, and change your name under your account. Anyone can join as a student, with a mailed code that `stet run` prints. On the People screen, composers invite and disable students, and admins give roles. Any admin can demote or disable another.

A melody can be typed, tapped on the keys or pasted from a document. An en dash (–) in it is one rest, and every kind of white space is ignored. An em dash (—) could stand for one rest or two, so it's refused.

[NOTES.md](NOTES.md) has the rules.

## What's proved
The proofs trust Stet's store, and that sign-in found the right person. They stop short of the screen, so what's drawn, and what each button sends, is only tested.

**For every change that the server can save,** even by code that's added later:
- Students edit only their own part. Each edit makes a new version, of the same length.
- A student approves only for themselves, and only the current versions of both parts. Those have to be the versions that their page sent, unless later code sets out to forge them.
- A hand-in holds exactly the parts that both students approved. It's made by one of them, or by closing the exercise, and only the second kind is marked as collected.
- Closing and collecting happen together. A pair that's in the exercise as it closes is handed in if its parts are unlocked, pass and have both approvals. Otherwise its work stays as it was. This rule wouldn't stop later code from removing a pair as it closes, but today's closing is proved not to.
- Handed-in parts stay locked until the composer sends them back, which clears both approvals. A hand-in is never changed or lost.
- Only its composer changes an exercise, makes or removes its pairs, or comments. A comment is always on a hand-in.
- While an exercise has pairs, its melody, its limit, each part's keys and the choice about shared keys never change.
- While an exercise is closed, nothing is written, approved, handed in or sent back. A pair that has never handed in can still be removed, with its work.
- Every pair has an exercise, and its parts and hand-ins are as long as that melody. Locked parts are the latest hand-in.

**Approving, handing in and commenting:**
- While the parts are unlocked and the exercise is open, an approval is accepted exactly when it's from one of the pair's students, and is for the current versions. So is a hand-in, once both have approved those versions.
- A pair's screen is sent the notes together with their version numbers. Once no strike is waiting to be saved, its working copy is those notes. So approving those numbers approves those notes.
- A comment that's accepted is saved as it was sent, on that hand-in and that beat.

**Closing and reopening:**
- The exercise's composer can always close or reopen it, and nobody else can.
- Closing changes no note or approval, and never hands in parts that don't pass.
- Each pair that's collected gets one new hand-in, with the time of closing, and is locked. No other pair's work changes or is removed, in any exercise.
- Reopening, or closing what's already closed, changes nobody's work.
- The count that the composer is sent is how many hand-ins that closing added.

**For any melody, keys and parts:**
- The parts pass exactly when every melody note is covered, no wrong note sounds, and neither part exceeds the run limit, counting around the repeat. Together, passing parts sound the melody and nothing else.
- A pair never passes with a strike off its part's keys. If both must strike a shared key, it never passes with a shared note that only one strikes.
- The gaps, wrong notes and tiring runs that are found are exactly the right ones, and so are their counts and the beats that the roll is told to mark. All three counts are 0 exactly when the parts pass.
- An exercise is found to be impossible exactly when no two parts would pass it. So every saved exercise has an answer, and the parts that are found for the preview pass.
- The reason that's found is the first beat whose note is on neither part's keys. If there's none, it's the smallest limit that would work, or that none up to 8 would.
- The check behind the warning about playing alone says yes exactly when a pair could pass with one part silent.
- Every melody and limit that was accepted before there were keys can still be passed, when both parts have all seven keys and either may strike them.

**Verdicts:**
- A pair is listed as "Passed" or "Doesn't pass" exactly while its parts are handed in. That's the verdict on those parts, over its own exercise's melody, limit and keys.
- A pair's screen judges each hand-in in the same way, by that hand-in's own parts.

**Picking a student:**
- If the picker's field holds a listed student's whole address, a student with that address comes first in the list, whatever anyone is named and whoever is in a pair. How two addresses are compared, and that Enter picks the first, are only tested.

**Who sees what:**
- The server can fetch a pair's saved parts and comments only for one of its two students, or for its composer.
- A pair's screen is sent to exactly those three. Whichever pair a student asks for, the reply or the refusal says nothing about an exercise that they have no pair in, or about who is in a pair that they aren't in.
- A student's first screen lists only pairs that they're in, each with its own exercise's title, melody, limit and keys. It has no list of exercises.

Only those two screens have such proofs. That no other reply gives away an exercise or who is paired, including a reply that's added later, is only tested.

## What's checked as it runs
- Only a composer sets someone else's name.
- A pair is two different people, each part has a key, and a saved exercise is one that can be passed. Those are conditions on their types.
- The proofs about changes don't cover rows from a backup or another release. So a start checks that each pair has an exercise, that its work fits the melody, and that locked parts are the ones approved and handed in. If not, the server doesn't start.

## What's only tested
- That no other reply gives away a pair's work, an exercise, who is paired, or an email address. Each test plays a scene twice with a different secret, and compares all that outsiders are sent. They don't compare timing, and an id starts with the time when it was made, so a student can tell when their exercise was set.
- That the other allowed actions do work. Lessons are compared with a plain model, and there are tests of several people at once, lost replies, crashes and restarts.
- That the form and the server give those checks what the composer chose, and put their answers into the right words. So it's only tested that a passable exercise is then saved.
- That no student's screen shows the preview. package.stet lets only the composer's form draw it, and the server never sends one. But the search is in the page's code, which anyone can read.
- That data from before there were keys keeps its work, approvals and verdicts. src/samples/ has a store that such a build wrote.
- That hand-ins from before there was collecting have no mark, and that a crash during a closing saves all of it or none.
- That a strike lands on the beat that was sent, and that a pair's screen and the lists are sent the right names, approvals and comments.
- That a student can't press Approve while a strike is unsaved, and that the button sends the versions that are on their screen.
- That only current students are paired, so never the composer, and only while the exercise is open.
- That the lists leave nobody out, their totals, and the stages before a hand-in.
- That each rule about changes refuses what it should, since one that allowed too much would still be proved.
- That the student whose address the form shows is the one who is paired, and that no name hides that address.
- That a space or Enter leaves a typed part alone. Drawn keys and taps are compared with a plain model.
- That a tapped melody comes back whenever a typed one would, and that a composer is asked before an account, an exercise, a pair or a comment is deleted. Only the page asks, so a tab from an earlier release still deletes an invited student at one press.
- Reading a typed or pasted melody, everything that a screen shows, and accounts.

The tests check which notes are sent to be played, but not how they sound. The tuning is a typical pelog, and won't match your own gamelan.

## Known limits
- The table of pairs shows only names, so it doesn't tell apart two students who have the same one.
- Undo after "Clear my part" is refused once anything has been struck in that part.
- The question before removing a pair doesn't say that its parts pass.
- When a composer leaves, their students' hand-ins stay locked. Nobody else can comment on them or send them back, not even an admin.
- Any composer can disable any student, and the table of pairs doesn't show it.
- With many hand-ins, the chosen tab can start out of sight on a phone.

## Where things are
- share/ has the music, which the server and the page both use: notation, runs, keys, the judging of a score, and the search for parts that pass, in puzzle.stet. Its lemmas are in share/proofs/.
- src/ is the server. Start at state.stet, for the data and the list of rules, and access.stet, for who may see what. collecting.stet has what a closing hands in, soundness.stet says how a pair's rows agree, and verdicts.stet and privacy.stet are only for proofs. src/scenes/ tests the page against the real server.
- site/ is the page, which starts in site/src/app.stet.

The page uses Stet's look, data table, combobox, tabs, dialogs, toasts, avatars, relative times and icons. The roll is written by hand, since it's a drawing of notes that wraps into lines, and not a table of records. Its keys don't use widgets/list_keys or widgets/shortcuts, since they move in two directions, write as they go, and only apply inside the roll. A part's keys are seven plain checkboxes, and not a MultiSelect, so that all of them show at once. A student is picked in a plain Combobox, and not a SearchableSelect, which would fill the field with a name that could pass for an address.

## Putting it online
Stet's pages are experimental.

Take a backup before an upgrade, since a release without keys won't start on exercises that have them, and one without collecting won't start on a collected hand-in. Have everyone reload too. A tab from before keys ignores them in its own findings, though the server's verdicts don't. One from before collecting still collects when it closes an exercise, but doesn't say so or show the mark.

For a hosting service, run `stet release --verify --target x86_64-linux-gnu` and then `stet deploy docker`, which adds a Dockerfile and out/backup. Ship everything in out/, and give it these settings. `stet doc DEPLOY BACKUPS` has the rest.
- HOST=0.0.0.0 serves other machines, and PORT is 8080 by default. HOSTS lists the names that people call it by, separated by commas, such as notes.example.com or a router's nas.lan or nas.fritz.box. The server refuses any other, apart from an address or a local name such as localhost.
- STET_BEHIND_PROXY=https says that a proxy in front of it handles TLS. With no proxy, as on a local network, set it to `none`. Passwords and cookies then travel unencrypted.
- DATA is the folder that it saves in, which has to be on a disk that lasts. After the first start, set DATA_THERE=1, so that it won't start empty if that disk is missing. Back it up with `out/backup --from FOLDER --to NEW_FOLDER`, and never with cp.
- ADMIN_EMAIL and ADMIN_PASSWORD add an admin. Use an address that's yours, since its mail can reset the password. If no admin can sign in, a new address adds another.
- SMTP is the mail relay's HOST:PORT, and SMTP_LOGIN is user:password@HOST if it needs a login. MAIL_FROM is the sender's address, and SITE_URL is where a mail's links lead.
