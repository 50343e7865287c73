# Notes

## Open questions about the spec
The brief is silent on these. Each line says what the app does today.
- **May a pair hand in parts that don't pass?** Yes, after a warning. The hand-in is marked "Doesn't pass", so that a pair who are stuck can get the composer's comments.
- **May one player do all the work?** Yes, if the run limit allows it, since the brief's three conditions are all that's judged. The composer is warned when a limit is that loose.
- **May both players strike the same note?** Yes. Real kotekan often shares a note.
- **Should composers share their exercises?** They don't, even with an admin. If a composer leaves, their students keep their work, but nobody else can comment on it.
- **Should Approve stop a student whose partner has only just changed a note?** It doesn't. They approve what's on their screen as they press, even if it came a fifth of a second earlier, and the partner can then hand that in. The alternative is to refuse the first press after any change by the partner.
- **Should closing an exercise protect unfinished work?** It doesn't. After a confirmation the composer can remove any pair that has never handed in, even one whose students have both approved, and that can't be undone.
- **Should the composer's table of pairs tell namesakes apart?** It shows only names, which students can change at any time. Addresses are shown only while a pair is being made, and on the People screen.
- **Should strangers be able to join?** They can, and see nothing until they're paired. But they're listed for every composer, and each account may save 100,000 times a day. Seven such accounts filled a 256 MB server, which then refused any student who had saved 1,000 times that day. The alternative is to invite everyone, by `anyone_may_join` in share/joining.stet.

## Rules that must always hold

### Who sees and does what
- Anyone can join, as a student. An admin makes someone a composer, and is a composer too.
- Only a composer sets an exercise, and only that composer changes it or pairs students for it.
- A pair's parts, hand-ins and comments are seen only by its two students and the exercise's composer.
- A student sees an exercise only through a pair that they're in, and not who is in its other pairs. Only composers see email addresses.

### Writing and handing in
- A pair is two different students, one on polos and one on sangsih, and its players never change.
- Nobody changes a part but the student who plays it: not their partner, and not the composer.
- A part has exactly as many beats as the melody.
- Every change to a part makes a new version of it, even one that puts it back as it was.
- Nobody approves for someone else, and an approval is of both parts' versions as they were on that student's screen.
- Nothing is handed in unless both students have approved the very versions that are handed in.
- Handed-in parts stay locked until the composer sends them back, and then both have to approve again.
- A hand-in is never changed or lost.
- Nothing is written, approved, handed in or sent back while an exercise is closed.
- The melody and the run limit never change under a pair.
- Only the exercise's composer comments, and only on something that was handed in.

### Passing
- A pair passes exactly when every melody note is covered, no wrong note sounds, and neither part exceeds the run limit.
- A melody note is covered when at least one part strikes that same note on that beat.
- A strike is wrong when the melody has another note on that beat, or a rest.
- Runs are counted around the repeat. A part with no rest never stops, so it exceeds every limit.
- A hand-in is judged by its own parts, over its own exercise's melody and limit.
- Nobody is set an exercise that can't be passed.

## Other rules that a user would notice
- A melody has 4 to 32 beats. Each is a note from 1 to 7 or a rest, which is written as a dot, a 0 or a dash. So 3-5-6-5 has seven beats. Spaces, commas and bar lines are ignored.
- The run limit is from 1 to 8 beats.
- If a pair is added while the exercise's form is open, an unsaved melody or limit goes back to the saved one.
- There are no due dates. A composer closes an exercise when it's over, can still comment on it, and can reopen it.
- Only a current student can be put in a pair. One may be in several pairs of an exercise, since a class may have an odd number.
- A composer who is making a pair sees each student's email address beside their name, since anyone can choose any name.
- Reusing another exercise's pairs leaves out any pair with someone who is no longer a student.
- A comment is on the hand-in that was showing when it was begun. Its box stays open until it's sent, whichever try is then showing.
- A composer can watch a pair's parts as they're written.
- A pair can be removed, with its work, until its first hand-in. An exercise can be deleted while it has no pairs.
- A composer who is made a student loses sight of their exercises, until they're a composer again.
- Once both have approved, either student hands in. A pair counts as passed in the lists only while its passing parts are handed in.
- Anyone can change their own name. A student whose invitation is withdrawn stays in their pairs, as "A former student".
