# Notes

## Open questions about the spec
None.

## Rules that must always hold

### Who sees and does what
- Anyone can join, as a student. An admin makes someone a composer, and is a composer too.
- Only a composer sets an exercise, and only that composer changes it or pairs students for it.
- A pair's parts, hand-ins and comments are seen only by its two students and the exercise's composer.
- A student sees an exercise only through a pair that they're in, and not who is in its other pairs. Only composers see email addresses.
- In "Add a pair", typing a listed student's whole address and pressing Enter picks that student and nobody else. Case and spaces around it are ignored, but accents aren't.
- However someone is picked, the form shows their own address in full, apart from their name, and that's who gets the pair.

### Setting an exercise
- On both forms, a melody that's tapped, or partly tapped, is kept whenever the same melody, typed, would be, with the rest of the form. That includes "Rest" and removing the last beat.

### Writing and handing in
- A pair is two different students, one on polos and one on sangsih, and its players never change.
- Nobody changes a part but the student who plays it: not their partner, and not the composer.
- A part has exactly as many beats as the melody.
- A part that's typed is saved as typed, whatever spaces or Enters come among or after its beats.
- Every change to a part makes a new version of it, even one that puts it back as it was.
- Nobody approves for someone else, and an approval is of both parts' versions as they were on that student's screen.
- Nothing is handed in unless both students have approved the very versions that are handed in.
- Handed-in parts stay locked until the composer sends them back, and then both have to approve again.
- A hand-in is never changed or lost.
- Nothing is written, approved, handed in or sent back while an exercise is closed.
- Closing an open exercise collects exactly its pairs that aren't handed in, have both approved, and pass, going by what's saved at that moment. That's the only way that anyone but a pair's students hands in.
- Closing never hands in parts that don't pass, changes no note, and leaves a pair that it doesn't collect just as it is.
- An exercise is closed and its work collected together, or neither happens. The same work is never collected twice.
- A hand-in is marked as collected exactly when a closing made it.
- What a pair is judged by never changes under them: the melody, the run limit, each part's keys, and whether both must strike a shared key.
- Only the exercise's composer comments, and only on something that was handed in.

### Passing
- A pair passes exactly when every melody note is covered, no wrong note sounds, and neither part exceeds the run limit.
- Each part has at least one key, from the notes 1 to 7. A key that both parts have is shared.
- A melody note is covered when a part that has its key strikes that same note on that beat. Under "Both must strike a shared key", a note on a shared key is one gap until both parts strike it.
- A strike is wrong when it's off that part's keys, or the melody has another note on that beat, or a rest. It covers nothing, is one wrong note, and counts in a run like any strike.
- Runs are counted around the repeat. A part with no rest never stops, so it exceeds every limit.
- A hand-in is judged by its own parts, over its own exercise's melody, limit and keys.
- Nobody is set an exercise that can't be passed, and none that can be passed is refused.
- No student's screen shows the composer's preview of passing parts.

## Other rules that a user would notice
- A melody has 4 to 32 beats. Each is a note from 1 to 7 or a rest, which is written as a dot, a 0, a hyphen or an en dash. So 3-5-6-5 has seven beats. Commas, bar lines and every kind of white space are ignored, even a space with no width.
- The run limit is from 1 to 8 beats.
- A new exercise starts with all seven keys for both parts, and "Either may strike a shared key". So does every exercise that was saved before there were keys.
- An exercise in which a part has no keys is refused, even if the other part could play it alone.
- The form says why an exercise can't be passed before it's sent. It names the first beat whose note is on neither part's keys. Failing that, it gives the smallest limit that would work, or says that none up to 8 would.
- One player may do all the work, if the keys and the limit allow it. The form, locked or not, warns exactly when a pair could pass with one part silent.
- While the form holds an exercise that can be passed, locked or not, the composer can see and play one pair of parts that passes it. However that preview wraps, each beat of sangsih is directly under the same beat of polos.
- If a pair is added while the exercise's form is open, an unsaved melody, limit, keys or choice about shared keys goes back to the saved one.
- A student can write any note, on their keys or off them. Both players may strike the same note.
- Once a student has typed a note or a rest, or used Backspace or Delete, a space or Enter writes nothing, moves nothing and doesn't scroll. That lasts until they press an arrow, tap a note or leave the roll, and a look at another window isn't leaving it. At other times, both keys strike or rest the note under the cursor.
- The findings say when a strike is off its part's keys, and which part is missing from a shared note that both must strike.
- Unless both parts have all seven keys, the pair's screen and the composer's screen for the exercise state each part's keys, and the roll marks each row with P, S or both. Under "both", those screens say that both must strike a shared key.
- The roll has rows for 4 and 7 only once one is in the melody or a part, or is a key in an exercise that doesn't give both parts all seven.
- A pair may hand in parts that don't pass, after a warning, so that they can get the composer's comments. The hand-in is marked "Doesn't pass".
- A student approves what's on their screen as they press, even if their partner changed it a moment earlier.
- After a send-back, both students are told so beside the approvals, until their parts are handed in again. The notice links to the comments only while the hand-in that was sent back has one. A comment on an earlier hand-in doesn't count.
- There are no due dates. A composer closes an exercise when it's over, can still comment on it, and can reopen it.
- Passing parts that lack an approval aren't collected, and stay "Unfinished".
- A collected hand-in is like any other, and has the time of closing. Its heading says "Collected at closing" for good, to both students and the composer.
- After closing, the composer is told how many hand-ins that press collected, or "Nothing was collected."
- Reopening collects nothing and undoes nothing. Closing an exercise that's already closed collects nothing either, even if an earlier release closed it with finished work in it. To collect that, reopen it and close it again.
- Only a current student can be put in a pair. One may be in several pairs of an exercise, since a class may have an odd number.
- The picker lists first the student whose whole address is in its field. Then come those whose name matches, before those whose address does, and in each group those with no partner first. A pick puts the address in the field. A whole address counts as picked even without Enter.
- A composer who is making a pair sees each student's email address beside their name, since anyone can choose any name. The table of pairs shows only names, so it doesn't tell namesakes apart.
- Reusing another exercise's pairs leaves out any pair with someone who is no longer a student.
- A comment is on the hand-in that was showing when it was begun. Its box stays open until it's sent, whichever try is then showing.
- A composer can watch a pair's parts as they're written.
- A pair can be removed, with its work, until its first hand-in, even if both have approved or the exercise is closed. An exercise can be deleted while it has no pairs.
- Composers don't share exercises, even with an admin. If one leaves, their students keep their work, but nobody else can comment on it.
- A stranger who joins sees nothing until they're paired, but is listed for every composer, and may save 100,000 times a day like anyone else.
- A composer who is made a student loses sight of their exercises, until they're a composer again.
- Once both have approved, either student hands in. A pair counts as passed in the lists only while its passing parts are handed in.
- Anyone can change their own name.
- Any composer can delete an invited student, after a question that names the address and reads the same whether or not they're in a pair. They stay in their pairs as "A former student", and those can never hand in, even if the address is invited again.
- Disabling an invited student ends their link, but keeps their pairs. Once they're enabled, inviting them again sends a new one.
