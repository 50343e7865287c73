# Notes

## Open questions about the spec
None.

## Rules that must always hold

### Who sees and does what
- Anyone can join, as a student. An admin makes someone a composer, and is a composer too.
- Only a composer sets an exercise. Only that composer changes it, pairs students for it or comments, and a comment is always on a hand-in.
- A pair's parts, hand-ins and comments are seen only by its two students and the exercise's composer.
- A student sees an exercise only through a pair that they're in. They never see who is in its other pairs, or the composer's preview of passing parts. Only composers see email addresses.

### Setting an exercise and its pairs
- Each part has at least one key, from the notes 1 to 7. A key that both parts have is shared.
- Nobody is set an exercise that can't be passed, and none that can be passed is refused, so long as each part has a key.
- On both forms, a melody that's tapped, or partly tapped, is kept whenever the same melody, typed, would be, with the rest of the form. That includes "Rest" and removing the last beat.
- A pair is two different students, one on polos and one on sangsih, and its players never change.
- In "Add a pair", a listed student's whole address picks that student and nobody else, with or without Enter. Case and spaces around it are ignored, but accents aren't. However someone is picked, the form shows their own address in full, apart from their name, and that's who gets the pair.
- What a pair is judged by never changes under them: the melody, the run limit, each part's keys, and whether both must strike a shared key.

### Writing and handing in
- Nobody changes a part but the student who plays it, and it always has exactly as many beats as the melody.
- A part that's typed is saved as typed, whatever spaces or Enters come among or after its beats.
- Every change to a part makes a new version of it, even one that puts it back as it was.
- Nobody approves for someone else, and an approval is of both parts' versions as they were on that student's screen when they pressed. Nothing is handed in unless both students have approved those very versions.
- A hand-in is never changed or lost. Its parts stay locked until the composer sends them back, and then both have to approve again.
- Nothing is written, approved, handed in or sent back while an exercise is closed.
- Closing an open exercise collects exactly its pairs that aren't handed in, have both approved, and pass, going by what's saved at that moment. Both happen together or neither does, no work is collected twice, and no note or other pair is changed. That's the only way that anyone but a pair's students hands in, and exactly those hand-ins are marked as collected.

### Passing
- A pair passes exactly when every melody note is covered, no wrong note sounds, and neither part exceeds the run limit. A hand-in is judged by its own parts, over its own exercise's melody, limit and keys.
- A melody note is covered when a part that has its key strikes that same note on that beat. Under "Both must strike a shared key", a note on a shared key is one gap until both parts strike it.
- A strike is wrong when it's off that part's keys, or the melody has another note on that beat, or a rest. It covers nothing, is one wrong note, and counts in a run like any strike.
- Runs are counted around the repeat. A part with no rest never stops, so it exceeds every limit.

## Other rules that a user would notice

### The exercise's form
- A melody has 4 to 32 beats. Each is a note from 1 to 7 or a rest, which is written as a dot, a 0, a hyphen or an en dash. So 3-5-6-5 has seven beats. An em dash could stand for one rest or two, so it's refused. Commas, bar lines and every kind of white space are ignored, even a space with no width.
- The run limit is from 1 to 8 beats.
- A new exercise starts with all seven keys for both parts, and "Either may strike a shared key". So does every exercise that was saved before there were keys.
- The form says why an exercise can't be passed before it's sent. It names the first beat whose note is on neither part's keys. Failing that, it gives the smallest limit that would work, or says that none up to 8 would.
- While the form holds an exercise that can be passed, locked or not, the composer can see and play one pair of parts that passes it. However that preview wraps, each beat of sangsih is directly under the same beat of polos. The form also warns exactly when a pair could pass with one part silent, which is allowed.
- If a pair is added while the form is open, an unsaved melody, limit, keys or choice about shared keys goes back to the saved one.

### Pairs
- Only a current student can be put in a pair, so reusing another exercise's pairs leaves out any with someone who no longer is one. A student may be in several pairs of an exercise, since a class may have an odd number.
- The picker lists each student's name and address, and a pick puts the address in its field. After a whole address come those whose name matches, and then those whose address does. In each group, those with no partner come first.
- A pair can be removed, with its work, until its first hand-in, even if both have approved or the exercise is closed. An exercise can be deleted while it has no pairs.

### The pair's screen
- A student can write any note, on their keys or off them, and both players may strike the same note. The findings say when a strike is off its part's keys, and which part is missing from a shared note that both must strike.
- Once a student has typed a note or a rest, or used Backspace or Delete, a space or Enter writes nothing, moves nothing and doesn't scroll. That lasts until they press an arrow, tap a note or leave the roll, and a look at another window isn't leaving it. At other times, both keys strike or rest the note under the cursor.
- Unless both parts have all seven keys, the pair's screen and the composer's screen for the exercise state each part's keys, and the roll marks each row with P, S or both. Under "both", those screens say that both must strike a shared key.
- The roll has rows for 4 and 7 only once one is in the melody or a part, or is a key in an exercise that doesn't give both parts all seven.
- Once both have approved, either student hands in. They may hand in parts that don't pass, after a warning, so that they can get comments, and those are marked "Doesn't pass". A pair counts as passed in the lists only while its passing parts are handed in.
- After a send-back, both students are told so beside the approvals, until their parts are handed in again. The notice links to the comments only while the hand-in that was sent back has one.
- A comment is on the hand-in that was showing when it was begun. Its box stays open until it's sent, whichever try is then showing.

### Closing
- There are no due dates. A composer closes an exercise when it's over, can still comment on it, and can reopen it, which undoes no hand-in.
- After closing, the composer is told how many hand-ins that press collected, or "Nothing was collected." Each is like any other hand-in, has the time of closing, and is headed "Collected at closing" for good. Any pair whose parts aren't handed in is then listed as "Unfinished". To collect from an exercise that an earlier release closed, reopen it and close it again.

### People
- A stranger who joins sees nothing until they're paired, but is listed for every composer, and may save 100,000 times a day like anyone else.
- Composers don't share exercises, even with an admin. One who is made a student loses sight of theirs, until they're a composer again.
- Any composer can delete an invited student, after a question that names the address and reads the same whether or not they're in a pair. They stay in their pairs as "A former student", and those can never hand in, even if the address is invited again.
- Disabling an invited student ends their link, but keeps their pairs. Once they're enabled, inviting them again sends a new one.
