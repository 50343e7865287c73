# Reviews

## 2027-01-09, of 1cbf82c

### Bugs

**1. Typing a student's whole address in "Add a pair" can pair a stranger, while the field shows the student's address.**

- Input: ayu@example.com and budi@example.com are students. A stranger joins as eve@example.com, and sets their name to `ayu (ayu@example.com)` followed by 79 spaces. The composer types `ayu@example.com` under Polos and presses Enter, picks Budi for Sangsih, and presses "Add pair".
- Right answer: Ayu is paired, since that's exactly her address. At the least, the field shows the address of whoever was picked. NOTES.md says that the composer sees each student's address "since anyone can choose any name", so it's their one way to be sure who gets into a pair.
- What it did: the stranger was listed first, and Enter picked them. The Polos field then read `ayu (ayu@example.com)`, with only a "…" at its far end, and the stranger's own address out of sight. The stranger was put in the pair with Budi, and found the exercise on their first screen. Once they'd renamed themselves `ayu`, the composer's table read "ayu", "budi", as it would have for the right pair.
- The open list does show the stranger's own address, after the false one, until Enter closes it. This was seen in Chromium at 360 pixels, and at 1,280 with em spaces (U+2003) as the padding.
- Ordinary students can set off the wrong pick too. With Agus (bayu@example.com) in the class, typing `ayu@example.com` and Enter picks Agus, though the field then shows that.

I found no other bug, and none in the judging, the approvals, the hand-ins or the collecting.

### For the owner to decide
README.md or NOTES.md names each of these gaps, and each could hurt someone.

- **Passing parts with only one approval aren't collected.** After closing, that pair is listed as "Unfinished", with "Nothing to fix". It's the open question in NOTES.md.
- **That pair can then be removed, and its work is gone for good.** The question says only "What they've written will be deleted", and not that it passes or was approved.
- **When a composer leaves, their pairs are stuck.** With the composer disabled, a hand-in stays locked, its students still read "unless made sends them back", and even the admin can't open it.
- **The table of pairs shows only names,** which students can change. So a wrong pair, as in bug 1, can't be spotted there afterward.
- **Any composer can disable another composer's student.** The table of pairs gives no sign of it.

### What I tried
- **The built server, against a brute-force model.** About 800 random melodies of 4 to 7 beats, with limits, keys and both kinds of sharing. Every refusal and smallest limit matched, and so did what closing collected in the 353 that were accepted. The 32-beat melodies that I chose to be hard took under 10 ms.
- **The page, against a separate model.** The roll's gaps, wrong notes and tiring runs matched on 40 random scores of 4 to 32 beats.
- **Callers at once.** 200 races of two closings, a hand-in and a strike never gave two hand-ins, a wrong count or a changed note in a hand-in.
- **Strangers.** A visitor, an unpaired student, another composer and the admin were refused each of nine calls on a pair and its exercise. The composer couldn't write, approve or hand in.
- **Restarts.** The lists were the same after `kill -9`. With its journal cut in half, the server refused to start, and said why.
- **Doing things twice, and bad networks.** Double presses on "Close exercise" and "Approve both parts", clearing and striking over late and lost calls, and strikes while offline.
- **Unsent typing.** A comment typed while another was being sent, and a reload or Back with a half-written comment or exercise. The text was always kept or quoted, and never moved to another hand-in.
- **Odd input.** Blank, right-to-left, emoji and HTML names, joining with an invited address, and rubbing out the last 7 from the keyboard.
- **The largest screen.** 32 beats with 12 hand-ins, at 360 and 1,280 pixels. One blemish: the tabs over the roll didn't fit, and the chosen one started out of sight. A phone has room for three.

I didn't try the steps for putting it online, or listen to the sound.
