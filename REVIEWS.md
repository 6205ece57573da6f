# Reviews

## 9 January 2027, of c06a34f

**No bug was found.**

### What was tried

All of it was on the built page, in Chromium.

- About 1,800 random steps over the five stations, with up to 24 lessons listed: add, Needed for, Make room, Change, Remove, Undo, change of connection, Copy and reload. After each step, a separate script checked the shortlist, both forms of the note and the warning against the rules, and that the step did what the page had said it would. It didn't check that a version that's turned down really can't fit.
- Double clicks, double taps and a second Enter on Remove, and a double click on Add. Odd searches, and odd numbers in Change connection.
- Two tabs, with Change or the note open in one. Going Back after another tab has saved.
- Saves that were cut short, had a lesson twice, had audio alone or no longer fitted, and a browser whose storage was full.
- Pasting the copied short note, also from a plain HTTP address. Printing in dark mode, and a screen 320 pixels wide.

### For the owner to decide

None of these breaks a rule in README.md, but each could hurt someone. Each starts from a fresh page.

1. **The short note can seem to put a broadcast on the wrong day.** For Isla, due 19 Feb, add "Fencing a paddock" as Audio + print and bore water as Radio. The line is "Tue 2 Feb: Fencing a paddock (Recording, Isla). Wait for the pictures on Fri 19 Feb.; 9:00 am Where bore water comes from (Broadcast, Isla)". The broadcast is on the 2nd, but a family could read "Fri 19 Feb.; 9:00 am" as its time. The ticket has no such sentence, and whether to keep it is the open question in README.md.
2. **Another lesson's download can slip without a word.** It's still in time for its due date, and the warning appears if a note was sent.
   - For Ruby, add the Moon as Video, due 28 Feb. With due 20 Feb, bore water's card says "Leaves the others here as they are". Adding it moves the Moon from 5 Feb to 10 Feb.
   - For Ruby, add the Moon as Video, due 8 Feb, and the tracks as Video, due 28 Feb. With due 8 Feb, make room for "Build a torch". The dialog names only the Moon and the torch, and the tracks move from 8 Feb to 10 Feb.
3. **The class's table counts a station as reached by a date that isn't held.** For Ruby, add the Moon as Video, due 28 Feb. With due 8 Feb, the table has "Video Fri 5 Feb Shortlisted" for Ruby and Tom. Add bore water as Video for Tom, due 8 Feb, and the Moon comes on the 10th. Bore water's card warns of two other lessons, but not of the Moon. Only Needed for holds the date.
4. **A note that's selected and copied by hand gets no warning.** Add the Moon, select the whole short note and copy it, and then remove the Moon. Nothing says that the family's note is out of date. The ticket says that the teacher has been cutting notes down by hand.
5. **Work done in an earlier build is passed over.** Such a build only saves the second copy. With a lesson added to just that copy, by editing it, today's build showed the shortlist without that lesson, and gave no notice. README.md doesn't mention this one. It only matters after a rollback, or in a tab that still runs an old build.

The owner has already decided these, and they happen as README.md says:

- A Print that prints nothing clears the warning.
- Of two tabs' saves in the same millisecond, one was lost in all six tries, even for different stations.
- One due date of 29, in both saved copies, empties all five stations.
- Cutting Mei to 60 MB, with bore water and the torch as Video, takes the torch off, though bore water as Audio would have saved it.
- Removing the Moon and then the tracks, both as Video for Ruby, and undoing in that same order, swaps them. The Moon moves from 5 Feb to 8 Feb.
- Moving the plane can raise the warning when only an optional extra has moved, and the short note reads the same.
