# Reviews

## 9 January 2027, of c06a34f

**No bug was found.**

### What was tried

All of it was on the built page, in Chromium.

- About 1,800 random steps over the five stations, with up to 24 lessons listed: add, Needed for, Make room, Change, Remove, Undo, change of connection, Copy and reload. After each step, a separate script checked the shortlist, both forms of the note and the warning against the rules, and that the step did what the page had said it would. It didn't check that a version that's turned down really can't fit.
- Double clicks, double taps and a second Enter on Remove, and a double click on Add. Odd searches, and odd numbers in Change connection.
- Two tabs, with Change or the note open in one. Going Back after another tab has saved.
- Saves that were cut short, had a lesson twice, had audio alone or no longer fitted, and a browser whose storage was full.
- Pasting the copied short note, also from a plain HTTP address. Printing in dark mode, and a screen 320 pixels wide.

### For the owner to decide

None of these breaks a rule in README.md, but each could hurt someone. Each starts from a fresh page.

1. **The short note can seem to put a broadcast on the wrong day.** For Isla, due 19 Feb, add "Fencing a paddock" as Audio + print and bore water as Radio. The line is "Tue 2 Feb: Fencing a paddock (Recording, Isla). Wait for the pictures on Fri 19 Feb.; 9:00 am Where bore water comes from (Broadcast, Isla)". The broadcast is on the 2nd, but a family could read "Fri 19 Feb.; 9:00 am" as its time. The ticket has no such sentence, and whether to keep it is the open question in README.md.
2. **Another lesson's download can slip without a word.** It's still in time for its due date, and the warning appears if a note was sent.
   - For Ruby, add the Moon as Video, due 28 Feb. With due 20 Feb, bore water's card says "Leaves the others here as they are". Adding it moves the Moon from 5 Feb to 10 Feb.
   - For Ruby, add the Moon as Video, due 8 Feb, and the tracks as Video, due 28 Feb. With due 8 Feb, make room for "Build a torch". The dialog names only the Moon and the torch, and the tracks move from 8 Feb to 10 Feb.
3. **The class's table counts a station as reached by a date that isn't held.** For Ruby, add the Moon as Video, due 28 Feb. With due 8 Feb, the table has "Video Fri 5 Feb Shortlisted" for Ruby and Tom. Add bore water as Video for Tom, due 8 Feb, and the Moon comes on the 10th. Bore water's card warns of two other lessons, but not of the Moon. Only Needed for holds the date.
4. **A note that's selected and copied by hand gets no warning.** Add the Moon, select the whole short note and copy it, and then remove the Moon. Nothing says that the family's note is out of date. The ticket says that the teacher has been cutting notes down by hand.
5. **Work done in an earlier build is passed over.** Such a build only saves the second copy. With a lesson added to just that copy, by editing it, today's build showed the shortlist without that lesson, and gave no notice. README.md doesn't mention this one. It only matters after a rollback, or in a tab that still runs an old build.

The owner has already decided these, and they happen as README.md says:

- A Print that prints nothing clears the warning.
- Of two tabs' saves in the same millisecond, one was lost in all six tries, even for different stations.
- One due date of 29, in both saved copies, empties all five stations.
- Cutting Mei to 60 MB, with bore water and the torch as Video, takes the torch off, though bore water as Audio would have saved it.
- Removing the Moon and then the tracks, both as Video for Ruby, and undoing in that same order, swaps them. The Moon moves from 5 Feb to 8 Feb.
- Moving the plane can raise the warning when only an optional extra has moved, and the short note reads the same.

## 9 January 2027, again, of dfb1e73

**One small bug was found, in using the shortlist by keyboard.** No wrong offer, date or booking was found.

### The bug

**Tab stops on a Remove button that can't be seen, and Enter then takes the lesson off.**

- **Input.** Open a fresh page in a window whose inside is 1366 by 650 pixels. Pick Mei, and click Add to shortlist on all six science lessons, from the top. Press Tab 15 times, and then Enter.
- **The right answer.** The button that has the focus can be seen, along with its lesson, since that's all that tells a teacher what Enter will do.
- **What it did.** The 14th and 15th presses went to Change and Remove for "Build a torch", which both stayed hidden behind **Note for the family**. Enter removed the torch, with the usual ten seconds to undo that.
- Which lesson is hidden, if any, depends on the window and the list. At 1366 by 768, with Everything, due 28 Feb and the first ten lessons, it's "How a storm builds". There the only part of the focus ring that shows is round the edge of **Note for the family**, so Enter looks as if it would open the note.

### What was tried

All of it was on the built page, in Chromium, and was chosen for what the review above left out.

- 2,800 random steps, with odd connections, compared with a separate script that tries every version at every airing. It agreed on about 43,000 versions that were turned down, on each card that had or lacked Make room, and on the order, airings and dates in 112 lists of ways. It also agreed on the calendar's counts, the Try dates, the cards' warnings, Needed for, Change, Change connection, the chart's figures and the class's table. It didn't check the reason given for turning a version down.
- Double clicks and double taps on Make room, Choose, Change, Save, Needed for, Undo and the note. A held Enter on Remove. Undo from another station, from the class's table and with Change open.
- Three crashes in a row, and a crash followed by two tabs or by quick reloads. A frozen tab, blocked storage, clearing the site's data with the page open, and going offline.
- Printing while a notice or the message about a failed save shows, and closing the note while it's being copied.
- High contrast, a phone on its side, and a processor six times slower, on which a step took at most 0.2 seconds with 14 lessons listed.

### For the owner to decide

None of these breaks a rule in README.md. Each starts from a fresh page.

1. **A change of connection can't be undone.** For Jarrah, due 10 Feb, add the Moon, the tracks and the torch. Save the airstrip as "Reopens Thu 11 Feb", and all three come off, as the dialog said they would. There's no Undo, and saving the usual connection again leaves the shortlist empty. Nothing then says which lessons were on it.
2. **High contrast hides what's selected.** With forced colours, as in Windows' contrast themes, the selected version and due date look just like the others. The chart has no bars, so a full night looks unused. This was seen in Chromium's emulation.
3. **Looking at another version takes Make room away.** For Ruby, due 8 Feb, add the Moon as Video. Bore water has switched to Audio, and has Make room. Click its Radio, and then Audio again. The notice and the button are gone, and Video can't be picked. They come back if you pick another pupil and return.
4. **Undo's toast covers Note for the family.** At 1366 by 768, add all six science lessons for Mei, due 28 Feb, scroll the whole shortlist into view, and remove the Moon. The toast hides that button until it goes. On a phone, three such toasts cover most of the note's Copy and Print.
5. **A title that's pasted with its full stop finds nothing.** The page's own toast ends with “Birds by ear”. and searching for that, with the stop, finds no lesson. Nor does "Birds by ear," with a comma.
6. **A change in the first instant after a crash is lost without a word.** Add the Moon, kill the browser, open the page again, and add "Birds by ear" before the Moon has come back. Only the Moon is left. It took a script to do this, and a tenth of a second later both were kept.
