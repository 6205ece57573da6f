# Lessons That Reach the Station

This page helps a distance school's teacher choose lessons that a child can really receive before they're needed. For each version of a lesson, it works out when every part would arrive by satellite download, radio or mail plane. It keeps a shortlist for each station, and writes the family a note of what comes on each day.

The school, its pupils and its 24 lessons are made up, and so is the date: it's always the night before a four-week February.

## Running it

The page is written in Stet, and has no server. With Node 22.15 or later, run this and open http://127.0.0.1:8080.

    stet run --watch

To check a change, run `stet prove` and then `stet test --scripts`, which needs Chromium.

## Planning a week

A fresh page has Ruby, Science and Mon 8 Feb picked. She and her brother Tom share 60 MB a night. Each card shows a lesson's versions, with the day that each would be complete or the reason that it can't be.

1. Press **Add to shortlist** on “Why the Moon changes shape”. Its video takes 260 MB, so “Where bore water comes from” switches to Audio, and “Build a torch” drops out.
2. Press **Make room** on “Build a torch”. The one way changes the Moon from Video to Audio + slides. Press **Choose**, and both are on the shortlist.
3. Pick **Tom**, and press **Needed for Tom by Mon 8 Feb** on the Moon's card.
4. Pick **Radio** on “Where bore water comes from”, and press **Add to shortlist**.
5. Press **Note for the family**, and then **Copy** or **Print**. The copied note reads:

```
February's lessons for Gidgee Downs

Mon 1 Feb
- Downloaded overnight: “Why the Moon changes shape” for Ruby and Tom (Recording)
- Downloaded overnight: “Why the Moon changes shape” for Ruby and Tom (Slides)

Tue 2 Feb
- Radio at 9:00 am, 25 min: “Where bore water comes from” for Tom (Broadcast)

Sun 7 Feb
- Downloaded overnight: “Build a torch” for Ruby (Video)

Thu 11 Feb
- On the mail plane: “Why the Moon changes shape” for Ruby and Tom (Moon diary, optional)
```

The test in site/src/readme.tests follows these steps.

In the note, **Short, for a text message** gives one line for each day. On the shortlist, **Change** sets a lesson's due date, pupils and version, and **Change connection** cuts an allowance or floods an airstrip. **For the whole class** compares all five stations.

## Rules that must always hold

The first three hold whatever is added, changed, undone or loaded.

1. A lesson is offered only if all its required parts arrive by the due date. Once it's listed, it's complete by the date on which each pupil named on it needs it.
2. The shortlist never exceeds the household's data allowance or listening time, and never has overlapping broadcasts.
3. A lesson that depends on pictures is never offered as audio alone. If it's heard on the radio, its pictures are in the house before its first broadcast.
4. Make room offers a way for every listed lesson whose change alone would do. A way changes only the two lessons that it names, just as it said, and no lesson comes off, loses a name or misses its due date.
5. Add and Make room never make a listed lesson complete later without saying so first.
6. No lesson comes off for a change of connection without a notice.
7. Neither form of the note lists a recording ahead of the pictures that it needs without saying to wait. In the short note, the wait is inside that recording's own item.
8. The short note has every required part once, on the same day as the full note has it.
9. If the full note differs from what it was when either form was last printed or copied, the station's shortlist says so, unless that was dismissed. Switching between the forms changes no booking, and never raises or clears this warning.
10. Tab and Shift+Tab bring the focused control into view, with its lesson's title if it's on the shortlist. It's clear of the shortlist's buttons and warning, and of the floating Shortlist button.

## The other rules

### When a lesson arrives

- A part that arrives on the due date is on time.
- Brothers and sisters share one shortlist, one allowance and one radio. A lesson is sent to them once, and has one due date. Until a pupil is named on it, their card and the class's table only show when it's now expected.
- The allowance is nightly, and doesn't carry over. A download resumes the next night, and is there for any broadcast on the day that it finishes.
- The download that's due first goes first, so an urgent lesson can delay another. A tie goes to the lesson that's due sooner, and then to the one that's higher on the list.
- Slides that go with a broadcast are due on its day, along with any other download in that version.
- Listening time is the minutes a day that a household can spend at the radio. A recording doesn't use it.
- Broadcasts repeat weekly, and a serial is heard in order, on separate days. A lesson takes the earliest free airings that its pictures can be in time for, without making anything else late. For a serial, that means the earliest first episode, then the earliest second, and so on. Only Make room moves them for another lesson.
- A pack goes on the first plane after it's ready, and a plane has room for any number. Every pack counts as pictures, but only from the day after it lands, since a plane has no set hour.
- An optional extra comes by mail. It never holds a lesson back, and doesn't count as its pictures.

### The cards

- The search ignores quote marks at either end of a word, and takes a non-breaking space as a space.
- A card selects the richest version that fits, unless you've picked another that does. Going back to the richest forgets your pick.
- If every part could come by the due date, but not the pictures before a broadcast, the card gives that as the reason.
- Before Add, a card warns of the lessons in the current search that would go lighter, lose your pick or drop out.
- It also warns of every listed lesson that would be complete later, in the search or not, and gives both days. Several are shown as a count, which opens to list them in the shortlist's order. “Leaves the others here as they are” only shows if there's no warning at all.
- Needed for, Change, Change connection and Undo don't tell of delays to other lessons.

### Changing a listed lesson

- The shortlist is in order of due date. A lesson goes last for its day when it's added, or gets another version, other airings or another due date. Changing only names, or nothing, moves nothing.
- A lesson that has to change takes the **next best** that fits. It tries other airings of its version, then lighter versions, and then richer ones, each at its earliest airings first.
- **Needed for** names that pupil too, in the station's order, and the earlier due date holds. The lesson keeps its version and airings if they fit, and otherwise takes the next best. The card says beforehand what it would become and when it would be complete, or that it can't come in time.
- **Change** only saves a version that fits, with at least one pupil named, and switches nothing by itself. The same version keeps its airings if they fit, and otherwise takes the first that do. A later date is later for everyone who's named.
- Neither one changes another lesson's version, airings or due date.

### Make room

- A card has the button if its lesson has dropped out, has switched, or is listed but can't reach the pupil by the date, and changing **just one other lesson** would help. Nothing changes until you choose a way.
- A lesson that had dropped out gets the version that its card would then select. One that had switched gets the version that it switched from, and a listed one gets what Needed for would then give it.
- The lesson that gives way keeps its pupils and due date, and takes the next best with which both fit. It goes last for its day, and then the wanted lesson does.
- Ways that only move a broadcast come first, and otherwise they're in the shortlist's order.
- A way gives its own two lessons just their new dates, and warns of delays to the others as a card does.

### Undo

- After Remove, Undo puts the lesson back with the airings that it had. Of the lessons that are due on its day, it follows only those that were above it, whatever names they've gained or lost.
- After Make room, Undo puts both lessons back as they were, in the same way. It's refused unless both are now as Make room left them, so it works again if one was changed and changed back.
- Either Undo is refused if an old booking no longer fits. A refusal says why, and changes nothing.

### Change connection

- The dialog shows what would happen to the shortlist before you save.
- What still fits stays, and is never made lighter to save another lesson. If two no longer fit together, the higher one stays. Each other lesson takes the next best, or else comes off, and nothing is put back by itself.
- Each lesson that comes off gets a line in its station's notice, with its pupils and due date, in the shortlist's order. One that only moves or switches gets none.
- Every station's notice shows above the lessons, and outlasts reloads and later changes until it's dismissed.

### The note

- The note opens in its full form, and Copy and Print give the form that's shown, without the checkbox.
- A recording says to wait if the slides that it needs finish on a later day, or a pack lands on that day or later. In the full note its line ends “Wait for the pictures on Fri 19 Feb.”, with the day that the last comes. The short note has “Fencing a paddock (Recording, Isla, wait until Fri 19 Feb for its pictures)”.
- The short note has the heading and then a line for each day, such as “Mon 1 Feb: Birds by ear (Recording, Ruby and Tom); 2:00 pm Bush ballads aloud (Broadcast, Tom)”, with no line break after the last. Its items are in the full note's order, only a broadcast has a time, and pupils are only named where the station has two. It leaves out optional extras, and any day that has nothing else.
- The warning that a sent note has changed outlasts a reload. It goes when the note is sent again, when it reads as it did, or on Dismiss, which forgets that note.
- Copy counts as sending unless it fails. Print counts even if it's cancelled, since a browser doesn't say, and so does the browser's own Print while the note is open. Copying the text by hand doesn't count.

### Saving

- Shortlists, connections and sent notes are kept in the browser, in two copies, and outlast a crash. A version is saved by a number that it keeps for good, so reordering a lesson's versions changes no booking.
- A saved shortlist that no longer keeps the rules is refitted as it loads, as after a change of connection. An entry with an unknown lesson, version or pupil comes off, and a lesson that was saved twice is kept once. The notice says which lessons moved, switched or came off, but not that a download comes on another night.
- An open Make room follows what another tab saves. Change and Change connection do so in whatever you haven't edited, name by name.
- A choice in Change or Make room does just what was shown. If another tab's save is too recent to have been shown, the choice is refused with a reason and the dialog stays open, even if that save didn't affect it. Add is then refused if it would cause a delay that its card hadn't shown.

## Known limits

- Stet's pages are experimental, and this one has only been tried in Chromium.
- High contrast, as in Windows' contrast themes, hides the selected version, the selected date and the chart's bars.
- A toast can cover the focused control, or the note's buttons.
- A title that's pasted with a full stop or a comma finds nothing.
- A change of connection has no Undo.
- A change in the first instant after a crash can be lost.
- Of two saves within milliseconds, in two tabs, one may be lost. What's left keeps the rules.
- One saved value that can't be read starts all five stations again, unless the second copy is sound, and the page says so until the next change. A household under an unknown station id is kept, but never shown or reported.
- Work that's saved after a rollback to an old build is passed over, with no notice. Such a build only saves the second copy, and today's build reads the first.

## What's proved, and what's only tested

A *booking* is a listed lesson's version, airings, pupils and due date. It *fits* if the shortlist keeps the rules with it. The proofs hold for any lessons and any connection, unless a check stops the step as it runs. Three limits apply throughout:

- **The proofs stop short of the screen, the clipboard, the printer and the browser's storage.**
- **A booking doesn't fix the night that a download finishes.** So another change can make an untouched lesson come sooner or later, though never after its due date.
- **The claims share a few short definitions with the code, and those are only tested.** They say when downloads are due, which rules a booking keeps by itself, when an episode is on air, when broadcasts overlap, when a plane lands, when bookings differ only in names, and when a way only moves a broadcast. They also give the order of a station's pupils and of a day's items, and how a date is written.

In each part below, the list is what's proved. Its heading names the modules with the claims, which are in site/src/rules/ unless it gives a path.

### The shortlist (shortlist, delivery, satellite and usage)

- However a shortlist was made, changed or loaded, each download finishes by the day that it's due, within the allowance. Each episode has a real airing by the due date, and each pack has a plane.
- No day goes over the listening time, and no two broadcasts overlap.
- A lesson that needs pictures has a video, slides or a pack, and no broadcast comes before them. A recording may, and then the note says to wait.
- Each part is dated on the day that it comes, by the rules above, and never after the due date. A lesson that's just been added has the dates that were offered. The files that are said to have come by a day fit in the nights up to it.
- Each of the chart's figures for data and listening time is one booking's true share, and they never go over a day's limit.
- Adding or removing a lesson touches no other booking. Undo after Remove gives back the very list that there was if nothing else has changed, and the lesson's old place if only other lessons' names have.

**Only tested:** The chart counts its packs correctly.

### The cards (offers, search, reach and delays)

- A version is offered exactly when it fits at some choice of airings, and each episode gets the first day that would do.
- The reason for turning a version down is true, though there may be others. A clash is only blamed if more listening time wouldn't help, and the listening time only if some airings clash with nothing.
- A card selects your pick while that fits, and otherwise the first in the lesson's list that does. The class's table gives that first version, and calls a listed lesson late just when a part comes after the date.
- The delays that are found for Add or for a way are true, with their titles and days. None is missed, except that a way may leave out its own two lessons.
- The calendar counts just the lessons that have a version that fits. A **Try** date is the first that works, and every later one works too.

**Only tested:** Each delay is shown, once and in the shortlist's order, and a way does leave out its own two. The search, the cards' other warnings and forgetting a pick are also only tested.

### Needed for and Change (holding and revising)

- After Needed for, the lesson names that pupil too, and is complete by their date and its old one, whatever is added afterward. It keeps its version and airings if they fit, and otherwise gets the next best version. It's only refused if none would fit.
- Change gives just the date, pupils and version that were asked for. The same version keeps its airings if they fit, and otherwise it takes the first that do. A version is only blocked if no airings would fit, and the reason is true.
- Neither alters another booking. Changing only names always works and moves nothing, and otherwise the lesson goes last for its day.

**Only tested:** Needed for takes the earliest airings. A card has that button when it should, and says what it would do. Change can't be saved with nobody named.

### Make room (room/)

- It only looks if a lesson has dropped out, has switched, or is listed but can't reach the pupil by the date. It then finds just those listed lessons whose change alone would do, in any version and at any airings, in the order given above.
- A way changes only its two bookings, just as it said, and each goes last for its day in turn. No lesson comes off, loses a name or is due any later.
- The lesson that gives way keeps its pupils and due date, and takes the next best version with which both fit. The wanted one gets the version given above.
- Undo gives back the very list that there was, if nothing else has changed. Otherwise it gives both lessons their old bookings, takes the wanted one off if it had none, and changes no other. It's refused just if either isn't as Make room left it, or the old bookings no longer fit.

**Only tested:** The lessons take the earliest airings, and a card has the button when there's a way. The reason that Undo gives for refusing is only tested, and so is where it puts the lessons after other changes.

### Change connection (rebooking)

- A booking stays as it is if it fits beside those above it that stay, so a shortlist that suits the connection doesn't change at all.
- Any other lesson gets the next best version that fits around the rest of the new shortlist, and only comes off if none does. The rest aren't made lighter to save it.
- No lesson is made up, or changes its pupils or due date. Whether it's said to have stayed, moved, switched or come off is true.

**Only tested:** A lesson that changes takes the earliest airings.

### The note (site/src/note.stet)

- The full note has a line for every required part, under its own day. Any other line is for an optional extra, on the day that it lands.
- The short note is made from every required part, once, and from nothing else, on the full note's days and in its order. No day is empty or repeated. The line that begins with a date has the title and the part's name for each of that day's items.
- In both forms, a recording says to wait just when pictures that it needs are still to come, and gives the day that the last does. In the short note, the wait comes just before the item's closing bracket.

**Only tested:** The full note has each extra that lands, and neither finished text repeats anything. The rest of what a line says is only tested, as are the checkbox, following another tab, and the warning that a sent note has changed.

### Saving (site/src/school/saved.stet)

- A shortlist of the school's own lessons and pupils loads as it was saved, even if versions have been reordered. Saving one touches no other station.
- Each booking that doesn't load as it was saved gets a notice. The shortlist is refitted to the saved connection, and a booking that matches the school's records only comes off if no version fits.
- A save that changes the connection adds a line with the title of each lesson that came off, in the shortlist's order, and no other. No save of a shortlist loses a line, and dismissing them changes no booking.
- Saving a shortlist or dismissing notices never forgets a sent note. Remembering or forgetting a note touches no shortlist, and no other station's note.

**Only tested:** The JSON reads back, earlier builds' saves still open, a change outlasts a crash, and a dismissed notice goes. Two tabs take turns, and the dialogs follow the other tab or refuse a choice that's out of date.

### What else is only tested

- Each lesson's versions go from the richest to the lightest, the right lessons need pictures, and a version's number and a station's id still mean what they did in old saves.
- The page hands the rules the right pupil, date, pick, shortlist and connection, and saves what they give back, for Undo too.
- Everything that's drawn or worded is only tested. The note reads the same on screen, copied and printed, and a printout has nothing else and no blank sheet.
- The dialogs work by keyboard and on a phone's screen. The keyboard reaches every tooltip, the chart's arrow keys go from day to day, and each stop of Tab can be seen in windows of seven sizes.

### What's checked as it runs

- A dialog's choice is only saved if the shortlist is still the one that it showed, and Add only if it causes no delay but those that its card gave.
- A booking names someone, its version is one of its lesson's as it's saved, and a pupil belongs to a station.
- Saved and typed numbers are in range, and no total overflows.

## The code

In site/src/, rules/ has the rules, with no vars or views, and the longer proofs are in its proofs/. school/ has the made-up data and the saved format. households.stet and planner.stet hold the state, and views/ draws it.

The page's tests share their steps in steps.tests. Generated tests compare offers, delays and each kind of change with rules/model.tests, which lives through the month a day at a time. Another compares the short note with the full one, cut down as it would be by hand. The scripts in test/ print, crash and tab through the built page in Chromium.

The page uses Stet's look, icons, tabs, dialogs, toasts, tooltips and data table. It leaves out three parts:

- It needs no combobox, since there are only seven pupils, four topics and 28 dates, and the search filters the cards in place.
- It needs no extra/sortable, since the shortlist's order comes from its due dates.
- It avoids extra/undo, since restoring an old copy could erase another tab's work. Undo puts back just its own lessons, through the rules.
