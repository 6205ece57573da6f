# Lessons That Reach the Station

A lesson finder for a distance school. It checks which version of each lesson a child can really receive, by satellite download, radio or mail plane, before it's needed. The school, its pupils and its 24 lessons are made up, and so is the date: it's always the night before a four-week February.

It's a web page with no server, written in Stet. Stet's pages are experimental, and this one has only been tried in Chromium.

    stet run --watch    # serves it at http://127.0.0.1:8080, and needs Node 22.15 or later
    stet test --scripts
    stet prove

## Using it

1. Pick a pupil from the stations on the horizon, and then a topic and a due date. The search ignores quote marks at either end of a word, and takes a non-breaking space as a space.
2. Each lesson shows its versions, with the day that each would be complete or the reason that it can't be. The richest one that fits is selected, and you can pick a lighter one. Going back to the richest that fits forgets your pick.
3. Add a lesson to the shortlist. That uses up data and listening time, so other lessons switch to lighter versions or drop out. Each card warns of that beforehand, for the lessons in the current search, and also if another lesson would lose the version that you picked, or a listed one would be complete later.
4. If a brother or sister needs a shortlisted lesson too, or it's needed sooner, pick that pupil and date, and press the button on its card, such as **Needed for Tom by Mon 8 Feb**. The card says beforehand what the lesson would become and when it would be complete, or that it can't reach that pupil by then.
5. If a lesson has dropped out, has switched, or is listed but can't reach the pupil by the date, press **Make room** on its card. That lists the ways to fit it in by changing one other listed lesson, and nothing changes until you choose one. **It only ever changes one other lesson.** If it would take two, there's no button, and you can free some room yourself with **Change**.
6. **Change**, on a shortlist entry, sets its due date, its pupils and its version.
7. Print or copy the **Note for the family**, which says what comes on each day. Tick **Short, for a text message** to get one line for each day.

**For the whole class** compares all five stations. **Change connection** cuts an allowance or floods an airstrip, and shows what that would do to the shortlist before you save. Shortlists, connections and the notes that were sent are kept in the browser, and outlast a crash of it.

## Two known limits

- **High contrast hides the selected version, the selected date and the chart's bars.** That's with forced colours, as in Windows' contrast themes.
- **Work that's saved after a rollback to an old build is passed over.** Such a build only saves the second copy, and today's build reads the first, with no notice.

## The rules

- A lesson is offered only if all its required parts arrive by the due date.
- The shortlist never exceeds the household's data allowance or listening time, and never has overlapping broadcasts.
- A lesson that depends on pictures is never offered as audio alone.
- If such a lesson is heard on the radio, its pictures are in the house before its first broadcast, whatever is added, undone, changed or loaded. A download that finishes on a day came overnight, so it's there for that day's broadcast. A plane has no set hour, so a pack counts from the day after it lands.
- A listed lesson is complete by the date on which each pupil named on it needs it, whatever is added afterward.
- Making room changes only the two lessons that the way names, just as it said. No lesson comes off, loses a name or misses its due date.
- A way to make room is offered for every listed lesson whose change alone would do.
- After Make room, Change or Undo, the shortlist keeps all of these rules.
- The note, full or short, never lists a recording ahead of the pictures that it needs without saying to wait. If the slides finish on a later day, or a pack lands on that day or later, the recording's line ends with the day that the last comes, as in “Wait for the pictures on Fri 19 Feb.” Optional extras don't count.
- Every wait in the short note is inside its own recording's item, as in “Fencing a paddock (Recording, Isla, wait until Fri 19 Feb for its pictures)”.
- The short note has every required part once, on the same day as the full note has it.
- If the full note differs from what it was when either form was last printed or copied, and that hasn't been dismissed, the station's shortlist says so.
- No lesson comes off for a change of connection without a notice.
- Add and Make room never make a listed lesson complete later without saying so first.
- Tab and Shift+Tab bring the focused control into view, with its lesson's title if it's on the shortlist. It's clear of the shortlist's buttons and warning, and of the floating Shortlist button. A toast can still cover it.
- Ticking or unticking **Short, for a text message** changes no booking, and never raises or clears that warning.

The owner has decided these:

- A card that can be added covers every lesson on the station's shortlist that would be complete later, in the current search or not, as in "“Why the Moon changes shape” would be complete Wed 10 Feb, not Fri 5 Feb." For several it says “2 listed lessons would be complete later”, which opens to show each, in the shortlist's order. “Leaves the others here as they are” only shows if there's no warning of any sort.
- Each way to make room says the same of lessons besides its own two. For those two, it just gives the day that each would be complete. **Needed for**, **Change**, **Change connection** and Undo don't tell of delays to other lessons.
- **Needed for** names that pupil too, in the station's order, and the earlier due date holds. The lesson keeps its version and airings if they fit, and otherwise tries others as after a change of connection. Other lessons keep their versions, airings and due dates.
- **Make room** gives a lesson that has dropped out the version that its card would then select, one that has switched the version that it switched from, and a listed one what **Needed for** would then give it.
- The lesson that gives way keeps its pupils and due date. It tries other airings of its version, then lighter versions, then richer ones, each at its earliest airings first, and takes the first with which both lessons fit. Ways that only move a broadcast come first, and otherwise they're in the shortlist's order. The changed lesson goes last for its day, and then the wanted lesson goes last for its own.
- Undo after Make room puts both lessons back as they were. If either has been changed or removed since, or the old bookings no longer fit, it says so and changes nothing.
- **Change** only saves a version that fits around the other lessons, with at least one pupil named. It switches nothing by itself. The same version keeps its airings if they fit, and otherwise takes the first that do.
- Both dialogs follow what another tab saves. A choice does what was shown, or else says why and does nothing.
- A lesson that's moved or switched, or whose due date changes, goes last for its day. Changing only names, or nothing, moves nothing.
- The short note has the heading, and then a line for each day, as in “Mon 1 Feb: Where bore water comes from (Recording, Ruby and Tom); 2:00 pm Bush ballads aloud (Broadcast, Tom)”. The items are in the full note's order, only a broadcast has a time, and pupils are only named where the station has two. Optional extras are left out, and so is a day that has nothing else.
- The note opens in its full form, and Copy and Print give the form that's shown. The checkbox isn't printed.
- The warning about the note outlasts a reload. It goes when the note is printed or copied again, when it reads as it did, or on **Dismiss**, which forgets that note. A failed copy doesn't count. A cancelled Print counts, since a browser doesn't say whether anything was printed.
- Each lesson that comes off for a change of connection gets a line in the station's notice above the lessons, in the shortlist's order, as in "“Build a torch” for Jarrah, due Wed 10 Feb, came off when the connection changed." The lines outlast reloads and later changes, until the notice is dismissed. A lesson that only moves or switches gets none, and nothing is put back by itself.
- A change of connection never lightens a booking that still fits, even to save another.
- Of two saves within milliseconds, in two tabs, one may be lost. What's left keeps the rules.
- A damaged save is rescued no further than this. One value that can't be read starts all five stations again, unless the second copy is sound, and the page says so until the next change. A household under an unknown station id is kept, but never shown or reported.
- The rules below for Undo, the order of downloads and notices on loading are accepted.

The brief left these open, and the page decides them so:

- A part that arrives on the due date is on time.
- Brothers and sisters share one shortlist, one allowance and one radio. A lesson is sent to a household once. It has one due date, so a later one that's set by **Change** is later for everyone who's named. Until a pupil is named on it, the day that their card or the class's table shows is only the day that it's now expected.
- The allowance is nightly, and doesn't carry over. A download resumes the next night, and the earliest due date goes first. So an urgent lesson can delay another, but never past that one's due date.
- Slides that go with a broadcast are due on the broadcast's day, and take their turn among the downloads by that day. Between downloads that are due on the same day, the lesson that's due sooner goes first, and then the one that was added first. A version's downloads travel together, so a recording that came with such slides would be due with them, though no lesson has one today.
- Listening time is the minutes a day that a household can spend at the radio. A downloaded recording doesn't use it.
- Broadcasts repeat weekly, and a serial is heard in order, on separate days. A lesson takes the first airings that are free, and for which any pictures that it needs can be there without making anything else late. They're only moved for another lesson if you choose that under **Make room**. If every part could come by the due date but no such airing is left, the reason given is that the pictures would miss the broadcast.
- A pack goes on the first plane after it's ready, and the plane has room for any number. Every pack counts as having pictures.
- An optional extra comes by mail. It never holds a lesson back, and doesn't count as the lesson's pictures.
- When a connection changes, what still fits stays. Each other lesson tries other airings, then lighter versions, then richer ones, and otherwise comes off the shortlist. If two no longer fit together, the one that's higher on the list stays as it is.
- A saved shortlist that no longer keeps the rules is refitted in the same way as it's loaded, and an entry that names an unknown lesson, version or pupil comes off. A lesson that was saved twice is only kept once. A notice above the lessons says which moved, switched or came off, at every station, and stays until it's dismissed, which is why it isn't a toast. As after a change of connection, a download that only comes on another night gets no notice, apart from the warning if that changes a sent note. The page also says so if what was saved can't be read at all.
- The browser's own Print counts as printing the note, while the note is open. Selecting its text and copying that by hand doesn't count, since that may be only a part of it.
- A copied short note has no line break after its last line, since that would be a blank line in a text message.
- A saved entry names its version by a number that the version keeps for good, so reordering a lesson's versions changes no booking.
- Undo puts a lesson back with the airings that it had, and is refused if they no longer keep the rules. Of the lessons that are due on its day, it follows only those that were above it when it came off, whatever names they've gained or lost.
- A serial's earliest airings are those with the earliest first episode, then the earliest second, and so on.
- Undo after Make room goes by how the two lessons are now. So it works again if one was changed and then changed back. Each returns to its place as it would after Remove.
- If another tab's save is so recent that a card hasn't shown it yet, Add is refused if it would cause a delay that the card didn't give.
- An open **Change** follows another tab in whatever you haven't edited, name by name. If a tab's save is so recent that a dialog hasn't shown it yet, the choice is refused and the dialog stays open, even if that save didn't affect it.

## What's proved

A *booking* is a listed lesson's version, airings, pupils and due date. It *fits* if the shortlist keeps the rules with it. The proofs hold for any lessons and any connection, unless a check stops the step as it runs. The claims are in site/src/rules/ unless another folder is named, and the longer proofs are in its proofs/.

Three limits apply throughout:

- **A booking doesn't fix the night that a download finishes.** So a lesson whose booking is untouched can still come sooner or later when another lesson or the connection changes, or one is added or removed, though never after its due date.
- **The proofs stop short of the screen, the clipboard, the printer and the browser's storage.** What's shown, copied, printed and stored is only tested.
- **The claims share a few short definitions with the code,** so a slip in one could change both. These say when a version's downloads are due, which rules a booking has to keep by itself, when an episode is on air, when two broadcasts overlap, on which days a plane lands, when two bookings differ only in names, when making room only moves a broadcast, a pupil's place in the station's order, the order of a day's items in the note, and how a date is written.

### The shortlist

- **A shortlist can't break these rules,** however it was made, changed or loaded (shortlist.stet). The downloads that are due by each day fit in the nights up to it, and each finishes by the day that it's due. Every episode is booked at a real airing by the due date, and every pack has a plane by then. No day goes over the listening time, and no two broadcasts overlap. A lesson that needs pictures has a video, slides or a pack.
- **No broadcast comes before the pictures that its lesson needs** (`Schedule` in delivery.stet). The slides finish no later than the day of the first broadcast, and the packs land before that day. A downloaded recording can come before its pictures, and then the note says to wait.
- **Each part is dated on the day that it comes, with the shortlist as it stands,** and none is after the due date (delivery.stet). A file has the night that it finishes, with the downloads in the order given above. A broadcast has its booked airing, and a pack has the first plane that can take it. Just after a lesson is added, it has the dates that were offered. The files that are said to have come by a day fit in the nights up to it.
- **The chart's figures never go over a night's allowance or a day's listening time** (satellite.stet and usage.stet). Each is one booking's true share of that night or day.

### What's offered

- **A version is offered exactly when it fits** around what's already booked, at some choice of airings (offers.stet). Each episode gets the first day that would do. The reason for turning a version down is a true one, though there may be others. A clash is only blamed if more listening time wouldn't help, and the listening time only if some airings clash with nothing.
- **A card selects the teacher's pick while that fits, and otherwise the first version in the lesson's list that does** (search.stet). The class's table gives that first version, and calls a shortlisted lesson late just when a part comes after the date (reach.stet). That each list goes from the richest to the lightest is only tested.
- **The delays that are found for Add or for a way to make room are true, and none is missed** (delays.stet, search.stet and room.stet). Each is a listed lesson that would be complete later, with its title and both days. A way may leave out its own two lessons. That it does, and that each is given once and in the shortlist's order, is only tested.
- **The calendar counts just the lessons that have a version that fits** (search.stet). A **Try** date is the first that works, and every later one works too (offers.stet).

### Changing the shortlist

- **Adding or removing a lesson touches no other booking** (shortlist.stet). If nothing else has changed since a lesson was removed, Undo gives back the very list that there was, and so the same dates. The lesson also gets its old place if only the names on other lessons have changed.
- **After Needed for, the lesson is complete by that pupil's date and by its old due date,** whatever is added afterward (holding.stet). It names that pupil as well as those that it did, and no other booking changes. Adding only a name always works, and moves nothing. For an earlier date, the lesson goes last for its day. It keeps its version and airings if they fit, and otherwise gets the first version that fits, in the order given above. It's only refused if none would.
- **Make room changes only the two bookings that it names, and just as it said** (`Way` in room.stet). The lesson that gives way keeps its pupils and due date. No lesson comes off, loses a name or is due any later. The changed lesson goes last for its day, and then the wanted one does.
- **Make room finds just those listed lessons whose change alone would do,** in any version and at any airings, and lists them in the order given above (room.stet). It only looks if a lesson has dropped out, has switched, or is listed but can't reach the pupil by the date. The lesson that gives way takes the first version with which both fit, and the wanted one gets the version given above. That the one that gives way takes the earliest airings is only tested.
- **Undo after Make room gives back the very list that there was,** if nothing else has changed (room.stet). Otherwise it gives both lessons their old bookings, takes the wanted one off if it had none, and changes no other booking. It's refused just if either lesson isn't as Make room left it, or the old bookings no longer fit.
- **Change gives one lesson just the date, pupils and version that were asked for, and alters no other booking** (revising.stet). Changing only names always works, and moves nothing. Otherwise the lesson goes last for its day. It keeps its airings if the version's the same and they fit, and otherwise takes the first that do. A version is only blocked if no airings would fit around the other lessons, and the reason given is a true one.
- **A change of connection only drops a lesson that the others leave no room for** (rebooking.stet). Those others aren't made lighter to save it. A booking stays as it is if it fits beside those above it that stay. Otherwise the lesson gets the first version, in the order given above, that fits around the rest of the new shortlist. No lesson is made up, or changes its pupils or its due date. A shortlist that already suits the connection doesn't change at all. Whether a lesson is said to have stayed, moved, switched or come off is true.

### The note

These are in site/src/note.stet. The warning that a sent note has changed is only tested.

- **The full note has a line for every required part, under its own day.** Any other line is for an optional extra, on the day that it lands. What a line says is only tested, apart from the wait for pictures.
- **The short note is made from every required part, once, and from nothing else.** Each is under the day that the full note has it, in the same order, and no day is empty or repeated. The line that begins with that date has the lesson's title and the part's name. That the finished text repeats nothing is only tested, as are its times, pupils and punctuation.
- **In both forms, a recording says to wait just when pictures that its lesson needs are still to come,** and gives the day that the last of them does. In the short note, the wait comes just before the bracket that ends the recording's item.

### Saving

These are in site/src/school/saved.stet, and stop short of the JSON.

- **A shortlist of the school's own lessons and pupils loads as it was saved,** even if a lesson's versions have been reordered. Saving one touches no other station.
- **Each entry that doesn't load as it was saved gets a notice.** The shortlist is refitted to the household's saved connection, and an entry that matches the school's records only comes off if no version of its lesson fits. Dismissing a station's notices changes none of its bookings.
- **A save that changes the connection adds a line for each lesson that came off, with its title,** in the shortlist's order. It adds no other line, and no save of a shortlist loses one. The rest of the line's wording is only tested.
- **Saving a shortlist or dismissing notices never forgets a note that was sent.** Remembering or forgetting a note touches no shortlist, and no other station's note.

## What's only tested

- The definitions that the claims share with the code. Also that a lesson gets the first airings that would do after a change of connection, Needed for or Make room. Generated tests compare offers, rebooking, holding, Change, the ways to make room and the delays with a separate model that lives through the month a day at a time.
- The made-up data: that each lesson's versions go from the richest to the lightest, which lessons need pictures, and that a version's number and a station's id still mean what they did in old saves.
- That the cards and the ways show the delays that were found, the cards' other warnings, when a card has **Needed for** and what it says would happen, the search, and the chart's counts of packs.
- That a card shows **Make room** when there's a way, what the two dialogs say, the reason that Undo gives for refusing, and where the two lessons go if other changes came before that Undo.
- That both dialogs follow another tab, save the list that they showed, refuse one that's out of date, and work by keyboard and on a phone's screen. So is that **Change** can't be saved with nobody named.
- That the shortlist says when a sent note has changed. That covers remembering it on Copy and on either kind of Print, passing over a failed copy, and comparing it with today's full note, whichever form was sent.
- That the short note's checkbox starts unticked, saves nothing, leaves the warning alone, and works by keyboard and on a phone's screen, and that the short note follows another tab. A generated test compares its text with the full note's, cut down as it would be by hand.
- That the page hands the rules the right pupil, date, shortlist and connection, and saves what they give back. That includes the version that the teacher picks, forgetting that pick, Undo, that a dismissed notice goes, two tabs taking turns, and the JSON. Also that an open **Change connection** follows what another tab saves, in the fields that weren't edited.
- Everything that's drawn, and the rest of the wording, including that of the notices and the note. So is that the full note has no line twice, has each optional extra that lands, and has the same lines on screen, copied and printed. Page tests read back the figures, lists and charts.
- That a change outlasts a crash, and that what earlier builds saved still opens. test/crash.mjs kills Chromium two seconds after each kind of change, and starts it again.
- That the keyboard reaches every tooltip (test/keyboard.mjs). In the chart, the arrow keys go from day to day.
- That each control that Tab or Shift+Tab reaches can be seen. test/focus.mjs goes through the page and its dialogs in windows of seven sizes.
- That a printout has the whole note, in the form that's shown, and nothing else, with no blank sheet. test/print_note.mjs has Chromium print notes of up to 24 lessons to PDF, and reads back each sheet's text.

## What's checked as it runs

- That the saved shortlist is still the one that a dialog showed, as its choice is saved.
- That Add causes no delay but those that its card gave, as it's saved.
- That a booking's version is one of its lesson's, as it's saved, that it names someone, and that a pupil belongs to a station.
- That saved and typed numbers are in range, and that no total overflows.

## The code

In site/src/, rules/ has the rules, with no vars or views. school/ has the made-up data and the saved format. households.stet and planner.stet hold the state, and views/ draws it.

The page uses Stet's look, icons, tabs, dialogs, toasts, tooltips and data table. It leaves out these parts:

- The combobox, since there are only seven pupils, four topics and 28 dates, and the search filters the cards in place.
- extra/sortable, since the shortlist's order comes from its due dates.
- extra/undo, since restoring an old copy could erase another tab's work. Undo puts back just that lesson, or the two that a way changed, through the rules.
