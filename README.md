# Lessons That Reach the Station

A lesson finder for a distance school. It checks which version of each lesson a child can really receive, by satellite download, radio or mail plane, before it's needed. The school, its pupils and its 24 lessons are made up, and so is the date: it's always the night before a four-week February.

It's a web page with no server, written in Stet. Stet's pages are experimental, and this one has only been tried in Chromium.

    stet run --watch    # serves it at http://127.0.0.1:8080, and needs Node 22.15 or later
    stet test --scripts
    stet prove

## Using it

1. Pick a pupil from the stations on the horizon, and then a topic and a due date.
2. Each lesson shows its versions, with the day that each would be complete or the reason that it can't be. The richest one that fits is selected, and you can pick a lighter one.
3. Add a lesson to the shortlist. That uses up data and listening time, so other lessons switch to lighter versions or drop out. Each card warns of that beforehand, for the lessons in the current search.
4. Print or copy the **Note for the family**, which says what comes on each day.

**For the whole class** compares all five stations. **Change connection** cuts an allowance or floods an airstrip, and shows what that would do to the shortlist before you save. Shortlists and connections are kept in the browser.

## The rules

- A lesson is offered only if all its required parts arrive by the due date.
- The shortlist never exceeds the household's data allowance or listening time, and never has overlapping broadcasts.
- A lesson that depends on pictures is never offered as audio alone.
- If such a lesson is heard on the radio, its pictures are in the house before its first broadcast, whatever is added, undone, changed or loaded. A download that finishes on a day came overnight, so it's there for that day's broadcast. A plane has no set hour, so a pack counts from the day after it lands.

The brief left these open, and the page decides them so:

- A part that arrives on the due date is on time.
- Brothers and sisters share one shortlist, one allowance and one radio. A lesson is sent to a household once.
- The allowance is nightly, and doesn't carry over. A download resumes the next night, and the earliest due date goes first. So an urgent lesson can delay another, but never past that one's due date.
- Slides that go with a broadcast are due on the broadcast's day, and take their turn among the downloads by that day. Between downloads that are due on the same day, the lesson that's due sooner goes first, and then the one that was added first. A version's downloads travel together, so a recording that came with such slides would be due with them, though no lesson has one today.
- Listening time is the minutes a day that a household can spend at the radio. A downloaded recording doesn't use it.
- Broadcasts repeat weekly, and a serial is heard in order, on separate days. A lesson takes the first airings that are free, and for which any pictures that it needs can be there without making anything else late. They aren't moved to make room for another lesson. If every part could come by the due date but no such airing is left, the reason given is that the pictures would miss the broadcast.
- A pack goes on the first plane after it's ready, and the plane has room for any number. Every pack counts as having pictures.
- An optional extra comes by mail. It never holds a lesson back, and doesn't count as the lesson's pictures.
- When a connection changes, what still fits stays. Each other lesson tries other airings, then lighter versions, then richer ones, and otherwise comes off the shortlist.
- A saved shortlist that no longer keeps the rules is refitted in the same way as it's loaded, and an entry that names an unknown lesson, version or pupil comes off. A notice above the lessons says which moved, switched or came off, at every station, and stays until it's dismissed, which is why it isn't a toast. As after a change of connection, a download that only comes on another night isn't reported. The page also says so if what was saved can't be read at all.
- Undo puts a lesson back with the airings that it had, and is refused if they no longer keep the rules.

## What's proved

These hold for any lessons and any connection, in calls that return. The claims are in site/src/rules/.

- **A shortlist can't break the rules** (shortlist.stet). The downloads that are due by each day fit in the nights up to it, and each finishes by the day that it's due. Every episode is booked at a real airing by the due date, and every pack has a plane by then. No day goes over the listening time, no two broadcasts overlap, and a lesson that needs pictures has a video, slides or a pack. That includes a shortlist that was loaded or rebooked, since those are built by the same functions.
- **No child hears a lesson before the pictures that it needs** (`Schedule` in delivery.stet). In the dates given for every offer and every shortlisted lesson, the slides finish no later than the day of the first broadcast, and the packs land before that day. That those dates are the true ones is only tested.
- **A version is offered exactly when it fits** around what's already booked (`consider` in offers.stet). The shortlist will accept any offer that was worked out from it, and a version is only turned down if no choice of airings would make it fit.
- **An offer has as many arrival dates as parts,** and none is after the due date (delivery.stet).
- **No night's downloads go over the allowance,** in the figures that the chart is given (satellite.stet and usage.stet).

## What's only tested

- That the arrival dates are the right ones, and not just on time, and that the airings taken are the first that would do. Generated tests compare them with a separate model that lives through the month a day at a time.
- Adding up a version's megabytes and a lesson's minutes on a day, working out the day that its downloads are due, and reading the radio's and the plane's timetables. The claims share those few lines with the code.
- Choosing the richest version, the reasons given, the warnings on the cards, the search, and which version a lesson gets when it's rebooked.
- That each saved lesson loads as it was, or else is named in a notice.
- Everything that's drawn, and the note for the family. Page tests read back the figures, lists and charts.
- That a printout has the whole note and nothing else, with no blank sheet. test/print_note.mjs has Chromium print notes of up to 24 lessons to PDF, and reads back each sheet's text.

## The code

In site/src/, rules/ has the rules, with no vars or views. school/ has the made-up data and the saved format. households.stet and planner.stet hold the state, and views/ draws it.

The page uses Stet's look, icons, tabs, dialogs, toasts, tooltips and data table. It leaves out these parts:

- The combobox, since there are only seven pupils and four topics, and the search filters the cards in place.
- extra/sortable, since the shortlist's order comes from its due dates.
- extra/undo, since restoring an old copy could erase another tab's work. Undo adds the lesson again, through the rules.
