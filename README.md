# county

This is a full-screen terminal program for mapping a novel's invented county. You place its villages, draw its roads and rivers, and enter what each chapter claims, such as that the Hall is an hour's ride from Ashby. It lists every claim that the map breaks, tells you whether any one map could fit them all, and exports a map and a travel table for each book.

## A walk through the sample
You need a terminal with Unicode, of 80 by 24 or more. Build the program, and open a copy of the sample:

    stet build
    cp -r sample wexshire
    tmp/main wexshire

The sample has four books, and the list beside the map says "2 of 9 claims broken".

1. **Move a place.** Press `n` twice to go to Dower House, and Space to pick it up. The shaded squares fit its claims, so press the right arrow three times, and Space to put it down. Now one claim is broken.
2. **Find a map that fits.** Press `f` to see how the duke could have been home by dawn. It says "This map fits every claim.", and offers to move Little Hexley. Press Enter to take that map.
3. **Enter a claim.** Press `]` three times to turn to book 4. Press `c`, and then Ctrl-U to clear the line. Type `Ravenscourt is two hours' ride from Ashby`, and press Enter to file it under the chapter that's offered. You're told "That holds. On the map it's 2 hours 4 minutes, by way of Kings Bridge, The Swan."
4. **Export.** Press `o`, and then `q` to quit. The folder wexshire now has the map in book-4-map.svg, and the travel table in book-4-travel.csv.

Each change is saved at once, in that folder's county.json. To start a county of your own, name a new folder.

## Keys
| Key | What it does |
|-|-|
| arrows, `n` `N` | Move (further with Shift), or go to the next or previous place |
| `+` `-` `z` | Zoom in, out, or to the whole county |
| `p`, Space | Add a place. Pick one up, or put it down |
| `r`, `w` | Draw a road from a place, or a river. Space makes a bend, and Enter ends it |
| `j` | Make a passing road call at this place. Roads join only at places |
| `b` | Add a bridge or a ferry on a river, in the books that you give |
| `c`, Tab | Enter a claim. Go through the claims, and see each one's route or timetable |
| `f` | Find a map that fits every claim, or the claims that rule one out |
| `[` `]`, `A`, `B` | Turn to another book. Add one. Name or publish this one |
| `l` | Lock or unlock a place. Publishing a book locks just those that its claims name |
| `s` | Set the travel speeds |
| `o` | Export this book's map (SVG) and travel table (CSV) into the folder |
| `e`, `x`, `u` `U`, `?`, `q` | Edit, remove, undo and redo, list the keys, quit |

Undo and redo ask first if they would unpublish a book, or unlock a place that a published book names. `y` takes that one step, and any other key drops the question.

## Claims
A claim is either a statement about two places, or a journey with clock times.

### Statements
    Ashby is north of the Mill
    Ravenscourt is an hour's ride from Ashby
    The Swan is within 20 minutes' walk of Kings Bridge
    Saltmarsh is half a day from Ashby by carriage
    Dower House is 3 miles south-west of Ravenscourt
    The Mill is at least 5 miles from the Swan as the crow flies

A direction holds if it's less than 45 degrees off. A distance is judged to the nearest minute or hundredth of a mile. A plain amount may be off by a quarter either way, while "within" and "at least" are exact. Miles are by road, unless they have a direction or are as the crow flies. A statement by road never holds without an open road.

People can walk, ride, gallop, or go by cart, carriage or coach, and a day's travel is eight hours. You can give the same means twice, as in "an hour's ride from Ashby on horseback". If you give two, you're asked which you mean.

### Journeys
    Leave Little Hexley at 4:30 am, gallop to Ashby, wait 10 minutes, ride to Ravenscourt, arrive by 6 am
    Leave Dower House at 9 pm, walk across country to Ravenscourt, ride to the Swan, arrive by midnight

If `c` has begun the line with a place's name, Ctrl-U clears it.
- A journey has one to twelve stages. Each is "walk", "ride", "gallop" or "drive to" a place, or "go to" it "by cart", "by carriage" or "by coach". It takes the roads that arrive soonest in that book, and ends at the nearest minute.
- A stage can instead "walk", "ride" or "gallop across country to" a place. It then goes in a straight line at the usual speed, and needs no road. A carriage, cart or coach can't do that.
- Between two stages the traveller can "wait" some minutes or hours, or "wait until" a time.
- Times are like "6 am", "4:30 pm", "16:30", "04:30", "noon" or "midnight". If one could be am or pm, as "4:30" or "11:30" could, you're asked which.

A journey is broken if a stage has no open road, if a river is in the way across country, or if he's late for "arrive by" or any "wait until". When it's selected in the list, Page Up and Page Down scroll its timetable. The map then shows its straight lines, with a ✕ where a river stops one. They're never in an export.

## Rivers
Nobody fords a river. A road needs a bridge or a ferry of that book at one of its ends. To get over a river across country, end a stage at such a crossing, and begin the next there. A line that only passes a crossing doesn't use it.

To give a ferry hours, such as "6 am-8 pm", press `e` on its place. Outside them, a journey that crosses there waits until it opens, or a stage by road goes round if that's sooner. Statements and the travel table ignore the hours.

## Fitting
`f` has three answers. "This map fits" shows one, which you can take or leave. "No map can fit" names the chapters that contradict each other, and any locked places that are to blame. "No fit was found" settles nothing: it shows the closest map, and a better one may exist.

## The fine print
- **Short claims.** Places stand on a grid, at least a quarter mile apart. A statement that allows less, such as "two minutes' walk" at the usual speed, is too short. So is a journey that would be late even with quarter-mile stages and no wait for a ferry. Such a claim is accepted but stays broken, and you're told why. `f` fits what it can of the rest, and gives the same reason. Some other claims fall between the grid's spots, and aren't called too short: "4 minutes' walk north-east" can't hold, since the nearest spot in that direction takes 7.
- **Long stages.** Each clock time in a journey means the first such time after the one before it, so they're at most a day apart. A stage or a halt that takes longer than that can't be on time.
- **Crossings.** A bridge or a ferry carries you over any river within half a mile of it. It may reach as far as 0.64 miles, since it's also enough that the water's nearest spot on the grid is within half a mile. It stands on one bank, so calling there from the other means crossing, with any wait for the ferry, even if he then goes straight back.
- **Damaged files.** A damaged county.json is refused and left as it is, with a message that says what to mend.
- **Changes from elsewhere.** If something else, such as syncing, changes county.json while it's open, your next save first keeps that file as county-kept-1.json, or the next free number, and tells you the name. The two aren't merged. If it can't be kept, as when the disk is full or you aren't allowed to read it, it's left alone, and the save fails and is tried again. A file that arrives in the instant between a save's last look and its finish can still be lost. Only on Linux does a save wait for a file that another program is still writing.
- **Long titles.** An exported map is made wider if its title wouldn't end before the compass. It asks for Georgia, but the title is measured in DejaVu Serif, a wide font, without kerning. That's exact for the usual Latin, Greek and Cyrillic letters, figures and punctuation. A Chinese, Japanese or Korean letter counts as a square, and any other character as that font's widest, which is 1.73 times its size. So a title may get more room than it needs, or overrun in a still wider font.

## What's proved
The proofs cover the checks, the county's own edits, undo and redo, the search, and some rules of saving. No proof rules out a panic.
- **Rivers.** A road or a stage across country is open in a book just when each river that it meets is within reach of that book's bridge or ferry, at one of its own ends. A river counts as lying a hair east and north of where it's drawn.
- **Routes.** A statement by road is measured along a shortest route of open roads, and has none only if there is none. This rests on the graph library's own proof of its search.
- **Verdicts.** The list has every claim once, with its book and chapter, and the broken ones come first. A statement holds just when its direction and its distance do, by the rules above. A journey holds just when some timetable through its stops is on time.
- **Timetables.** A timetable keeps to the speeds, the open roads and the ferries' hours, as far as any stage that can't be travelled, and no stage could end sooner. To the nearest minute, a stage across country takes at least as long as its straight line, and just that long if it meets no river.
- **Short claims.** A claim is found to be too short just as the fine print says. At those speeds it can't hold, wherever the places stand and the roads run.
- **Locks.** The county's edits, undo, redo and the search never move or remove a locked place. Each change is also checked as it's made, and refused if it would. Publishing a book locks the places that its claims name, and a later claim from it locks those that no published book named before. Only unlocking, undo and redo take a lock away. Undo and redo ask just when the section on keys says, about just the places that would be unlocked. Asking changes nothing, and a yes takes just that step.
- **Proposed maps.** A map that `f` proposes differs from the one that its search began with only in where the places are, and in the roads that it adds.
- **The saved county.** No road or claim refers to a missing place, and no two places share a spot or a name. A file is checked for that as it's read. Storing a claim changes no road. Nothing is saved until the file has been read or found to be missing, and one that can't be read is never taken for an empty county. A save replaces the file that it found only if that has the bytes that the window remembers or is saving, or it has first been copied.

## What's only tested
Most of these are tried on generated counties, sentences or files.
- The keys and forms, reading a sentence, keeping the list up to date, and all the words and figures that are shown are only tested. That includes which book undo's question names, the minutes late or to spare, and the times within a stage.
- So is turning a journey into stages and halts, with the day that each time falls on. Timetables are compared with a slow model that tries every route.
- The shading and the travel table's figures agree with the checks.
- "No map can fit" is never said of claims that are true of some map, and the chapters that it names conflict by themselves. "This map fits" comes from running the ordinary checks on the proposed map.
- Entering a journey changes no other verdict and nothing in the travel table, and `f` adds no road for a stage across country.
- A bridge added at a ✕ opens that road, and closes no route. It can fail if the road runs between waters that are too close to steer in, or relies on crossings at both its ends at once. The program then says that the road is still cut.
- An exported map has that book's crossings, and its title ends before the compass.
- Each change gets saved and reads back the same, older files still open, and a damaged file is refused for a fault that it really has. What counts as the same name, and which bytes the window remembers, are only tested too. Saving is tried with simulated crashes and disk failures, and with other programs changing the file.
- test/large.py runs the built program on 225 places, 900 statements and 80 journeys of twelve stages.

## The code
`stet prove` checks the proofs, and `stet test --scripts` runs the tests.

| In src/ | What it has |
|-|-|
| county, places, claims, journeys, clock, series | What's saved, and every way to change it |
| travel | The means of travel, with their wordings and speeds |
| geometry, tracks, crossings | Lengths, which roads a river closes, and leading roads to a new bridge |
| routes | The shortest route along the open roads |
| passages, timetables | The soonest moves when ferries keep hours, and a journey's times |
| relations, checks | What a statement means, and whether each claim holds |
| phrases, sentences, itineraries | Reading and writing claims |
| trials, shading, conflicts, search | Where a place could go, and whether any map fits |
| app and its parts, viewport | The state of the interface |
| mistakes, notices, kept_files | The messages for a form's mistake, a removal and a kept file |
| view, map_view, claims_view, fitting_view, forms, question, help | The screen and the keys |
| main, storage, damage, picture, lettering, travel_table | Starting, saving and exporting |
| proofs/ | The lemmas for geometry, tracks, routes, passages and timetables |
| screen/ | The tests that press keys, with a file for each subject |
