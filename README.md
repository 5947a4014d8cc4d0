# county

A full-screen terminal program for mapping a novel's invented county. You place its villages, draw its roads and rivers, and enter what each chapter claims. It lists every claim that the map breaks, tells you whether any one map could fit them all, and exports a map and a travel table for each book.

    stet build
    cp -r sample wexshire
    tmp/main wexshire

The county is kept in the folder that you name, and each change is saved at once. Name a new folder to start your own. It needs a terminal with Unicode, of 80 by 24 or more. A damaged file is refused and left as it is, with a message that says what to mend.

If something else, such as syncing, changes county.json while it's open, your next save first keeps that file as county-kept-1.json, or the next free number, and tells you the name. The two aren't merged. If it can't be kept, as when the disk is full or you aren't allowed to read it, it's left alone, and the save fails and is tried again. There are two limits. A file that arrives in the instant between a save's last look and its finish can still be lost. And only on Linux does a save wait for a file that another program is still writing.

The sample has four books and two broken claims. Press `n` twice to go to Dower House, and Space to pick it up. The shaded squares fit its claims, so move three to the right and press Space again. Then press `f` to see how the duke could have been home by dawn.

## Keys
| Key | What it does |
|-|-|
| arrows, `n` `N` | Move (further with Shift), or go to the next or previous place |
| `+` `-` `z` | Zoom in, out, or to the whole county |
| `p`, Space | Add a place. Pick one up, or put it down |
| `r`, `w` | Draw a road from a place, or a river. Space makes a bend, and Enter ends it |
| `j` | Make a passing road call at this place. Roads join only at places |
| `b` | Add a bridge or a ferry on a river, in the books that you give, and any hours that the ferry keeps |
| `c`, Tab | Enter a claim or a journey. Go through the claims, and see each one's route and each journey's timetable |
| `f` | Find a map that fits every claim, or the claims that rule one out |
| `[` `]`, `A`, `B` | Turn to another book. Add one. Name or publish this one |
| `l` | Lock or unlock a place. Publishing a book locks those that its claims name |
| `s` | Set the travel speeds |
| `o` | Export this book's map (SVG) and travel table (CSV) into the folder |
| `e`, `x`, `u` `U`, `?`, `q` | Edit, remove, undo and redo, list the keys, quit |

Undo and redo ask first if they would unpublish a book, or unlock a place that a published book names. `y` takes that one step, and any other key drops the question.

An exported map is made wider if its title wouldn't end before the compass. It asks for Georgia, but the title is measured in DejaVu Serif, a wide font, without kerning. That's exact for the usual Latin, Greek and Cyrillic letters, figures and punctuation. A Chinese, Japanese or Korean letter counts as a square, and any other character as that font's widest, which is 1.73 times its size. So such a title may get more room than it needs, and one that's shown in a still wider font may overrun.

## Claims
    Ashby is north of the Mill
    Ravenscourt is an hour's ride from Ashby
    The Swan is within 20 minutes' walk of Kings Bridge
    Saltmarsh is half a day from Ashby by carriage
    Dower House is 3 miles south-west of Ravenscourt
    The Mill is at least 5 miles from the Swan as the crow flies

A plain amount may be off by a quarter either way, while "within" and "at least" are exact. Miles are by road, unless they have a direction or are as the crow flies. People can walk, ride, gallop, or go by cart, carriage or coach, and a day's travel is eight hours. You can give the same way twice, as in "an hour's ride from Ashby on horseback". If you give two, you're asked which you mean.

Places stand on a grid, at least a quarter mile apart. A claim that allows less than that, such as "two minutes' walk" at the usual speed, is accepted but stays broken, and you're told that it's too short for this map. Some other claims of a few minutes can also fall between the grid's spots, and aren't called too short. For example, "4 minutes' walk north-east" can't hold, since the nearest spot that way takes 7.

## Journeys
    Leave Little Hexley at 4:30 am, gallop to Ashby, wait 10 minutes, ride to Ravenscourt, arrive by 6 am
    Leave Dower House at 9 pm, walk across country to Ravenscourt, ride to the Swan, arrive by midnight

A journey is a claim too. If `c` has begun the line with a place's name, Ctrl-U clears it.
- It has one to twelve stages. Each is "walk", "ride", "gallop" or "drive to" a place, or "go to" it "by cart", "by carriage" or "by coach".
- A stage keeps to the roads, unless it's "walk", "ride" or "gallop across country to" a place. A carriage, cart or coach can't do that.
- Between two stages he can "wait" some minutes or hours, or "wait until" a time.
- Times are like "6 am", "4:30 pm", "16:30", "04:30", "noon" or "midnight". Each means the first such time after the one before it, so a journey's clock times are at most a day apart. A stage or a halt that takes longer than that can't be on time. If one could be am or pm, as "4:30" or "11:30" could, you're asked which.

A stage by road takes the way that arrives soonest in that book. One across country goes in a straight line at the usual speed, and needs no road. Each ends at the nearest minute. The journey is broken if a stage has no open road, if a river is in the way across country, or if he's late for "arrive by" or any "wait until". It's too short if he'd be late even with quarter-mile stages and no wait for a ferry. In the list, Page Up and Page Down scroll the selected journey's timetable.

Nobody fords a river. A bridge or a ferry carries you over any river within half a mile of it. It may reach as far as 0.64 miles, since it's also enough that the nearest spot on the grid is within half a mile.

To get over a river across country, end a stage at a bridge or a ferry of that book, and begin the next there. A line that only passes one doesn't use it. A crossing stands on one bank, so calling there from the other bank means crossing, with any wait for the ferry, even if he then goes straight back. The list draws the selected journey's straight lines on the map, with a ✕ where a river stops one. They're never in an export.

To give a ferry hours, such as "6 am-8 pm", press `e` on its place. Outside them, a journey that crosses there waits until it opens, or a stage by road goes round if that's sooner. Other claims and the travel table ignore the hours.

## Fitting
`f` has three answers. "This map fits" shows one, which you can take or leave. "No map can fit" names the chapters that contradict each other, and any locked places that are to blame. "No fit was found" settles nothing: it shows the closest map, and a better one may exist. If a claim is too short, `f` fits what it can of the rest, and gives that as the reason. It adds no road for a stage across country.

## What's proved
The proofs are about the checks, the county's own edits, undo and redo, and the search. What joins those to you is only tested: the keys and forms, reading a sentence, keeping the list up to date, and the words and figures that are shown. No proof rules out a panic.
- **Rivers.** A road is found to meet a river just when the two have a point in common, with the river taken to lie a hair east and north of where it's drawn. A road is open in a book just when each meeting is within reach of a bridge or a ferry of that book, at one of the road's own ends. Every meeting that's truly within half a mile is in reach, and none that's more than 0.64 miles away. In between, it's in reach just if its nearest spot on the grid is within half a mile. The same goes for a stage across country.
- **Routes.** When a claim other than a journey goes by road, its route is unbroken from one place to the other, takes only roads that are open in its book, and is as long as those roads are. No other such route is shorter, and it has no route only if there is none. This rests on the graph library's own proof of its search.
- **Journeys.** A journey holds just when some way through its stops is on time.
  - Its timetable can be travelled, up to any stage that has no way. Each halt and stage begins as the one before it ends.
  - Each stage goes along that book's roads, or in one straight line if it's across country, and no faster than its speed. It crosses each river by that book's bridge, or by a ferry that's running while he's at its place.
  - Each stage ends at the nearest minute. No other way would end sooner, and it has no way only if there is none. Across country, the only way is the straight line, and the only bridges and ferries are those at its ends.
  - Turning a journey into stages and halts, with the day that each time falls on, is only tested. So are the minutes late or to spare, and the times shown within a stage for passing a place or waiting for a ferry.
- **Across country.** Such a stage is never timed as quicker than the straight line at that speed, to the nearest minute. If the line meets no river, he can always go, and it takes just that long. Storing a new or edited claim changes no road.
- **Verdicts.** The list has every claim once, with its book and chapter, and the broken ones come first. A claim other than a journey holds just when its direction and its distance do. A direction holds if it's less than 45 degrees off. A distance is judged to the nearest minute or hundredth of a mile: a plain amount may be off by a quarter either way, and "within" and "at least" are exact. A claim that goes by road never holds without one.
- **Too short.** A claim is found to be too short just when a quarter mile is already more than it allows. A journey is too short just when it would be late with quarter-mile stages and no wait for a ferry. At those speeds neither can hold, wherever the places stand and the roads run.
- **Locks.** Nothing moves or removes a place while it's locked, not even undo, redo or taking a proposed map. The county's own edits and the search are proved to respect locks, and each change is also checked as it's made, and refused if it doesn't.
  - Publishing a book locks every place that its claims name. A journey names its start and each stage's end. A later claim from that book locks those that no published book named before.
  - Only unlocking, undo and redo take a lock away. Of the county's own edits, only unlocking can leave a place free when a published book names it.
  - An undo or a redo asks just when it would unpublish a book, or unlock a place that a published book names. Asking changes nothing, and a yes takes just that step. The question is about just the places that would be unlocked. Which book it names is only tested.
- **Proposed maps.** A map that `f` proposes differs from the one that its search began with only in where the places are, and in the roads that it adds. It changes no claim, book, speed, lock, river, bridge, ferry or ferry's hours, and removes no road.
- **The saved county.** No road or claim refers to a place that isn't there, and no two places share a spot or a name. A file is checked for all that as it's read. Nothing is saved until the file has been read or found to be missing, and a file that can't be read is never taken for an empty county. A save replaces the file that it found only if that has the bytes that the window remembers or is saving, or it has first been copied. That the window remembers the right bytes, what counts as the same name, that each change gets saved, and that a saved county reads back the same, are only tested.

## What's only tested
- The shading agrees with the checks, in every square on the screen, on generated counties at every zoom, and on generated journeys and ferry hours.
- Timetables agree with a slow model that tries every route, on generated journeys. A journey's sentence reads back as it's shown, and the longest can be read whole at 80 by 24.
- Entering a journey changes no other claim's verdict and no figure in the travel table, and `f` adds no road for one that's all across country, on generated journeys.
- "No map can fit" is said of a journey between locked places just when it's late by straight roads and isn't too short, on generated journeys.
- The sample, which has no journeys, is saved byte for byte as it was before there were any.
- The search behind the travel table is proved to find the shortest route wherever there is one. That the table's figures agree with the checks is tested, for every column, on generated counties.
- "No map can fit" is never said of claims that are true of some map, even one that's drawn to the yard, and the chapters that it names conflict by themselves. "This map fits" comes from running the ordinary checks on the proposed map.
- The entry, the list and `f` give the reason for just those claims that are too short, on generated amounts, speeds and spots.
- A bridge added at a ✕ opens that road, and closes no journey, on generated maps. It can fail if the road runs between waters that are too close to steer in, or relies on crossings at both its ends at once. The program then says that the road is still cut.
- Amounts are read as they're written: every number below a thousand in words and figures, and every short run of digits and punctuation. Ranges are refused, including each rising range of times in any two units.
- Every two wordings of a way of travel are read as one way, or else asked about. With a stray word at each point of five claims and journeys, whatever is quoted begins with that word.
- The notice for a removed place tells of its roads at 80 by 24, on generated names and roads.
- A title ends before the compass, and a map that had room for it is unchanged, on generated titles. The sample's exports are as they were, byte for byte.
- Names and claims that are pasted with odd spaces or soft hyphens are read as they look.
- A file that breaks a rule of the saved county is refused with a fault that it really has, on generated files.
- The keys, the picture, and opening and saving, which are tried with simulated crashes and disk failures, and with other programs changing the file between saves and during one. A copy that's kept is whole, replaces nothing, and is named on the screen.
- test/large.py runs the built program on 225 places, 900 claims and 80 journeys of twelve stages, by road and across country.

## The code
| In src/ | What it has |
|-|-|
| county, places, claims, journeys, clock, series, travel | What's saved, and every way to change it |
| geometry, routes, crossings | Lengths, river crossings and shortest routes |
| passages, timetables | The soonest way by road or across country when ferries keep hours, and a journey's times |
| relations, checks, phrases, sentences, itineraries | What a claim means, whether it holds, and its wording |
| trials, shading, conflicts, search | Where a place could go, and whether any map fits |
| app and its parts, viewport | The state of the interface |
| view, map_view, claims_view, forms, question, help | The screen and the keys |
| proofs/ | The lemmas for geometry, routes, passages and timetables |
| main, storage, damage, picture, lettering, travel_table | Starting, saving and exporting |
