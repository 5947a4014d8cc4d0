# Reviews

## 2027-01-07, of cfd37ec
Everything was tried on the built program, in a terminal.
- Journeys: one from each of the ticket's seven cases, a ride across country from every place in the sample to its bridge and to its ferry, a ferry's opening and closing minutes, and `f` on ten broken claims.
- About 75 odd amounts, times and sentences. Names and titles with markup, formulas, accents and control characters, and their exports.
- Files that were empty, cut short, doubled, misspelt, foreign, linked, or replaced while in use. A second window, and a folder that was renamed.
- Undo and redo around publishing, saving every claim again unchanged, and a restart.
- Screens from 1 by 1 up, counties of up to 225 places, and 32 runs of 250 random actions. Nothing panicked or hung.

### Bugs
**1. A ride to a bridge is called broken, and she's told to end it at a bridge.** In a fresh sample, enter for book 4:

    Leave the Mill at noon, ride across country to Kings Bridge, ride across country to the Swan, arrive by 6 pm

- **Right answer:** it holds, reaching the bridge at 1:19 pm and the Swan at 1:55 pm. README.md says that to get over a river you "end a stage at a bridge or a ferry of that book, and begin the next there". NOTES.md says that a bridge carries "over any river within half a mile". This line meets the Wend just once, 0.42 miles from Kings Bridge, at (-3.52, 18.4) on the grid. So rules 2 and 10 are broken.
- **What it did:** "That's broken. A river is in the way from The Mill to Kings Bridge across country. To cross it, a stage has to begin or end at a bridge or a ferry there." `f` finds no fit. The way back is broken too, while the same ride from Ashby or Larkrise Park holds.
- A straight road from the Mill to Kings Bridge is cut in the same way. With it drawn, "The Mill is within 80 minutes' ride of Kings Bridge" should hold at 79 minutes, but is broken at "1 hour 37 minutes, by way of Ashby".

**2. A county.json that's replaced while the program is open is overwritten, with no warning.** Open a copy of the sample. Then put another county.json in its folder that has one more place, as restoring a backup or syncing from a laptop would. In the open window, add a place with `p`.

- **Right answer:** she's told, and the other file's work isn't lost. Rule 7 says "I never lose my work, and a file that can't be read is never overwritten", and a second window is refused for just this reason.
- **What it did:** it saved its own county over the new file. The extra place was gone, with no message and no copy. A damaged file, cut to 3,000 bytes while the program was open, was overwritten in the same way.

### For the owner to decide
Each of these was seen, and all but the last follow from NOTES.md.
- **A crossing is on one bank, and nothing says which.** Give Wend Ferry the hours 6 am-8 pm. In book 1, "Leave Dower House at 9 pm, ride across country to Wend Ferry, ride across country to the Swan, arrive by 11 pm" is 7 hours 38 minutes late. Both its ends are on the east bank, but he waits all night to be ferried over and straight back.
- **Publishing doesn't lock the crossings that a book relies on.** Wend Ferry can be moved two miles east with no question, which breaks a claim of published book 1. It can also be removed, with both its roads.
- **An unlocked place stays unlocked,** even when a new claim from another published book names it. Unlock Ashby, and enter "Ashby is west of the Swan" for book 2.
- **`f` can't rule out a journey through an unlocked place.** "Leave Larkrise Park at noon, ride to Little Hexley, ride to Ashby, arrive by 12:10 pm" can't hold, since its locked ends are 42 minutes apart. `f` says "There may still be one, with other roads or bridges."
- **And it can take minutes to give up on one.** That took 9 seconds with 49 places and 140 claims, and four and a half minutes with 225 places and 980 claims. Esc stops it at once.

## 2027-01-07, second review, of 77af8de
The code is as it was for the first review, so that one's two bugs are still open. This one looked elsewhere, also on the built program in a terminal.
- `f` on 20 counties of 5 to 60 places, whose claims were all true of some map. It never said "No map can fit". It fitted 17, and found no fit for three, of 20 places or more and no roads.
- The exported map's layout, an earlier book's table, and an export that can't be written.
- Journeys of more than a day, and carrying a place that has many journeys.
- Pasting into the map and into a form, keys typed ahead, a note that's taller than the list, and picking out a quarter-mile road at five zooms.
- Odd and nested folder names, a link that leads nowhere, a private file's permissions, SIGHUP, and hand-edited files with a byte-order mark, a repeated id or key, or an empty river.

None of that lost any work, panicked, or gave a verdict that NOTES.md rules out.

### Bugs
**3. A long title runs off the exported map.** In a new folder, add Ashby, and add Ravenscourt 20 miles north and 4 east of it. Press `B`, give the title "The Scandalous Midnight Ride of the Reluctant Duke", and press `o`.

- **Right answer:** the whole title is on the map, inside its border and clear of the compass. The title was accepted, and the map is for her readers.
- **What it did:** it said "Wrote book-1-map.svg", with no warning. The picture is 740 wide, and the heading starts at 50, on one line. The program's own backing for it is 870 wide, and in DejaVu Serif the letters take 873. So it runs through the compass's "N" at 670, and "Reluctant Duke" is cut off at the edge. Any county that's this tall and narrow gets that width. These figures are from the file and the font, as there was no viewer here to draw it, and no Georgia.

### For the owner to decide
Each of these was seen.
- **A stage of more than a day can never hold.** A clock time is always within 24 hours of the one before, and she can't say "the next day". Put Gretna Green 270 miles north of Ashby, locked, with a road from Little Hexley. "Leave Ashby at 6 am, go to Gretna Green by coach, arrive by 2 pm" arrives at 12:06 pm on day 2, and is called 22 hours 6 minutes late. `f` says "No map can fit". A halt of "wait 24 hours" between 9 am and 1 pm is refused for the same reason.
- **A claim can go into a published book, and lock a place, without a word.** The county always opens at book 1. In a fresh sample, press `c`, type "Dower House is west of Saltmarsh" and press Enter. It's filed under book 1, chapter 5, as the form offered, and Dower House is now locked. She's told only that it holds.
- **Removing a place that was joined to a road removes that whole road.** Add Toll House three miles east of Ashby, and press `j` and then `x`. The road from Ashby to Wend Ferry is gone, and a third claim is broken. The notice says only "Removed Toll House", and undo lasts only until she quits.
- **An early book's table gives away a later book's bridge.** Enter "The Swan is within 2 hours walk of Kings Bridge" for book 4, and export book 1. Its map leaves off Kings Bridge, which isn't built until book 3, but its table now has a row to it from every place.
- **Carrying a place that has many unhurried journeys is slow when the map scrolls.** With 60 places at 200 by 60, and 30 four-day journeys from one house, 60 presses of Up took a minute, and Esc waited behind them. With one-day journeys that had an hour to spare, they took 5 seconds. With 120 places and 60 six-day journeys, picking it up took 9 seconds, and the presses over two and a half minutes.
- **"An hour and a quarter's ride" is refused,** and she's told to "Give one distance or time, such as 5 miles or an hour and a half".
