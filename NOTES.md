# Notes

## Open questions
None.

## Rules that must always hold
1. Nobody crosses a river except by a bridge or a ferry that exists in that book, and no journey takes a ferry outside its hours. Either carries me over any river within half a mile of it, the half mile included.
2. Every broken claim is listed with its chapter, and no claim that holds is called broken. So a journey is called broken only if no timetable through its stops is on time.
3. A place that a published book has fixed stays locked and unmoved until I unlock it, by `l` or by answering `y`.
4. If I put a place down on a shaded spot, its claims hold. If a spot isn't shaded, they don't.
5. If I'm told that a map fits, it does, and if I'm told that no map can, none can.
6. The travel table that I export agrees with the checks.
7. I never lose my work. No county file is ever lost to a save, whoever wrote it and whether or not it can be read. A county that an older version saved still opens.
8. A claim that's called too short can't hold anywhere on the grid at the county's present speeds. Being too short is itself no ground for "No map can fit", or for blaming a lock.
9. Every timetable can really be travelled. A stage across country is never timed as quicker than the straight line at that speed, to the nearest minute.
10. Going across country adds no road to my county, and changes no other claim's verdict and no figure in the travel table.

## Other rules
These are the ones that SPEC.md and README.md don't give.

### The map
- The grid reaches 500 miles each way from the middle. A road has at most 1,000 bends.
- Roads, rivers and places are the same in every book. Only bridges and ferries come and go.
- Names are compared without case, a leading "the", or the full stops and commas around their words.
- Names and claims are read as they look: a tab or a no-break space is a space, and a soft hyphen or a zero-width space is dropped. If two saved names look alike, a claim that names either is refused until she renames one.
- A locked place can be renamed. A place that a claim names can't be removed.
- Removing a place removes its roads. The notice names the places that they led to, or gives the number of roads if names wouldn't fit at 80 by 24, and then cuts the place's own name short if it has to.

### Bridges and ferries
- A place that stands right on a river is on its west bank, or its south bank if the river runs due east.
- Adding a bridge or a ferry leads in the roads that meet the river within its reach, with a bend or two if they need it, which add less than a mile at each end. It never closes a road in another book.
- A ferry takes no longer than a bridge, apart from a journey's wait for its hours.
- A ferry's hours are for all its books. They may span midnight, but can't begin and end at one time. Without hours it always runs. A place keeps its hours while it has no ferry, and they then do nothing.
- He crosses, or waits, at the ferry's place. Its closing minute counts to the nearest minute, but he never crosses before the very moment that it opens. He doesn't wait if he isn't crossing, or if the place has a bridge in that book. If the places at both ends of a road or a straight line can carry him over, he takes whichever is sooner.

### Reading a claim
- A claim can give up to 10,000 miles or a million minutes. A time is kept to the nearest minute.
- A range, such as "10-5 miles" or "half an hour-45 minutes", is refused. Only whole days or hours can have a remainder, so "1 hour-45 minutes" is one time.
- A stage may repeat its means of travel, as a statement may, and "by road" adds nothing to either. She's asked which she means if "as the crow flies" comes with a means of travel or "by road", or if a stage across country says "by road".
- "By wagon", "carriage ride" and "hard ride" are understood in a statement, but not in a stage.
- "Go to" and "go across country to" are refused for someone on foot or on a horse, and she's told which verb to use.
- "Dawn" and "dusk" are refused, and she's asked for a clock time. In a journey or a ferry's hours, she's asked "am or pm" of a bare "6", and of a time from "1:00" to "12:59" that has no leading zero. "03:30", "0:30" and "15:30" are on the 24-hour clock.
- A refusal quotes the first word that can't go on from what came before, with the next if it's "the", "a" or "an". A phrase that's only unfinished, such as "as the crow", is blamed where it stops being understood, which may be its first word. After a whole stage of a journey, a phrase that isn't known, such as "at a canter" or "by 6 pm", is blamed at its first word.

### Journeys
- A journey may revisit a place, but not go where he already is. It names its start and each stage's end, and not the places that it only passes.
- Several halts can follow one another, and none is in days. Nobody rests unless she says so. A journey whose halts alone make it late is refused.
- A stage across country keeps to its straight line, even where a road would be sooner.
- If he's late for a halt he goes straight on. She's told the first place that he's late for, and the first stage that can't be travelled, where the timetable ends.
- A timetable starts on day 1, and day 2 begins at the next midnight, which is shown as "12 am on day 2". The same clock time twice is a day apart.
- While a journey is selected, a stage across country that a river stops is drawn as a cut road is.

### Publishing and undo
- Unticking "Published" unlocks nothing, but undo takes back a lock as it does any change, and never moves the place in the same step.
- A book can only be removed by undo, which lasts until she quits.
- Undo's question goes by what's published just before that step. It names the book and the places, or gives their number if the names wouldn't fit at 80 by 24. If several published books name a place, it names the one being unpublished, or else the first. Even `Y` only drops the question, though Ctrl-C still quits, Ctrl-Z suspends and Ctrl-L redraws.

### Shading and fitting
- The shading is for the place's own claims, where the cursor stops in each square. That's its middle, unless the map ends first. The cursor's own square isn't shaded, and the list of claims speaks for it. A place that has no claims gets none. Claims whose routes only pass through it show in the count of broken claims.
- The search moves only unlocked places that have no bridge or ferry, and adds only straight roads. It gives the same answer each time.
- With a claim that's too short, `f` doesn't suggest other roads or bridges. It still says "No map can fit" if that claim contradicts another, or if its direction is wrong for places that are locked.
- `f` says "No map can fit" of a journey that isn't too short, but would be late with straight lines between its locked places, even if its other stages took no time. It names just the locks that it takes to make it late.

### Files
- A title is on one line, at one size, however long it is. A map that's widened for it keeps its scale and its height, with the county in the middle.
- An exported map marks each of that book's bridges and ferries, and names no other junction. A place of the kind "crossing" is left off it in a book where it has neither.
- The travel table leaves out junctions and crossings, unless a claim names them, even if that's only a journey. It's UTF-8 with a byte-order mark, for Excel. An export replaces the last one for that book.
- A file is also damaged if a claim is from a missing book. A damaged file's message names both places that clash, and gives just one fault if there are several.
- Only a save looks for a change from elsewhere. The copy keeps the file's time and permissions. Its name is shown until her next key, and printed again when she quits.
- A second window on the same folder is refused. A save that fails is shown and tried every second, and if it still fails at the end, the county is printed.
