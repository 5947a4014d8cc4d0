# Notes

## Open questions
None.

## Rules that must always hold
1. Nobody crosses a river except by a bridge or a ferry that exists in that book.
2. Every broken claim is listed with its chapter, and no claim that holds is called broken.
3. A place that a published book has fixed stays locked and unmoved until I unlock it, by `l` or by answering `y`.
4. If I put a place down on a shaded spot, its claims hold. If a spot isn't shaded, they don't.
5. If I'm told that a map fits, it does, and if I'm told that no map can, none can.
6. The travel table that I export agrees with the checks.
7. I never lose my work. No county file is ever lost to a save, whoever wrote it and whether or not it can be read.
8. A claim that's called too short can't hold anywhere on the grid at those speeds.
9. Every timetable can really be travelled: no river is crossed without that book's bridge or ferry, and no ferry is taken outside its hours.
10. A journey is called broken only if no way through its stops is on time.
11. My counties open as before, with the same verdicts and exports.
12. A stage across country is never timed as quicker than the straight line at that speed, to the nearest minute.
13. Going across country adds no road to my county, and changes no other claim's verdict and no figure in the travel table.
14. A bridge or a ferry carries me over any river within half a mile of it, the half mile included, and no road or stage that was open before is closed.

## Other rules
- Places stand on a grid of quarter miles, up to 500 miles each way from the middle. No two share a spot or a name. Names are compared without case, a leading "the", or the full stops and commas around their words.
- Names and claims are read as they look: a tab or a no-break space is a space, and a soft hyphen or a zero-width space is dropped. If two saved names look alike, a claim that names either is refused until she renames one.
- A direction holds within 45 degrees to either side, so due north isn't north-east, and exactly north-east isn't north.
- A plain amount may be off by a quarter either way, so "an hour's ride" is 45 to 75 minutes. "Within" and "at least" are exact.
- Claims are judged by the figure that's shown, to the nearest minute or hundredth of a mile. A claim can give up to 10,000 miles or a million minutes.
- A claim is too short if a quarter mile is already more than it allows, by that same figure at the county's present speeds. It's accepted and listed as broken, and she's told why, wherever its places stand.
- A range, such as "10-5 miles" or "half an hour-45 minutes", is refused. Only whole days or hours can have a remainder, so "1 hour-45 minutes" is one time. A time is kept to the nearest minute.
- A way of travel that's given twice is read once, in a journey's stage too, and "by road" adds nothing to it. With two different ways she's asked which she means. "As the crow flies" is another way, and so is "by road" for a stage across country.
- A refusal quotes the first word that can't go on from what came before, with the next if it's "the", "a" or "an". A phrase that's only unfinished, such as "as the crow", is blamed where it stops being understood, which may be its first word. After a whole stage of a journey, a phrase that isn't known, such as "at a canter" or "by 6 pm", is blamed at its first word.
- "Go to" and "go across country to" are refused for someone on foot or on a horse, and she's told which verb to use.
- A claim by road that has no open road is broken, even if it says "at least".
- A journey has one to twelve stages. It may revisit a place, but not go where he already is. It names its start and each stage's end, and not the places that it only passes.
- Each clock time in a journey is the first such time after the clock time before it, so the same time twice is a day apart. "Dawn" and "dusk" are refused, and she's asked for a clock time.
- A time from "1:00" to "12:59" that has no am or pm and no leading zero is refused, in a journey or a ferry's hours, and she's asked which she means. So is a bare "6". "03:30", "0:30" and "15:30" are on the 24-hour clock.
- Halts come only between stages, and several can follow one another. A halt is in minutes or hours, and never days, or else until a time. Nobody rests unless she says so. A journey whose halts alone make it late is refused.
- A stage keeps to the roads unless it says "across country", which only someone on foot or on a horse can do. It then goes in a straight line at the usual speed, even where a road would be sooner. It crosses rivers just as a straight road between its two places would, with any wait for a ferry. He doesn't ford one, turn aside to look for a crossing, or use one that the line only passes.
- A stage by road takes the way that arrives soonest in that book, waits included. Every stage's arrival is rounded to the nearest minute, and the next step starts then.
- A journey is broken if a stage by road has no open road, if a river stops one across country, or if he's late for "arrive by" or any "wait until". If he's late for a halt he goes straight on. She's told the first place that he's late for, and the first stage that can't be travelled, where the timetable ends.
- A timetable starts on day 1, and day 2 begins at the next midnight, which is shown as "12 am on day 2". While a journey is selected in the list, Page Up and Page Down scroll it and not the list.
- While a journey is selected in the list, each of its stages across country is a straight line on the map. One that a river stops is drawn as a cut road is, with its ✕.
- A journey is too short if it would be late even with quarter-mile stages and no wait for a ferry.
- Roads, rivers and places are the same in every book. Only bridges and ferries come and go. A road has at most 1,000 bends.
- A ferry takes no longer than a bridge, apart from a journey's wait for its hours. Other claims and the travel table have no clock, and ignore the hours.
- A ferry's hours are for all its books. They may span midnight, but can't begin and end at one time. Without hours it always runs. A place keeps its hours while it has no ferry, and they then do nothing.
- He crosses when he's at the ferry's place, and outside its hours he waits there until it next opens. Its closing minute counts to the nearest minute, but he never crosses before the very moment that it opens. He doesn't wait if he isn't crossing, or if the place has a bridge in that book. If the places at both ends of a road can carry him over, he takes whichever is sooner.
- A bridge or a ferry carries only the roads that end at its place, over any river within its reach. Adding one leads in the roads that meet the river within that reach, with a bend or two if they need it, which add less than a mile at each end. It never closes a road in another book. It may leave a road there cut, as when that runs between waters too close to steer in, so long as she's told.
- A place that stands right on a river is on its west bank, or its south bank if the river runs due east.
- A published book fixes just the places that its claims name. She can lock any other place by hand.
- A claim that's entered for a book that's already published locks its places, unless a published book named them before. Unticking "Published" unlocks nothing, but undo takes back a lock as it does any change, and never moves the place in the same step.
- An undo or a redo asks first if it would unpublish a book, or unlock a place that a published book names just before that step. Every other one happens at once.
- The question names the book and those places, or gives their number if the names wouldn't fit at 80 by 24. If several published books name the place, it names the one being unpublished, or else the first. `y` takes that one step. Any other key, even `Y`, only drops the question, though Ctrl-C still quits, Ctrl-Z suspends and Ctrl-L redraws.
- A locked place can be renamed, but not removed. Nor can a place that a claim names. Removing a place removes its roads. The notice names the places that they led to, or gives the number of roads if names wouldn't fit at 80 by 24, and then cuts the place's own name short if it has to. A book can only be removed by undo, which lasts until she quits.
- The shading is for the place's own claims, where the cursor stops in each square. That's its middle, unless the map ends first. The cursor's own square isn't shaded, and the list of claims speaks for it. A place that has no claims gets none. Claims whose routes only pass through it show in the count of broken claims.
- `f` has three answers: a map that fits, claims that no map can fit, or that no fit was found.
- Being too short is no ground for "No map can fit", and `f` never blames a lock for it. It still says so if such a claim contradicts another, or if its direction is wrong for places that are locked. The search leaves such a claim out and fits the rest. It then gives that reason, and doesn't suggest other roads or bridges.
- `f` says "No map can fit" of any other journey that would be late with straight lines between its locked places, even if its other stages took no time. It names just the locks that it takes to make it late.
- The search moves only unlocked places that have no bridge or ferry, adds only straight roads, and never changes a ferry's hours. It adds no road for a stage across country. It gives the same answer each time.
- A title is on one line, at one size, however long it is. A map that's widened for it keeps its scale and its height, with the county in the middle.
- An exported map marks each of that book's bridges and ferries, and names no other junction. A place of the kind "crossing" is left off it in a book where it has neither.
- The travel table leaves out junctions and crossings, unless a claim names them, even if that's only a journey. It's UTF-8 with a byte-order mark, for Excel. An export replaces the last one for that book.
- A file is refused if two places share a spot or a name, if a road or a claim names a missing place, or if a claim is from a missing book. The message says which in plain words, names both places that clash, and gives just one fault if there are several.
- A county.json counts as changed elsewhere if its bytes aren't what this window last read or saved, or is about to save. Only a save looks. The copy takes the first free number, and keeps the file's time and permissions. Its name is shown until her next key, and printed again when she quits.
- A second window on the same folder is refused. A save that fails is shown and tried every second, and if it still fails at the end, the county is printed.
