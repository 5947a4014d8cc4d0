# county

A full-screen terminal program for mapping a novel's invented county. You place its villages, draw its roads and rivers, and enter what each chapter claims. It lists every claim that the map breaks, tells you whether any one map could fit them all, and exports a map and a travel table for each book.

    stet build
    cp -r sample wexshire
    tmp/main wexshire

The county is kept in the folder that you name, and each change is saved at once. Name a new folder to start your own. It needs a terminal with Unicode, of 80 by 24 or more.

The sample has four books and two broken claims. Press `n` twice to go to Dower House, and Space to pick it up. The shaded squares fit its claims, so move three to the right and press Space again. Then press `f` to see how the duke could have been home by dawn.

## Keys
| Key | What it does |
|-|-|
| arrows, `n` `N` | Move (further with Shift), or go to the next or previous place |
| `+` `-` `z` | Zoom in, out, or to the whole county |
| `p`, Space | Add a place. Pick one up, or put it down |
| `r`, `w` | Draw a road from a place, or a river. Space makes a bend, and Enter ends it |
| `j` | Make a passing road call at this place. Roads join only at places |
| `b` | Add a bridge or a ferry on a river, in the books that you give |
| `c`, Tab | Enter a claim. Go through the claims, and see each journey's route |
| `f` | Find a map that fits every claim, or the claims that rule one out |
| `[` `]`, `A`, `B` | Turn to another book. Add one. Name or publish this one |
| `l` | Lock or unlock a place. Publishing a book locks those that its claims name |
| `s` | Set the travel speeds |
| `o` | Export this book's map (SVG) and travel table (CSV) into the folder |
| `e`, `x`, `u` `U`, `?`, `q` | Edit, remove, undo and redo, list the keys, quit |

## Claims
    Ashby is north of the Mill
    Ravenscourt is an hour's ride from Ashby
    The Swan is within 20 minutes' walk of Kings Bridge
    Saltmarsh is half a day from Ashby by carriage
    Dower House is 3 miles south-west of Ravenscourt
    The Mill is at least 5 miles from the Swan as the crow flies

A plain amount may be off by a quarter either way, while "within" and "at least" are exact. Miles are by road, unless they have a direction or are as the crow flies. People can walk, ride, gallop, or go by cart, carriage or coach, and a day's travel is eight hours.

`f` has three answers. "This map fits" shows one, which you can take or leave. "No map can fit" names the chapters that contradict each other, and any locked places that are to blame. "No fit was found" settles nothing: it shows the closest map, and a better one may exist.

## What's proved
- A road is open in a book just when each point where it was found to meet a river has one of that book's bridges or ferries, and a claim's route takes only roads that are open in its own book. Finding where roads meet rivers, and that a route is unbroken and the shortest, is only tested.
- The list has every claim once, with its book and chapter, and the broken ones come first. Each is judged by where its places are and by its route's length. A direction means what NOTES.md says, no journey holds without a road, and one that's "within" a time holds if its route can be done in that time, and is broken if it takes half a minute more. The other limits on distances, and drawing the list, are only tested.
- Publishing a book locks every place that its claims name. No edit moves, removes or unlocks a locked place, apart from unlocking it, and no map that `f` proposes does so or changes a claim. Locking the places of a claim that's entered after publication is only tested, as is undo.
- No road or claim refers to a place that isn't there. A file is checked for that as it's read.

## What's only tested
- The shading agrees with the checks, on generated counties, and so does the travel table.
- "No map can fit" is never said of claims that are true of some map. "This map fits" comes from running the ordinary checks on the proposed map.
- Reading claims, the keys, the picture and saving, which is tried with simulated crashes and disk failures.
- test/large.py runs the built program on 225 places and 900 claims.

## The code
| In src/ | What it has |
|-|-|
| county, places, claims, series, travel | What's saved, and every way to change it |
| geometry, routes, crossings | Lengths, river crossings and shortest routes |
| relations, checks, phrases, sentences | What a claim means, whether it holds, and its wording |
| trials, shading, conflicts, search | Where a place could go, and whether any map fits |
| app and its parts, viewport | The state of the interface |
| view, map_view, claims_view, forms, help | The screen and the keys |
| main, storage, picture, travel_table | Starting, saving and exporting |
