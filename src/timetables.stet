// When a journey gets where, on the map.
import ./geometry { yards_between }
import ./journeys { Journey, Stage, Task }
import ./passages { Move, Network, nearest_minute, tick_at }
import ./places { PlaceId }
import ./relations { Measure }
import ./travel { Speeds }

// A task, the minutes at which it begins and ends, and its moves if it's a stage. A stage that has
// no open road has none. It's timed as a straight line, so that the shading and the search can tell
// what a new road would do.
pub data Entry { task: Task, begins: Size, ends: Size, moves: List<Move> = [] }

pub data Timetable { entries: List<Entry> }

pub fn Timetable.new(journey: Journey, network: Network, speeds: Speeds) -> Timetable {
  var entries = List<Entry>(), now: Size = journey.leaves
  for task in journey.tasks() {
    entry = perform(task, now, network, speeds)
    now = entry.ends
    entries.push(entry)
  }

  Timetable { entries }
}

fn perform(task: Task, begins: Size, network: Network, speeds: Speeds) -> Entry {
  match task {
    :rest(_, minutes) => Entry { task, begins, ends: begins + minutes }
    :appointment(_, due) => Entry { task, begins, ends: max(begins, due) }
    :stage(stage) => {
      speed = speeds.of(stage.travel)
      moves = network.soonest(stage.from, stage.to, tick_at(begins, speed), speed) else {
        yards = yards_between(network.spots[stage.from], network.spots[stage.to])
        minutes = Measure.travel(stage.travel).reading(yards, speeds)
        return Entry { task, begins, ends: begins + minutes }
      }

      Entry { task, begins, ends: nearest_minute(moves[moves.size - 1].arrives, speed), moves }
    }
  }
}

pub fn Entry.minutes_late(self) -> Size {
  if @task is :appointment(_, due) { max(@begins - due, 0) } else { 0 }
}

// Returns its stage, if that has no open road.
pub fn Entry.cut_stage(self) -> Stage? {
  if @task is :stage(stage) and @moves.is_empty() { stage } else { none }
}

// The minutes for which he's at a place during a stage, and whether he takes a ferry there that
// has hours.
pub data Call { place: PlaceId, from: Size, until: Size, keeps_hours: Bool }

// Returns each place that a stage passes, and either of its ends at which he takes such a ferry.
pub fn Entry.calls(self, speeds: Speeds) -> List<Call> {
  :stage(stage) = @task else return []
  speed = speeds.of(stage.travel)
  var calls = List<Call>()
  for at in 0..=@moves.size {
    (came, goes) = (@moves.get(at - 1), @moves.get(at))
    keeps_hours = came?.passage.after is not none or goes?.passage.before is not none
    if not keeps_hours and (came is none or goes is none) { continue }

    calls.push(Call {
      place: came?.passage.to else stage.from,
      from: if came is some(move) { nearest_minute(move.reaches(), speed) } else { @begins },
      until: if goes is some(move) { nearest_minute(move.sets_out, speed) } else { @ends },
      keeps_hours,
    })
  }

  calls
}

pub fn Timetable.cut_stages(self) -> List<Stage> { @entries.filter_map(entry => entry.cut_stage()) }

pub fn Timetable.moves(self) -> List<Move> { @entries.flat_map(entry => entry.moves) }

pub fn Timetable.is_on_time(self) -> Bool { @entries.all(entry => entry.minutes_late() == 0) }

pub fn Timetable.holds(self) -> Bool {
  @is_on_time() and @entries.all(entry => entry.cut_stage() is none)
}

// Returns the entries that can be travelled, which end before any stage that has no open road.
pub fn Timetable.travelled(self) -> [Entry] {
  @entries[..@entries.find_where(entry => entry.cut_stage() is not none) else @entries.size]
}
