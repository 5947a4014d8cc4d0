// When a journey gets where, on the map.
part proofs/timetables

import ./geometry { yards_between }
import ./journeys { Journey, Stage, Task, quarter_miles, time_after }
import ./passages {
  Move, Network, Tick, are_quarter_miles, chain_is_a_quarter_mile, is_chain, is_straight,
  nearest_minute, tick_at,
}
import ./places { PlaceId }
import ./relations { Measure, figure_for }
import ./travel { Speed, Speeds, Travel }

// A task, the minutes at which it begins and ends, and its moves if it's a stage. A stage is cut
// if it has no open road, or if it's across country and a river is in the way. Then it has no
// moves. It's timed as a straight line, so that the shading and the search can tell what a new road
// would do.
pub data Entry { task: Task, begins: Size, ends: Size, moves: List<Move> = [] }

pub data Timetable { entries: List<Entry> }

// It could be done just so. A stage ends at the minute that's nearest to his arrival.
spec fn can_be_done(network: Network, entry: Entry, speeds: Speeds) -> Bool {
  match entry.task {
    :rest(_, minutes) => entry.ends == entry.begins + minutes
    :appointment(_, due) => entry.ends == max(entry.begins, due)
    :stage(stage) => {
      speed = speeds.of(stage.travel)
      minute = 1760 * speed
      is_chain_for(stage, network, entry.moves, entry.begins * minute, speed)
        and entry.ends == (2 * entry.moves[entry.moves.size - 1].arrives + minute) / (2 * minute)
    }
  }
}

spec fn is_chain_for(
  stage: Stage,
  network: Network,
  moves: [Move],
  start: Int,
  speed: Speed,
) -> Bool {
  if stage.is_across_country {
    moves.size == 1 and is_straight(network, moves[0], stage.from, stage.to, start, speed)
  } else {
    is_chain(network, moves, stage.from, stage.to, start, speed)
  }
}

// A stage across country is never timed as quicker than the straight line. If that meets no river,
// it can be done, and takes just that long.
spec fn is_fairly_timed(network: Network, entry: Entry, speeds: Speeds) -> Bool {
  :stage(stage) = entry.task else return true
  if not stage.is_across_country { return true }

  track = network.straight_track(stage.from, stage.to)
  minutes = figure_for(:travel(stage.travel), yards_between(track.from.at, track.to.at), speeds)
  entry.begins + minutes <= entry.ends
    and if track.meetings(network.water.value).size == 0 {
      not is_cut(entry) and entry.ends == entry.begins + minutes
    } else {
      true
    }
}

// It can be done, unless it's a stage that can't be at all, and no other entry for its task
// ends sooner.
spec fn is_soonest(network: Network, entry: Entry, speeds: Speeds) -> Bool {
  (can_be_done(network, entry, speeds) or is_cut(entry)) and every other: Entry {
    if other.task == entry.task
        and entry.begins <= other.begins
        and can_be_done(network, other, speeds) {
      not is_cut(entry) and entry.ends <= other.ends
    }
  }
}

spec fn is_cut(entry: Entry) -> Bool { entry.task is :stage(_) and entry.moves.size == 0 }

// There's an entry for each task, which begins as the one before it ends.
spec fn follows(entries: [Entry], leaves: Int, tasks: [Task]) -> Bool {
  entries.size == tasks.size and every at, entry in entries {
    entry.task == tasks[at] and entry.begins == if at == 0 { leaves } else { entries[at - 1].ends }
  }
}

// The entries take him through all the stops, can be travelled, and are late for nothing.
pub spec fn is_feasible(
  network: Network,
  entries: [Entry],
  leaves: Int,
  tasks: [Task],
  speeds: Speeds,
) -> Bool {
  follows(entries, leaves, tasks) and every entry in entries {
    can_be_done(network, entry, speeds)
      and not (entry.task is :appointment(_, due) and entry.begins > due)
  }
}

pub fn Timetable.new(journey: Journey, network: Network, speeds: Speeds) -> Timetable {
  claim follows(result.entries, journey.leaves, journey.tasks())
  claim every entry in result.entries { is_soonest(network, entry, speeds) }
  claim every entry in result.entries { is_fairly_timed(network, entry, speeds) }

  // If it holds it's on time, and it's broken only if no other timetable would be.
  claim result.holds()
    == is_feasible(network, result.entries, journey.leaves, journey.tasks(), speeds)
  claim every other: List<Entry> {
    if is_feasible(network, other, journey.leaves, journey.tasks(), speeds) { result.holds() }
  } by {
    is_never_behind(
      network,
      result.entries,
      other,
      journey.leaves,
      journey.tasks(),
      speeds,
      other.size,
    )
  }

  // One that's too short is late.
  claim if are_quarter_miles(network) and journey.is_too_short(speeds) { not result.holds() } by {
    if result.holds() {
      takes_quarter_miles(
        network,
        result.entries,
        journey.leaves,
        journey.tasks(),
        speeds,
        result.entries.size,
      )
    }
  }

  var entries = List<Entry>(), now: Size = journey.leaves
  tasks = journey.tasks()
  for at, task in tasks {
    invariant follows(entries, journey.leaves, tasks[..at])
    invariant now == if at == 0 { journey.leaves } else { entries[at - 1].ends }
    invariant every entry in entries { is_soonest(network, entry, speeds) }

    entry = perform(task, now, network, speeds)
    now = entry.ends
    entries.push(entry)
  }

  Timetable { entries }
}

fn perform(task: Task, begins: Size, network: Network, speeds: Speeds) -> Entry {
  claim result.task == task and result.begins == begins and is_soonest(network, result, speeds)
  claim is_fairly_timed(network, result, speeds)

  match task {
    :rest(_, minutes) => Entry { task, begins, ends: begins + minutes }
    :appointment(_, due) => Entry { task, begins, ends: max(begins, due) }
    :stage(stage) => {
      speed = speeds.of(stage.travel)
      moves = soonest_moves(stage, tick_at(begins, speed), network, speed) else {
        yards = yards_between(network.places[stage.from].at, network.places[stage.to].at)
        minutes = Measure.travel(stage.travel).reading(yards, speeds)
        return Entry { task, begins, ends: begins + minutes }
      }

      last = moves[moves.size - 1]
      proof rounds_as_a_figure(begins, last.passage.yards, last.arrives, stage.travel, speeds)
      Entry { task, begins, ends: nearest_minute(last.arrives, speed), moves }
    }
  }
}

fn soonest_moves(stage: Stage, start: Tick, network: Network, speed: Speed) -> List<Move>? {
  if not stage.is_across_country { return network.soonest(stage.from, stage.to, start, speed) }
  [try network.straight(stage.from, stage.to, start, speed)]
}

pub fn Entry.minutes_late(self) -> Size {
  if @task is :appointment(_, due) { max(@begins - due, 0) } else { 0 }
}

// Returns its stage, if that's cut.
pub fn Entry.cut_stage(self) -> Stage? {
  if @task is :stage(stage) and @moves.is_empty() { stage } else { none }
}

// The minutes for which he's at a place during a stage, and whether he takes a ferry there that
// has hours.
pub data Call { place: PlaceId, from: Size, until: Size, keeps_hours: Bool }

// Returns each place that a stage passes, and either of its ends at which he takes such a ferry.
pub fn Entry.calls(self, speeds: Speeds) -> List<Call> {
  :stage(stage) = @task else return []
  speed = speeds.of(stage.travel)
  var calls = List<Call>()
  for at in 0..=@moves.size {
    (came, goes) = (@moves.get(at - 1), @moves.get(at))
    keeps_hours = came?.passage.after is not none or goes?.passage.before is not none
    if not keeps_hours and (came is none or goes is none) { continue }

    calls.push(Call {
      place: came?.passage.to else stage.from,
      from: if came is some(move) { nearest_minute(move.reaches(), speed) } else { @begins },
      until: if goes is some(move) { nearest_minute(move.sets_out, speed) } else { @ends },
      keeps_hours,
    })
  }

  calls
}

pub fn Timetable.stages(self) -> List<Stage> {
  @entries.filter_map(entry => if entry.task is :stage(stage) { stage } else { none })
}

pub fn Timetable.cut_stages(self) -> List<Stage> { @entries.filter_map(entry => entry.cut_stage()) }

pub fn Timetable.moves(self) -> List<Move> { @entries.flat_map(entry => entry.moves) }

pub fn Timetable.is_on_time(self) -> Bool { @entries.all(entry => entry.minutes_late() == 0) }

pub fn Timetable.holds(self) -> Bool {
  claim result == every entry in @entries {
    not is_cut(entry) and not (entry.task is :appointment(_, due) and entry.begins > due)
  }

  @is_on_time() and @entries.all(entry => entry.cut_stage() is none)
}

// Returns the entries that can be travelled, which end before any stage that's cut.
pub fn Timetable.travelled(self) -> [Entry] {
  claim result.is_prefix_of(@entries) and every entry in result { not is_cut(entry) }
  claim result.size == @entries.size or is_cut(@entries[result.size])

  @entries[..@entries.find_where(entry => entry.cut_stage() is not none) else @entries.size]
}
