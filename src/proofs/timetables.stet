// Why taking each stage as soon as he can is the best that he can do with the whole journey.
part of timetables

// He ends each task no later than in any feasible timetable.
proof fn is_never_behind(
  network: Network,
  entries: [Entry],
  other: [Entry],
  leaves: Int,
  tasks: [Task],
  speeds: Speeds,
  count: Int,
) {
  require follows(entries, leaves, tasks), is_feasible(network, other, leaves, tasks, speeds)
  require 0 <= count <= tasks.size, every entry in entries { is_soonest(network, entry, speeds) }
  decreases count
  claim every at in 0..count {
    not is_cut(entries[at])
      and entries[at].begins <= other[at].begins
      and entries[at].ends <= other[at].ends
  }

  if count > 0 {
    is_never_behind(network, entries, other, leaves, tasks, speeds, count - 1)
  }
}

// And in any feasible timetable, he ends each no sooner than if its stages were a quarter mile
// long.
proof fn takes_quarter_miles(
  network: Network,
  entries: [Entry],
  leaves: Int,
  tasks: [Task],
  speeds: Speeds,
  count: Int,
) {
  require are_quarter_miles(network), is_feasible(network, entries, leaves, tasks, speeds)
  require 0 <= count <= tasks.size
  decreases count
  claim every at in 0..count {
    time_after(at, leaves, tasks, quarter_miles(tasks), speeds) <= entries[at].begins
      and time_after(at + 1, leaves, tasks, quarter_miles(tasks), speeds) <= entries[at].ends
  }

  if count > 0 {
    takes_quarter_miles(network, entries, leaves, tasks, speeds, count - 1)
    stage_is_a_quarter_mile(network, entries[count - 1], speeds)
  }
}

proof fn stage_is_a_quarter_mile(network: Network, entry: Entry, speeds: Speeds) {
  require are_quarter_miles(network), can_be_done(network, entry, speeds)
  claim if entry.task is :stage(stage) {
    entry.begins + figure_for(:travel(stage.travel), 440, speeds) <= entry.ends
  }

  if entry.task is :stage(stage) {
    rounds_as_a_figure(
      entry.begins,
      440,
      entry.moves[entry.moves.size - 1].arrives,
      stage.travel,
      speeds,
    )
  }

  if entry.task is :stage(stage) and stage.is_across_country {
    track = network.straight_track(stage.from, stage.to)
    prove yards_between(track.from.at, track.to.at) >= 440
  }

  if entry.task is :stage(stage) and not stage.is_across_country {
    speed = speeds.of(stage.travel)
    chain_is_a_quarter_mile(
      network,
      entry.moves,
      stage.from,
      stage.to,
      entry.begins * (1760 * speed),
      speed,
      entry.moves.size - 1,
    )
  }
}

// A stage begins on the minute, so rounding its arrival is the same as rounding the time it takes.
proof fn rounds_as_a_figure(
  begins: Size,
  yards: Size,
  arrives: Tick,
  travel: Travel,
  speeds: Speeds,
) {
  spec minute = 1760 * speeds.of(travel)
  spec ends = (2 * arrives + minute) / (2 * minute)
  spec direct = begins + figure_for(:travel(travel), yards, speeds)
  claim if arrives >= begins * minute + 600 * yards { ends >= direct }
  claim if arrives == begins * minute + 600 * yards { ends == direct }
}
