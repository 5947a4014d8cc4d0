// A journey as a chapter tells it: when he leaves, where he goes and halts, and when he's due.
import ./clock { ClockTime, next_after }
import ./geometry { yards_per_unit }
import ./places { PlaceId }
import ./relations { Amount, Measure, figure_for }
import ./travel { OffRoad, Speeds, Travel }

pub const max_stages = 12

// A wait is in minutes.
pub type Step =
  | go(Travel, PlaceId)
  | wait(Amount)
  | wait_until(ClockTime)
  | go_across_country(OffRoad, PlaceId)

pub data Journey { from: PlaceId, leaves: ClockTime, steps: List<Step>, arrives_by: ClockTime }
  where flaw_in(from, steps) is none,
    "a journey needs 1 to 12 stages that each go somewhere else, with any halts between them"

pub type Flaw = no_stage | too_many_stages | halt_at_an_end | goes_nowhere(PlaceId)

pub fn flaw_in(from: PlaceId, steps: [Step]) -> Flaw? {
  ends = steps.filter_map(step => step.destination())
  if ends.is_empty() { return :no_stage }
  if ends.size > max_stages { return :too_many_stages }

  var here = from
  for to in ends {
    if to == here { return :goes_nowhere(to) }
    here = to
  }

  has_stages_at_ends =
    steps[0].destination() is not none and steps[steps.size - 1].destination() is not none
  if has_stages_at_ends { none } else { :halt_at_an_end }
}

fn Step.destination(self) -> PlaceId? {
  if self is :go(_, to) | :go_across_country(_, to) { to } else { none }
}

// Returns its start and each stage's end.
pub fn Journey.places(self) -> List<PlaceId> {
  [@from] + @steps.filter_map(step => step.destination())
}

pub data Stage { from: PlaceId, to: PlaceId, travel: Travel, is_across_country: Bool }
  where from != to

// A step, with the place that it begins at. An appointment is a "wait until", or the "arrive by".
// Its time, like all those in a timetable, is in minutes from the midnight that begins day 1.
pub type Task = stage(Stage) | rest(PlaceId, minutes: Amount) | appointment(PlaceId, due: Size)

// Returns where he is once it's done.
pub fn Task.place(self) -> PlaceId {
  match self {
    :stage(stage) => stage.to
    :rest(id, _) | :appointment(id, _) => id
  }
}

pub fn Journey.tasks(self) -> List<Task> {
  var tasks = List<Task>(), here = @from, due: Size = @leaves
  for step in @steps + [:wait_until(@arrives_by)] {
    task: Task = match step {
      :go(travel, to) => :stage(Stage { from: here, to, travel, is_across_country: false })
      :go_across_country(travel, to) =>
        :stage(Stage { from: here, to, travel, is_across_country: true })
      :wait(minutes) => :rest(here, minutes)
      :wait_until(time) => {
        due = next_after(due, time)
        :appointment(here, due)
      }
    }

    here = task.place()
    tasks.push(task)
  }

  tasks
}

// Whether it would be late if its stages had these lengths, and he never waited for a ferry.
pub fn Journey.would_be_late(self, speeds: Speeds, yards_of: fn(Stage) -> Size) -> Bool {
  tasks = @tasks()
  lengths = tasks.map(task => if task is :stage(stage) { yards_of(stage) } else { Size(0) })
  is_late(@leaves, tasks, lengths, speeds)
}

// When he has done this many tasks, if each stage has the yards that `lengths` has for its task.
pub spec fn time_after(
  count: Int,
  leaves: Int,
  tasks: [Task],
  lengths: [Size],
  speeds: Speeds,
) -> Int {
  if count <= 0 or count > tasks.size or count > lengths.size { return leaves }

  before = time_after(count - 1, leaves, tasks, lengths, speeds)
  match tasks[count - 1] {
    :stage(stage) => before + figure_for(:travel(stage.travel), lengths[count - 1], speeds)
    :rest(_, minutes) => before + minutes
    :appointment(_, due) => max(before, due)
  }
}

pub spec fn misses_one(leaves: Int, tasks: [Task], lengths: [Size], speeds: Speeds) -> Bool {
  any at, task in tasks {
    task is :appointment(_, due) and time_after(at, leaves, tasks, lengths, speeds) > due
  }
}

fn is_late(leaves: ClockTime, tasks: [Task], lengths: [Size], speeds: Speeds) -> Bool {
  require lengths.size == tasks.size
  claim result == misses_one(leaves, tasks, lengths, speeds)

  var now: Int = leaves
  for at, task in tasks {
    match task {
      :stage(stage) => now += Measure.travel(stage.travel).reading(lengths[at], speeds)
      :rest(_, minutes) => now += minutes
      :appointment(_, due) => {
        if now > due { return true }
        now = due
      }
    }
  }

  false
}

pub fn Journey.is_late_by_halts_alone(self) -> Bool { @would_be_late(Speeds {}, _ => 0) }

// No two places are closer than a quarter mile.
pub fn Journey.is_too_short(self, speeds: Speeds) -> Bool {
  claim result == misses_one(@leaves, @tasks(), quarter_miles(@tasks()), speeds)

  tasks = @tasks()
  is_late(@leaves, tasks, tasks.map(_ => Size(yards_per_unit)), speeds)
}

pub spec fn quarter_miles(tasks: [Task]) -> [Size] { tasks.map(_ => Size(440)) }
