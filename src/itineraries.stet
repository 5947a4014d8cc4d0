// Journeys as sentences, such as "Leave Ashby at noon, ride to the Hall, arrive by 2 pm".
part of sentences

// What's left of a sentence. The three lists have the same words: as she typed them, as figures
// are read, and as names are compared.
data Words { typed: List<Text> = [], exact: List<Text> = [], plain: List<Text> = [] }

fn Words.new(text: Str) -> Words {
  var words = Words {}
  for typed in as_typed(text).words() {
    for exact in exact_words(typed) {
      words.typed.push(plain_word(typed))
      words.plain.push(plain_word(exact))
      words.exact.push(exact)
    }
  }

  words
}

fn Words.skip(edit self, count: Size) {
  for _ in 0..count {
    if @typed.is_empty() or @exact.is_empty() or @plain.is_empty() { panic("the words were seen") }
    _ = (@typed.remove(0), @exact.remove(0), @plain.remove(0))
  }
}

// Skips a phrase if it comes next.
fn Words.accept(edit self, phrase: Str) -> Bool {
  wanted = phrase.words().list()
  is_next = @plain.first_items(wanted.size).join(" ") == phrase
  if is_next { @skip(wanted.size) }
  is_next
}

fn begins_clause(word: Str) -> Bool {
  word is "walk" | "ride" | "gallop" | "drive" | "go" | "wait" | "arrive"
}

// A name may have any words in it. So of the places that could be meant, this takes the longest
// that's followed by a word that makes sense.
fn Words.read_place(edit self, county: County, can_follow: fn(Str) -> Bool) -> PlaceId {
  mention = mentions(county, @plain, 0).max_by(found => {
    (@plain.get(found.end) is some(word) and can_follow(word), found.end)
  })

  Mention { id, end } = mention else {
    name = @typed.first_items(@plain.find_where(word => can_follow(word)) else @plain.size)
    fail Mistake {
      message: if name.is_empty() {
        "A place is missing. Name one that's on the map."
      } else {
        "There's no place called {name.join(" ")} on the map."
      },
    }
  }

  @skip(end)
  id
}

fn Words.read_time(edit self) -> ClockTime {
  length = if @plain.get(1) is some("am" | "pm" | "a.m" | "p.m") { 2 } else { min(@plain.size, 1) }
  time = read_clock_time(@exact.first_items(length).join(" "))
  @skip(length)
  time
}

type Course = by_road | across_country

// Reads "to" or "across country to". If it's neither, this stops at the word that's wrong.
fn Words.read_course(edit self) -> Course? {
  if @accept("to") { return :by_road }
  if @accept("across") and @accept("country") and @accept("to") { :across_country } else { none }
}

// Reads a means of travel, as it's worded after a stage's place.
fn Words.read_travel(edit self) -> Travel? {
  for travel in Travel.all {
    if @accept(travel.phrase()) { return travel }
    if travel.wordings().short_phrase is some(phrase) and @accept(phrase) { return travel }
  }

  none
}

// Skips any words that only say again how a stage goes.
fn Words.skip_repeats(edit self, travel: Travel, course: Course) {
  loop {
    if @accept("by road") {
      if course is :across_country { fail ask_which("across country", "by road") }
    } else {
      again = @read_travel() else return
      if again != travel { fail ask_which(travel.phrase(), again.phrase()) }
    }
  }
}

fn Words.read_step(edit self, county: County) -> Step {
  if @accept("wait until") { return :wait_until(@read_time()) }
  if @accept("wait for") or @accept("wait") {
    length = @plain.find_where(word => begins_clause(word)) else @plain.size
    minutes = read_halt(@exact.first_items(length))
    @skip(length)
    return :wait(minutes)
  }

  if @accept("arrive") or @typed.is_empty() {
    fail not_understood(@typed, "Say when it has to end, as in: arrive by 6 am.")
  }

  if @accept("go") { return @read_stage_after_go(county) }
  for travel in Travel.all {
    verb = travel.wordings().verb else continue
    if @accept(verb) { return @read_stage_after_verb(county, verb, travel) }
  }

  fail not_understood(@typed, any_step)
}

const any_step: Str = "Go on with walk to, ride to, gallop to, drive to, go to, wait or arrive by."

// Reads the rest of "ride to Ashby" or "ride across country to Ashby".
fn Words.read_stage_after_verb(edit self, county: County, verb: Str, travel: Travel) -> Step {
  off_road = OffRoad.of(travel)
  course = @read_course() else {
    if off_road is none { fail not_understood(@typed, any_step) }
    fail not_understood(@typed, "Say {verb} to a place, or {verb} across country to it.")
  }

  to = @read_place(county, begins_clause)
  stage: Step = match course {
    :by_road => :go(travel, to)
    :across_country => :go_across_country(off_road else fail vehicle_off_road(), to)
  }

  @skip_repeats(travel, course)
  stage
}

// Reads the rest of "go to Ashby by cart", which is only for a vehicle on the roads.
fn Words.read_stage_after_go(edit self, county: County) -> Step {
  course = @read_course() else fail not_understood(@typed, any_step)
  if course is :across_country { fail @mistake_after_go_across_country(county) }

  to = @read_place(county, word => word == "by")
  _ = @accept("by road")
  travel = @read_travel()
    else fail Mistake { message: "Say how they go there: by cart, by carriage or by coach." }
  if OffRoad.of(travel) is not none { fail needs_its_verb(county, travel, :go(travel, to)) }

  @skip_repeats(travel, course)
  :go(travel, to)
}

// That's always refused, but the words that follow decide what she's told.
fn Words.mistake_after_go_across_country(edit self, county: County) -> Mistake {
  to = @read_place(county, begins_clause)
  if @read_travel() is some(travel) and OffRoad.of(travel) is some(off_road) {
    needs_its_verb(county, travel, :go_across_country(off_road, to))
  } else {
    vehicle_off_road()
  }
}

fn needs_its_verb(county: County, travel: Travel, meant: Step) -> Mistake {
  Mistake { message: "To go {travel.phrase()}, say {step_text(county, meant)}." }
}

fn vehicle_off_road() -> Mistake {
  Mistake {
    message: "Only someone on foot or on a horse can go across country. Say walk, ride or gallop, or keep to the roads.",
  }
}

pub fn read_journey(county: County, typed: Str) -> Journey {
  var words = Words(typed)
  if not words.accept("leave") { fail Mistake { message: "Begin a journey with \"Leave\"." } }

  from = words.read_place(county, word => word == "at")
  if not words.accept("at") {
    fail Mistake { message: "Say when it starts, as in: Leave Ashby at 4:30 am." }
  }

  leaves = words.read_time()
  var steps = List<Step>()
  while not words.accept("arrive by") { steps.push(words.read_step(county)) }
  arrives_by = words.read_time()
  if not words.typed.is_empty() {
    fail not_understood(words.typed, "End with the time to arrive by.")
  }

  if flaw_in(from, steps) is some(flaw) { fail Mistake { message: flaw_text(county, flaw) } }
  journey = Journey { from, leaves, steps, arrives_by }
  if journey.is_late_by_halts_alone() {
    fail Mistake { message: "Its halts alone would make it late. Shorten one, or change a time." }
  }

  journey
}

fn flaw_text(county: County, flaw: Flaw) -> Text {
  match flaw {
    :no_stage => "A journey needs a stage, such as: ride to Ashby."
    :too_many_stages => "A journey can have no more than twelve stages."
    :halt_at_an_end => "A halt has to come between two stages."
    :goes_nowhere(id) =>
      "They're already at {county.place(id).name()}. A stage has to go somewhere else."
  }
}

pub fn journey_text(county: County, journey: Journey) -> Text {
  steps = journey.steps.map(step => step_text(county, step))
  start = "Leave {county.place(journey.from).name()} at {clock_text(journey.leaves)}"
  "{start}, {steps.join(", ")}, arrive by {clock_text(journey.arrives_by)}"
}

fn step_text(county: County, step: Step) -> Text {
  match step {
    :go(travel, to) => {
      (wordings, name) = (travel.wordings(), county.place(to).name())
      match wordings.verb {
        some(verb) => "{verb} to {name}"
        none => "go to {name} {wordings.short_phrase else wordings.phrase}"
      }
    }
    :go_across_country(travel, to) => {
      verb = travel.wordings().verb else panic("each means that needs no road has a verb")
      "{verb} across country to {county.place(to).name()}"
    }
    :wait(minutes) => "wait {minutes_text(minutes)}"
    :wait_until(time) => "wait until {clock_text(time)}"
  }
}

// Gives the time to spare at the end, or else what goes wrong.
fn outcome(county: County, timetable: Timetable) -> Text {
  late = timetable.travelled().first_where(entry => entry.minutes_late() > 0).map(entry => {
    "{minutes_text(entry.minutes_late())} late at {county.place(entry.task.place()).name()}"
  })

  if timetable.cut_stages().first() is some(stage) {
    cut = cut_text(county, stage)
    return if late is some(words) { "{cut} Before that, it's {words}." } else { cut }
  }

  if late is some(words) { return "It's {words}." }

  last = timetable.entries.last() else panic("a journey ends with its time to arrive by")
  spare = if last.ends == last.begins { "nothing" } else { minutes_text(last.ends - last.begins) }
  "It arrives at {moment_text(last.begins)}, with {spare} to spare."
}

fn cut_text(county: County, stage: Stage) -> Text {
  ends = names(county, [stage.from, stage.to], " to ")
  if not stage.is_across_country { return "No road is open from {ends}." }
  "A river is in the way from {ends} across country. To cross it, a stage has to begin or end at a bridge or a ferry there."
}

// Returns a line for each thing that happens, as far as he can go.
pub fn timetable_lines(county: County, timetable: Timetable) -> List<Text> {
  var lines = List<Text>()
  for at, entry in timetable.travelled() {
    (now, here) = (moment_text(entry.begins), county.place(entry.task.place()).name())
    match entry.task {
      :stage(stage) => {
        course = if stage.is_across_country { ", across country" } else { "" }
        lines.push("{now}: leave {county.place(stage.from).name()}{course}")
        for call in entry.calls(county.speeds) { lines.push(call_text(county, call)) }
        lines.push("{moment_text(entry.ends)}: arrive at {here}")
      }
      :rest(_, minutes) => lines.push("{now}: wait {minutes_text(minutes)}")
      :appointment(_, due) => if entry.minutes_late() > 0 {
        lines.push("{minutes_text(entry.minutes_late())} late for {moment_text(due)}")
      } else if at < timetable.entries.size - 1 {
        lines.push("{now}: wait until {moment_text(due)}")
      }
    }
  }

  lines
}

fn call_text(county: County, call: Call) -> Text {
  name = county.place(call.place).name()
  action = if call.until > call.from {
    "wait at {name} for the ferry until {moment_text(call.until)}"
  } else if call.keeps_hours {
    "take the ferry at {name}"
  } else {
    "pass {name}"
  }

  "{moment_text(call.from)}: {action}"
}
