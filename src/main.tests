// These tests run the real main on a simulated machine, with its own disk and terminals.
import sim
import extra/tui
import ./county { County }
import ./samples { sample_county, sample_file }
import ./sentences
import server/scenarios {
  HostProcess, becomes_true, main_host, read_file, read_file_bytes, remove_file, run_command,
  start_command, wait, write_file,
}

const file = "shire/county.json"

fn screen(program: HostProcess) -> Text {
  var pane = tui.Pane.new(80, 24, 0)
  _ = pane.push(program.terminal_output().bytes)
  pane.frame(0).text()
}

// Types the keys, and waits for the screen to show the text.
fn press(program: HostProcess, keys: Str, expected: Str) {
  program.type_text(keys)
  expect becomes_true(3s, () => screen(program).contains(expected))
}

fn open_county() -> HostProcess {
  program = start_command("shire", has_terminal: true)
  expect becomes_true(3s, () => screen(program).contains("quit"))
  program
}

fn saved_names() -> List<Text> {
  json.decode<County>(read_file(file) else "\{}").places.values().map(place => place.details.name)
}

// Returns what each file in the folder holds, apart from county.json.
fn other_files() -> Map<Text, List<u8>> {
  paths = main_host().edit_disk(disk => disk.files.keys())
  Map.of_pairs(paths.filter_map(path => {
    name = try path.cut_text("shire/").1
    if name == "county.json" { none } else { (Text(name), try read_file_bytes(path)) }
  }))
}

// Returns the sample's file on one line, with one part replaced.
fn sample_with(part: Str, replacement: Str) -> Text {
  json.encode(sample_county()).replace(part, replacement)
}

// Starting and quitting.

test "the program says so if there's no terminal" with scenarios {
  scenarios.run(main, autostart: false, () => {
    result = run_command("shire")
    expect result.exit_code == 1 and result.stderr.contains("can't use the terminal")
  })
}

test "a second window on the same county is refused" with scenarios {
  scenarios.run(main, autostart: false, () => {
    first = open_county()
    second = start_command("shire", has_terminal: true)
    second.type_text("pBray\r")
    press(first, "pAshby\r", "● Ashby")
    expect second.wait_for_exit(1s) == 1 and screen(second).contains("open in another window")

    first.type_text("q")
    expect first.wait_for_exit(1s) == 0 and saved_names() == ["Ashby"]
  })
}

test "in a new county, a key that has nothing to work on says so and saves nothing" with scenarios {
  scenarios.run(main, autostart: false, () => {
    program = open_county()
    press(program, "x", "There's nothing here to remove.")
    press(program, "r", "A road starts at a place. Go to one first.")
    press(program, "b", "A bridge or a ferry goes on a river. Go to one first.")
    press(program, "\t", "There are no claims yet. Press c to enter one.")
    press(program, "]", "That's the last book. Press A to add one.")
    program.type_text("q")
    expect program.wait_for_exit(3s) == 0
    expect read_file(file) is none and other_files().is_empty()
  })
}

test "Ctrl-C still quits while a question is asked" with scenarios {
  scenarios.run(main, autostart: false, () => {
    program = open_county()
    press(program, "B\t \ru", "unpublish book 1")
    program.type_text("\x03")
    expect program.wait_for_exit(1s) == 130
    expect json.decode<County>(read_file(file) else "\{}").book(1).is_published
  })
}

test "after SIGTERM, the terminal is put back and the county is saved" with scenarios {
  scenarios.run(main, autostart: false, () => {
    program = open_county()
    press(program, "pAshby\r", "● Ashby")
    program.signal(:term)
    _ = program.wait_for_exit(time_to_stop)

    // This is how a program leaves the full screen.
    expect program.terminal_output().contains("\x1b[?1049l") and saved_names() == ["Ashby"]
  })
}

// Saving.

test "a change is saved at once, so it outlasts a kill" with scenarios {
  scenarios.run(main, autostart: false, () => {
    first = open_county()
    press(first, "pAshby\r", "● Ashby")
    first.signal(:kill)
    _ = first.wait_for_exit(1s)

    second = open_county()
    expect screen(second).contains("● Ashby")
    second.type_text("\x03")
    expect second.wait_for_exit(1s) == 130
  })
}

test "a journey and a ferry's hours are the same after she quits and starts again" with scenarios {
  scenarios.run(main, autostart: false, () => {
    write_file(file, sample_file)
    first = open_county()
    ride = "Leave Little Hexley at 4:24 am, gallop to Ravenscourt, arrive by 6 am"
    press(first, "nNe\t\t\t\t6 am-8 pm\r", "1-2 · 6 am-8 pm")
    press(first, "]]]c\x15{ride}\r", "That holds. It arrives at 6 am, with nothing to spare.")
    first.type_text("q")
    expect first.wait_for_exit(3s) == 0

    second = open_county()
    expect screen(second).contains("2 of 10 claims broken")
    press(second, "nN", "1-2 · 6 am-8 pm")
    press(second, "\t\x1b[F", "nothing to spare")
    press(second, "e", "Read as: {ride[..30]}")
  })
}

test "a stage across country is the same after she starts again, and so are the exports"
    with scenarios {
  scenarios.run(main, autostart: false, () => {
    write_file(file, sample_file)
    first = open_county()
    press(first, "]]]o", "Wrote book-4")
    before = exports_of_book_4()
    ride =
      "Leave Little Hexley at 4:30 am, gallop across country to Larkrise Park, arrive by 5:15 am"
    press(first, "c\x15{ride}\r", "That holds. It arrives at 5:09 am, with 6 minutes to spare.")
    first.type_text("q")
    expect first.wait_for_exit(3s) == 0

    second = open_county()
    press(second, "\t\x1b[F", "5:09 am: arrive")
    press(second, "e", "Read as: {ride[..56]}")
    press(second, "\r\to", "Wrote book-4")
    expect exports_of_book_4() == before
  })
}

fn exports_of_book_4() -> List<Text> {
  ["map.svg", "travel.csv"].map(name => read_file("shire/book-4-{name}") else panic("it's written"))
}

test "leaning on u leaves a published book's place locked in the file" with scenarios {
  scenarios.run(main, autostart: false, () => {
    write_file(file, sample_file)
    program = open_county()
    press(program, "nn {"\x1b[C".repeat(3)} ]]]B\t \r", "Home by Dawn (published)")
    published = read_file(file)
    program.type_text("[[[{"u".repeat(10)}\x1bq")
    expect program.wait_for_exit(3s) == 0 and read_file(file) == published
  })
}

test "whatever fails during a save, the county that was there survives" with scenarios {
  scenarios.run(main, autostart: false, () => {
    program = open_county()
    press(program, "pAshby\r", "● Ashby")
    simulate(() => {
      program.type_text("\x1b[ApBray\rq")
      wait(2s)
    })

    expect saved_names() == ["Ashby"] or saved_names() == ["Ashby", "Bray"]
  })
}

test "whatever fails as the program starts, the county that was there survives" with scenarios {
  scenarios.run(main, autostart: false, () => {
    write_file(file, `{"places": [[1, {"details": {"name": "Ashby"}, "at": {"x": 0, "y": 0}}]]}`)
    simulate(() => {
      program = start_command("shire", has_terminal: true)
      program.type_text("\x1b[ApBray\rq")
      wait(2s)
    })

    expect saved_names() == ["Ashby"] or saved_names() == ["Ashby", "Bray"]
  })
}

test "a save that fails is shown, and tried again" with scenarios {
  scenarios.run(main, autostart: false, () => {
    program = open_county()
    main_host().edit_disk(disk => disk.free_bytes = 0)
    press(program, "pAshby\r", "Not saved")
    main_host().edit_disk(disk => disk.free_bytes = 1 << 20)
    expect becomes_true(3s, () => not screen(program).contains("Not saved"))
    expect saved_names() == ["Ashby"]
  })
}

test "a county that still can't be saved at the end is printed" with scenarios {
  scenarios.run(main, autostart: false, () => {
    program = open_county()
    main_host().edit_disk(disk => disk.free_bytes = 0)
    program.type_text("pAshby\rq")
    expect program.wait_for_exit(3s) == 1 and program.terminal_output().contains(`"name": "Ashby"`)
  })
}

// Files from older versions.

test "a county that has no journey or hours is saved just as it was before there were any" {
  expect storage.to_json(sample_county()).bytes == sample_file
}

test "a journey that was saved before stages could leave the road is read and saved as it was" {
  journey = `{"from":1,"leaves":210,"steps":[{"go":["foot",2]},{"wait_until":690},{"go":["cart",1]}],"arrives_by":720}`
  saved =
    sample_with(`"subject":1,"relation":{"direction":"north"},"other":2`, `"journey":` + journey)
  county = json.decode_saved<County>(saved)
  expect json.encode(county) == saved
  expect sentences.claim_text(county, county.claims[1].says)
    == "Leave Ashby at 3:30 am, walk to The Mill, wait until 11:30 am, go to Ashby by cart, arrive by noon"
}

test "each means of travel is saved under the name that it has always had" {
  (name, phrase) = each(
    ("foot", "on foot"),
    ("cart", "by cart"),
    ("carriage", "by carriage"),
    ("horseback", "on horseback"),
    ("coach", "by mail coach"),
    ("gallop", "at a gallop"),
  )
  distance = `"distance":{"bound":"about","amount":60,"measure":{"travel":"NAME"}}`
  saved =
    sample_with(`"direction":"north"},"other":2`, distance.replace("NAME", name) + `},"other":2`)
  county = json.decode_saved<County>(saved)
  expect json.encode(county) == saved
  expect sentences.claim_text(county, county.claims[1].says)
    == "Ashby is about 1 hour from The Mill {phrase}"
}

// Damaged files.

fn refusal(reason: Str) -> Text {
  "county: county.json is damaged, and was left as it is: {reason}\n"
}

// Expects the file to be refused for that reason, and left as it is.
fn expect_refusal(damaged: Str, reason: Str) {
  write_file(file, damaged)
  result = run_command("shire")
  expect result.stderr == refusal(reason)
  expect result.exit_code == 1 and read_file(file) == damaged
}

test "a damaged file is left alone" with scenarios {
  scenarios.run(main, autostart: false, () => {
    mill = `{"details": {"name": "Mill"}, "at": {"x": 0, "y": 0}}`
    two_mills = "\{\"places\": [[1, {mill}], [2, {mill}]]}"
    damaged = each("shopping list", "", `{"from_a_later_version": 1}`, two_mills)
    write_file(file, damaged)
    result = run_command("shire")
    expect result.exit_code == 1 and result.stderr.contains("county.json is damaged")
    expect read_file(file) == damaged
  })
}

test "a damaged file's message says what to mend" with scenarios {
  scenarios.run(main, autostart: false, () => {
    expect_refusal(
      sample_with(`"x":12,"y":-12`, `"x":28,"y":-24`),
      "Saltmarsh and Dower House are on one spot",
    )
    expect_refusal(sample_with("Dower House", "Swan"), "The Swan and Swan have the same name")
    expect_refusal(
      sample_with(`"book":2,"chapter":{"number":14}`, `"book":9,"chapter":{"number":14}`),
      "a claim is from a book that isn't there (Book 9, ch. 14)",
    )
    expect_refusal(
      sample_with(`"from":7,"to":8`, `"from":7,"to":88`),
      "a road leads to a place that isn't there (place 88)",
    )
    expect_refusal(
      sample_with(`"subject":8`, `"subject":88`),
      "a claim names a place that isn't there (place 88, in Book 4, ch. 9)",
    )
  })
}

test "a journey in a file has to keep the rules" with scenarios {
  scenarios.run(main, autostart: false, () => {
    statement = `"subject":1,"relation":{"direction":"north"},"other":2`
    journey = `"journey":{"from":1,"leaves":0,"steps":[{"go":["foot",88]}],"arrives_by":0}`
    expect_refusal(
      sample_with(statement, journey),
      "a claim names a place that isn't there (place 88, in Book 1, ch. 5)",
    )

    for (replacement, reason) in [
      (journey.replace("88", "1"), "stages that each go somewhere else"),
      ("{statement},{journey.replace("88", "2")}", "or a journey"),
      (`"subject":1`, "or a journey"),
      (journey.replace(`go":["foot",88`, `go_across_country":["cart",2`), "on foot or on a horse"),
      (statement.replace("2", "1"), "a claim needs two different places"),
    ] {
      write_file(file, sample_with(statement, replacement))
      result = run_command("shire")
      expect result.exit_code == 1 and result.stderr.contains(reason)
    }
  })
}

type Pick = Int where 0 <= it < 8

// The last two are the same name as the first two.
const spellings: [Str] = [
  "Mill", "Élan Vale", "Ashby", "Bray", "Cray", "Dean", "the mill.", "ÉLAN  vale",
]

// The file has places 0 to 2 and books 1 and 2, so an end or a book that's picked as 7 is missing.
test "any file that breaks the county's rules is refused for a fault that it has" (
  places: [(Pick, Pick); 3],
  ends: [Pick; 4],
  book_pick: Pick,
) with scenarios {
  ids = ends.map(end => if end == 7 { 7 } else { end % 3 })
  (from, to, subject, other) = (ids[0], ids[1], ids[2], ids[3])
  book = if book_pick == 7 { 3 } else { book_pick % 2 + 1 }
  var listed = List<Text>(), faults = List<Text>()
  for id, (name, x) in places {
    place = `[ID, {"details": {"name": "NAME"}, "at": {"x": X, "y": 0}}]`
    listed.push(place.replace("ID", "{id}").replace("X", "{x}").replace("NAME", spellings[name]))
    for (earlier, earlier_x) in places[..id] {
      both = "{spellings[earlier]} and {spellings[name]}"
      if earlier_x == x { faults.push("{both} are on one spot") }
      if earlier % 6 == name % 6 { faults.push("{both} have the same name") }
    }
  }

  source = "Book {book}, prologue"
  if from == 7 or to == 7 {
    faults.push("a road leads to a place that isn't there (place 7)")
  }

  if subject == 7 or other == 7 {
    faults.push("a claim names a place that isn't there (place 7, in {source})")
  }

  if book == 3 {
    faults.push("a claim is from a book that isn't there ({source})")
  }

  // A claim about a place and itself has a message of its own, so it's left out here.
  other_id = if other == subject { (other + 1) % 3 } else { other }
  text = """
    \{"books": [\{}, \{}], "places": [{listed.join(", ")}], "roads": [\{"from": {from}, "to": {to}}],
    "claims": [\{"book": {book}, "chapter": "prologue", "subject": {subject},
    "relation": \{"direction": "north"}, "other": {other_id}}]}
    """
  scenarios.run(main, autostart: false, () => {
    write_file(file, text)
    result = run_command("shire")
    expect result.exit_code == 1 and read_file(file) == text
    if faults.is_empty() {
      expect result.stderr.contains("can't use the terminal")
    } else {
      expect faults.map(fault => refusal(fault)).has(result.stderr)
    }
  })
}

// Files that are changed elsewhere.

fn sample_with_folly() -> Text {
  var county = sample_county()
  samples.put(edit county, "The Folly", samples.miles(-3, -5))
  storage.to_json(county)
}

test "a file that replaces the open county is kept, even if it's damaged, and she's told where"
    with scenarios {
  scenarios.run(main, autostart: false, () => {
    write_file(file, sample_file)
    program = open_county()
    write_file(file, sample_with_folly())
    press(program, "pToll House\r", "Toll House, village")
    expect saved_names().has("Toll House") and not saved_names().has("The Folly")
    first = other_files()
    expect first.values() == [sample_with_folly().into_bytes()]
    expect screen(program).contains(first.keys()[0])

    press(program, "\x1b[ApBray\r", "Bray, village")
    expect other_files() == first and not screen(program).contains(first.keys()[0])

    cut = (read_file(file) else "").first_bytes(1000)
    write_file(file, cut)
    press(program, "\x1b[ApCray\r", "Cray, village")
    second = other_files().filter((name, _) => not first.has(name))
    expect second.values() == [copy cut.bytes] and screen(program).contains(second.keys()[0])
    expect other_files().get(first.keys()[0]) == first.values()[0] and saved_names().has("Cray")
  })
}

test "a file that replaces the open county is left as it is if she changes nothing" with scenarios {
  scenarios.run(main, autostart: false, () => {
    write_file(file, sample_file)
    program = open_county()
    write_file(file, sample_with_folly())
    program.type_text("nq")
    expect program.wait_for_exit(3s) == 0
    expect read_file(file) == sample_with_folly() and other_files().is_empty()
  })
}

test "nothing is kept of a file that has gone, or was written again as it was" with scenarios {
  scenarios.run(main, autostart: false, () => {
    original = sample_with("Dower House", "Dower Lodge")
    write_file(file, original)
    program = open_county()
    if each(true, false) { remove_file(file) } else { write_file(file, original) }
    press(program, "pToll House\r", "Toll House, village")
    expect saved_names().size == 11 and other_files().is_empty()
  })
}

test "a file is kept just once while the save is tried again, and an older copy stays"
    with scenarios {
  scenarios.run(main, autostart: false, () => {
    write_file("shire/county-kept-1.json", "older")
    program = open_county()
    write_file(file, "theirs")
    main_host().edit_disk(disk => disk.free_bytes = 100)  // There's room for just the copy.
    press(program, "pAshby\r", "Not saved")
    wait(3s)
    expect screen(program).contains("kept as county-kept-2.json.") and read_file(file) == "theirs"

    main_host().edit_disk(disk => disk.free_bytes = 1 << 20)
    wait(2s)
    expect saved_names() == ["Ashby"] and other_files().size == 2
    expect read_file("shire/county-kept-1.json") == "older"
    expect read_file("shire/county-kept-2.json") == "theirs"
  })
}

test "a file that can't be copied is left alone, and her county is printed at the end"
    with scenarios {
  scenarios.run(main, autostart: false, () => {
    program = open_county()
    write_file(file, "theirs")
    denied: Text = each(file, "shire/county-kept-1.json")
    main_host().edit_disk(disk => disk.denied = [denied])
    press(program, "pAshby\r", "Not saved")
    program.type_text("q")
    expect program.wait_for_exit(3s) == 1 and program.terminal_output().contains(`"name": "Ashby"`)
    main_host().edit_disk(disk => disk.denied = [])
    expect read_file(file) == "theirs" and other_files().is_empty()
  })
}

test "she's told a kept file's name as she quits, in case she typed past it" with scenarios {
  scenarios.run(main, autostart: false, () => {
    program = open_county()
    write_file(file, "theirs")
    program.type_text("pAshby\rq")
    expect program.wait_for_exit(3s) == 0
    (_, after_screen) = program.terminal_output().cut_text("\x1b[?1049l")
    expect (after_screen else "").contains("kept as county-kept-1.json.")
  })
}

test "the screen names just the latest kept file, and quitting names each once" with scenarios {
  scenarios.run(main, autostart: false, () => {
    write_file(file, sample_file)
    program = open_county()
    write_file(file, "one")
    press(program, "pToll House\r", "county-kept-1.json")
    write_file(file, "two")
    press(program, "\x1b[ApBray\r", "county-kept-2.json")
    expect not screen(program).contains("county-kept-1.json")

    program.type_text("q")
    expect program.wait_for_exit(3s) == 0
    (_, after_screen) = program.terminal_output().cut_text("\x1b[?1049l")
    printed = (after_screen else "").lines().filter_map(line => line.cut_text("county.json ").1)
    expect printed == [
      "was changed elsewhere. That one is kept as county-kept-1.json.",
      "was changed elsewhere. That one is kept as county-kept-2.json.",
    ]
  })
}

// What another program may do to county.json, and what she may do in the window.
type Event = writes(List<u8>) | writes_back | removes | she_edits | she_edits_on_a_full_disk

test "a save keeps just the files that others wrote, each once, whatever they do and when" (
  events: [Event; 8],
) with scenarios {
  scenarios.run(main, autostart: false, () => {
    write_file(file, "\{}")
    program = open_county()
    var hers = copy "\{}".bytes, kept = Map<Text, List<u8>>()
    for at, event in events {
      match event {
        :writes(bytes) => write_file(file, bytes)
        :writes_back => write_file(file, hers)
        :removes => if read_file_bytes(file) is not none { remove_file(file) }
        :she_edits | :she_edits_on_a_full_disk => {
          found = read_file_bytes(file)
          is_full = event is :she_edits_on_a_full_disk
          if is_full { main_host().edit_disk(disk => disk.free_bytes = 0) }
          press(program, "\x1b[ApP{at}\r", "P{at}, village")
          if is_full {
            wait(3s)
            expect screen(program).contains("Not saved") and read_file_bytes(file) == found
            main_host().edit_disk(disk => disk.free_bytes = 1 << 20)
            wait(2s)
          }

          added = other_files().filter((name, _) => not kept.has(name))
          expect added.values() == if found is some(bytes) and bytes != hers { [bytes] } else { [] }
          for name, bytes in added {
            expect screen(program).contains(name)
            kept[name] = bytes
          }

          expect other_files() == kept and saved_names().has("P{at}")
          hers = read_file_bytes(file) else panic("it was saved")
        }
      }
    }
  })
}

test "whatever fails during a save, a file that another program wrote survives" with scenarios {
  scenarios.run(main, autostart: false, () => {
    program = open_county()
    press(program, "pAshby\r", "● Ashby")
    write_file(file, "theirs")
    simulate(() => {
      program.type_text("\x1b[ApBray\rq")
      wait(2s)
    })

    expect read_file(file) == "theirs"
      or saved_names() == ["Ashby", "Bray"] and other_files().values().has(copy "theirs".bytes)
  })
}

const most_operations = 100

test "a file that arrives during a save survives too, unless that's in its last instant"
    with scenarios {
  var lost = 0
  for operation in 1..=most_operations {
    scenarios.run(main, autostart: false, () => {
      program = open_county()
      write_file(file, "first")
      (_, arrival) = sim.pause_at_file_operation(
        operation,
        1m,
        () => press(program, "pAshby\r", "● Ashby"),
        _ => write_file(file, "second"),
      )

      wait(3s)
      if operation == most_operations { expect arrival is none }  // So none was left out.
      is_kept = other_files().values().has(copy "second".bytes) or read_file(file) == "second"
      if arrival is not none and not is_kept { lost += 1 }
    })
  }

  // A save looks at the file again once its own is on the disk. From there to its rename, the
  // library takes five operations, none of which waits for the disk.
  expect lost <= 5
}

// Exporting.

test "o exports the book that's shown, or says why it couldn't" with scenarios {
  scenarios.run(main, autostart: false, () => {
    program = open_county()
    press(program, "pAshby\r\x1b[ApBray\rA\ro", "Wrote book-2-map.svg and book-2-travel.csv")
    expect read_file("shire/book-2-map.svg") is some(map) and map.contains(">Bray<")
    expect read_file("shire/book-2-travel.csv") is some(rows)
      and rows.contains("Ashby,Bray,1,no road")

    main_host().edit_disk(disk => disk.free_bytes = 0)
    press(program, "[o", "Not exported")
  })
}
