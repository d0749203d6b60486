// These tests run the real main on a simulated machine.
import server/scenarios { CommandResult, read_file, run_command, write_file }

const back_bedroom: Str = embed "../examples/back-bedroom.json"
const box_room: Str = embed "../examples/box-room.json"
const bedrooms: Str = embed "../examples/bedrooms.json"
const back_bedroom_report: Str = embed "../test/back-bedroom.txt"

fn with_tool(scene: fn()) {
  files = [("back.json", back_bedroom), ("box.json", box_room), ("sets.json", bedrooms)]
  scenarios.run(main, autostart: false, files: files.map(x => (x.0, x.1.bytes)), scene)
}

test "a room that earns a description gets its evidence, and exits with 0" with scenarios {
  with_tool(() => {
    expect run_command("back.json sets.json") == CommandResult { stdout: back_bedroom_report }
  })
}

test "a room that holds no set earns nothing, and exits with 1" with scenarios {
  with_tool(() => {
    stdout = """
      Box room: no description earned

      The floor is 4.09 m².
      Set                   Asks for  Result
      large double bedroom  10.63 m²  does not fit on a 20 mm grid
      double bedroom         7.91 m²  does not fit on a 20 mm grid
      single bedroom         4.63 m²  does not fit on a 20 mm grid

      """
    expect run_command("box.json sets.json --grid 20") == CommandResult { exit_code: 1, stdout }
  })
}

test "a search that runs out of steps is undecided, and exits with 3" with scenarios {
  with_tool(() => {
    stdout = """
      Back bedroom: undecided
      More steps are needed to decide on "large double bedroom".
      More steps are needed to decide on "double bedroom".
      More steps are needed to decide on "single bedroom".

      The floor is 10.18 m².
      Set                   Asks for  Result
      large double bedroom  10.63 m²  undecided after 1,000 steps
      double bedroom         7.91 m²  undecided after 1,000 steps
      single bedroom         4.63 m²  undecided after 1,000 steps

      """
    expect run_command("back.json sets.json --steps 1000") == CommandResult { exit_code: 3, stdout }
  })
}

test "a description is still earned while a better one is undecided" with scenarios {
  with_tool(() => {
    desk = `{"name": "Desk", "width": 1000, "depth": 500, "height": 750}`
    write_file(
      "offices.json",
      """
        \{"sets": [
          \{"description": "study", "items": [{desk}]},
          \{"description": "office", "items": [{desk}, {desk}, {desk}, {desk}]}
        ]}
        """,
    )
    result = run_command("back.json offices.json --steps 3000")
    expect result.exit_code == 3
    expect result.stdout.starts_with(
      "Back bedroom: study\nMore steps are needed to decide on \"office\".\n\n"
    )
  })
}

fn refusal(message: Str) -> CommandResult {
  CommandResult { exit_code: 2, stderr: "bedfit: {message}\n" }
}

test "bad input is named, and exits with 2" with scenarios {
  with_tool(() => {
    expect run_command("x sets.json") == refusal(`"x": no such file or folder`)
    expect run_command("back.json sets.json --grid 0")
      == refusal("--grid must be 1 to 1000000 (see --help)")

    write_file("bad.json", back_bedroom.replace("[860, 0]", "[860, 5]"))
    expect run_command("bad.json sets.json")
      == refusal("bad.json: the door from [100, 0] to [860, 5] doesn't run along a wall")

    write_file("bad.json", bedrooms.replace(`"setback": 400`, `"setback": 4000`))
    expect run_command("back.json bad.json")
      == refusal(`bad.json: "sets[0].items[0]": the setback must be less than the item's depth`)
  })
}

test "--svg saves the plan, and an empty room replaces it when nothing is earned" with scenarios {
  with_tool(() => {
    expect run_command("back.json sets.json --svg plan.svg")
      == CommandResult { stdout: back_bedroom_report }
    expect read_file("plan.svg") is some(furnished) and furnished.contains(">Double bed<")

    expect run_command("box.json sets.json --svg plan.svg").exit_code == 1
    expect read_file("plan.svg") is some(empty)
      and empty.contains(">Box room: no description earned<")
      and not empty.contains("bed<")
  })
}

test "the plan never overwrites an input, and exits with 4 if it can't be saved" with scenarios {
  with_tool(() => {
    expect run_command("back.json sets.json --svg ./sets.json")
      == refusal("--svg names one of the inputs")
    expect read_file("sets.json") == bedrooms
    expect run_command("back.json sets.json --svg missing/plan.svg").exit_code == 4
  })
}
