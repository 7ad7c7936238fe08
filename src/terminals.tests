import server/scenarios
import ./helpers { planner_with_trips }
import ./main { play }

test "a terminal can't take another's name, or be removed while it's in use" with scenarios {
  play(() => {
    planner = planner_with_trips()
    first = copy planner.send(Server.terminals.list())[0]
    expect planner.send(Server.terminals.rename(first.id, Edit.of(first.name, "noida"))) fails e
      and e.message == "Another terminal has that name."
    expect planner.send(Server.terminals.remove(Seen.of(first))) fails e
      and e.message.contains("Some trips use this terminal")
  })
}
