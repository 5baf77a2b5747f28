import ./fixtures { files, show_of }
import ./rulings { Rulings }
import ./survey { Survey }

fn timetable(machines: Machines) -> List<Text> {
  show = show_of("a 1-4", [files("a_bg", "9..."), files("a_comp", "9999")])
  schedule(Plan(Survey(show, Rulings {}, 50), 300), machines)
    .map(slot => "{slot.machine}: {slot.start}-{slot.end}")
}

test "jobs share the machines, and the comp waits for the last of its renders" {
  expect timetable(1) == ["0: 0-300", "0: 300-600", "0: 600-900", "0: 900-1035"]
  expect timetable(2) == ["0: 0-300", "1: 0-300", "0: 300-600", "0: 600-735"]
  expect timetable(9) == ["0: 0-300", "1: 0-300", "2: 0-300", "0: 300-435"]
}
