import ./amounts { read_stamp }
import ./fixtures { files, four_lines, four_shots, plan_of, show_of }
import ./jobs { Deadline }
import ./schedule { Machines, schedule }
import ./shots { read_shots }

// The night starts at 23:00 on the 9th.
fn outcome(
  shot_list: Str,
  deliver_by: Str = "",
  machines: Machines = 1,
  listing: [Text] = four_shots(),
) -> List<Text> {
  night = Night { start: read_stamp("2027-01-09 23:00"), deliver_by: read_stamp(deliver_by) }
  (shots, show) = (read_shots(shot_list).shots, show_of(shot_list, listing))
  deadline = night.length().map(seconds => Deadline { seconds, machines })
  plan = plan_of(shot_list, show, deadline: deadline)
  all = finishes(shots, show, plan.jobs, schedule(plan, machines))
  length = night.length() else return all.map(it => "{it.shot} {it.done_text(night)}")
  all.map(it => "{it.shot} {it.done_text(night)} {it.delivery_text(length)}")
    + [on_time_text(all, length)]
}

test "shots that share their last job are done together, and on time if it ends at delivery" {
  expect outcome(four_lines())
    == ["sh010 10 Jan 00:32", "sh020 10 Jan 00:32", "sh030 10 Jan 00:32", "sh040 Complete"]
  expect outcome(four_lines(), "2027-01-10 00:32").last() == "4 of 4 shots on time"
}

test "urgent shots are done first" {
  expect outcome(four_lines(sh020: "priority 2", sh030: "priority 1"))
    == ["sh030 23:23", "sh020 23:46", "sh010 10 Jan 00:32", "sh040 Complete"]
}

test "a shot in the second batch is late, unless another machine gets it done" {
  expect outcome(four_lines(), "2027-01-09 23:46") == [
    "sh020 23:46 On time",
    "sh030 23:46 On time",
    "sh010 10 Jan 00:32 46m late",
    "sh040 Complete On time",
    "3 of 4 shots on time",
  ]
  expect outcome(four_lines(), "2027-01-09 23:46", machines: 2) == [
    "sh010 23:46 On time",
    "sh020 23:46 On time",
    "sh030 23:46 On time",
    "sh040 Complete On time",
    "4 of 4 shots on time",
  ]
}

test "a minute less leaves room for only one shot" {
  expect outcome(four_lines(), "2027-01-09 23:45") == [
    "sh020 23:23 On time",
    "sh010 10 Jan 00:32 47m late",
    "sh030 10 Jan 00:32 47m late",
    "sh040 Complete On time",
    "2 of 4 shots on time",
  ]
}

test "an urgent shot that's late holds up the rest" {
  expect outcome(four_lines(sh010: "priority 1"), "2027-01-09 23:30") == [
    "sh010 23:46 16m late",
    "sh020 10 Jan 00:32 1h 02m late",
    "sh030 10 Jan 00:32 1h 02m late",
    "sh040 Complete On time",
    "1 of 4 shots on time",
  ]
}

test "more damage to another shot doesn't move an urgent one" {
  (lost, done) = each((8, "23:45"), (11, "10 Jan 00:02"))
  expect outcome(four_lines(sh030: "priority 1"), machines: 2, listing: four_shots([lost, 4, 1, 0]))
    == ["sh030 23:06", "sh010 {done}", "sh020 {done}", "sh040 Complete"]
}

test "ten seconds late is a minute late, and shots of the same minute keep the list's order" {
  listing = [files("a_grade", "99"), files("b_grade", "9"), files("c_grade", "9")]
  expect outcome("a 1-2\nb 1-8", "2027-01-09 23:01", listing: listing)
    == ["b 23:02 1m late", "a Complete On time", "1 of 2 shots on time"]
  expect outcome("b 1-2\nc 1-2 priority 1", listing: listing) == ["b 23:01", "c 23:01"]
}
