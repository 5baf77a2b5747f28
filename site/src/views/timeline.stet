// The night on the farm, with a row for each machine and a bar for each job.
import ../pipeline/amounts { duration_text }
import ../pipeline/schedule { finish_time }
import ../project

const tick_minutes = [1, 2, 5, 10, 15, 30, 60, 120, 240, 480, 1440]
const max_ticks = 8

// The axis reaches to delivery, unless that would make it over this many times as long.
const max_stretch = 4

pub view Timeline(selected: Size?, on.select: Size) {
  live finish = finish_time(project.slots)
  live delivery = project.night.length()
  live total = if @delivery is some(seconds) and @finish < seconds <= max_stretch * @finish {
    seconds
  } else {
    @finish
  }

  live by_machine =
    List.filled_by(project.slots.size, at => Size(at)).group_by(at => project.slots[at].machine)

  <figure aria-label="Timeline">
    <div class="axis" class.dated={project.night.start is not none} aria-hidden="true">
      for minutes in ticks(@total, project.night.start_minute()) {
        <span style.left="{percent_of(minutes * 60, @total)}%">{tick_text(minutes)}</span>
      }
    </div>
    <div class="machines">
      for machine in @by_machine.keys().sorted() {
        <div class="machine">
          <small>"{machine + 1}"</small>
          <div class="lane">
            for at in @by_machine.get(machine) else [] {
              <Bar at={at} total={@total} selected={selected} on.select={on.select(at)}/>
            }
            if @delivery is some(seconds) and seconds <= @total {
              <div class="mark" style.left="{percent_of(seconds, @total)}%"/>
            }
          </div>
        </div>
      }
    </div>
    if @delivery is some(seconds) { <DeliveryLabel seconds={seconds} total={@total}/> }
  </figure>
}

// It's on whichever side of the mark has more room.
view DeliveryLabel(seconds: Int, total: Int) {
  <div class="delivery" class.before={2 * seconds > total} class.beyond={seconds > total}>
    <span style.left="{percent_of(min(seconds, total), total)}%">
      "Deliver by {project.night.time_text(seconds / 60)}"
      if seconds > total { " →" }
    </span>
  </div>
}

view Bar(at: Size, total: Int, selected: Size?, on.select) {
  job = project.plan.jobs.get(at) else return
  slot = project.slots[at]
  is_awaited = selected is some(chosen) and project.plan.jobs[chosen].after.has(at)

  <button
    class="bar plain wave-{job.lot.wave % 5}"
    class.faded={selected is some(other) and other != at and not is_awaited}
    aria-label="Job {at + 1}"
    aria-pressed={selected == at}
    data-tip="Job {at + 1} · {duration_text(job.seconds)}"
    style.left="{percent_of(slot.start, total)}%"
    style.width="{percent_of(job.seconds, total)}%"
    on.click={on.select()}
  >
    "{at + 1}"
  </button>
}

fn percent_of(seconds: Int, total: Int) -> F64 { 100.0 * F64(seconds) / F64(max(total, 1)) }

// The start and then round times, in minutes along the axis. None is so near the start or the end
// that its label wouldn't fit.
fn ticks(total: Int, start_minute: Int) -> List<Int> {
  step = tick_minutes.first_where(it => it * 60 * max_ticks >= total)
    else total.ceil_div(max_ticks * 3600) * 60
  List
    .filled_by(max_ticks + 1, count => max(count * step - start_minute % step, 0))
    .filter(minutes => minutes == 0 or (3 * minutes >= 2 * step and minutes * 60 <= total * 9 / 10))
}

fn tick_text(minutes: Int) -> Text {
  clock = project.night.clock_text(minutes)
    else return if minutes == 0 { "Start" } else { duration_text(minutes * 60) }
  if project.night.date_text(minutes) is some(date) { "{clock}\n{date}" } else { clock }
}
