// The night on the farm, with a row for each machine and a bar for each job.
import ../pipeline/amounts { duration_text }
import ../pipeline/schedule { finish_time }
import ../project

const tick_minutes = [1, 2, 5, 10, 15, 30, 60, 120, 240, 480, 1440]
const max_ticks = 8

pub view Timeline(selected: Size?, on.select: Size) {
  live total = finish_time(project.slots)
  live by_machine =
    List.filled_by(project.slots.size, at => Size(at)).group_by(at => project.slots[at].machine)

  <figure aria-label="Timeline">
    <div class="axis" aria-hidden="true">
      for seconds in ticks(@total) {
        <span style.left="{percent_of(seconds, @total)}%">
          {if seconds == 0 { "Start" } else { duration_text(seconds) }}
        </span>
      }
    </div>
    <div class="machines">
      for machine in @by_machine.keys().sorted() {
        <div class="machine">
          <small>"{machine + 1}"</small>
          <div class="lane">
            for at in @by_machine.get(machine) else [] {
              <Bar at={at} total={@total} selected={selected} on.select={on.select(at)}/>
            }
          </div>
        </div>
      }
    </div>
  </figure>
}

view Bar(at: Size, total: Int, selected: Size?, on.select) {
  job = project.plan.jobs.get(at) else return
  slot = project.slots[at]
  is_awaited = selected is some(chosen) and project.plan.jobs[chosen].after.has(at)

  <button
    class="bar plain wave-{job.wave % 5}"
    class.faded={selected is some(other) and other != at and not is_awaited}
    aria-label="Job {at + 1}"
    aria-pressed={selected == at}
    data-tip="Job {at + 1} · {duration_text(job.seconds)}"
    style.left="{percent_of(slot.start, total)}%"
    style.width="{percent_of(job.seconds, total)}%"
    on.click={on.select()}
  >
    "{at + 1}"
  </button>
}

fn percent_of(seconds: Int, total: Int) -> F64 { 100.0 * F64(seconds) / F64(max(total, 1)) }

// Round times along the axis. None is so near the end that its label would be cut off.
fn ticks(total: Int) -> List<Int> {
  minutes = tick_minutes.first_where(it => it * 60 * max_ticks >= total)
    else total.ceil_div(max_ticks * 3600) * 60
  List.filled_by(total * 9 / 10 / (minutes * 60) + 1, count => count * minutes * 60)
}
