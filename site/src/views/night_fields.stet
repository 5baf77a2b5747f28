// The fields for when the farm starts, and when the shots are due.
import locale
import zone
import ../pipeline/amounts { read_stamp }
import ../project

pub view NightFields() {
  <div class="row night">
    <TimeField label="Start" moment={project.night.start} on.change={project.set_start(value)}/>
    <button on.click={project.set_start(present_minute())}>"Start now"</button>
    <TimeField
      label="Deliver by"
      moment={project.night.deliver_by}
      on.change={project.set_deliver_by(value)}
    />
    <p role="status">{project.night.problem() else ""}</p>
  </div>
}

// The field is given text, since it would show a Moment in the device's zone.
view TimeField(label: Str, moment: Moment?, on.change: Moment?) {
  <label class="inline">
    <span>{label}</span>
    <input
      type="datetime-local"
      max="9999-12-31T23:59"
      value={moment.map(it => field_text(it)) else ""}
      on.change={on.change(read_stamp(value))}
    />
  </label>
}

fn field_text(moment: Moment) -> Text { zone.format("%Y-%m-%dT%H:%M", moment) }

// What this device's clock says.
fn present_minute() -> Moment? {
  now = Clock.now()
  read_stamp(field_text(now + try locale.utc_offset(now)))
}
