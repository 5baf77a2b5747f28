// The last stage, which shows the jobs and hands them over.
import browser
import fields
import icons { Icon }
import extra/data_table
import ../pipeline/amounts { duration_text, rounded_up_text }
import ../pipeline/finishes { on_time_text }
import ../pipeline/jobs { Job }
import ../pipeline/schedule { finish_time }
import ../pipeline/sheet { job_numbers, job_text, sheet_csv, sheet_text }
import ../project
import ./clipboard
import ./night_fields { NightFields }
import ./shot_table { ShotTable }
import ./timeline { Timeline }

pub view JobsStage() {
  if project.plan.jobs.is_empty() {
    <div class="empty">
      <h2>"No jobs tonight"</h2><p>"None of the frames that were checked needs rendering."</p>
      <OnTime/>
    </div>
    <NightFields/>
    <ShotTable/>
    return
  }

  <header class="stage-head">
    <Headline/>
    <div class="row">
      <button
        on.click={Files.download(
          File([sheet_csv(project.plan, project.show)], "rerender-jobs.csv")
        )}
      >
        <Icon name={icons.download}/> "Download CSV"
      </button>
      <button
        on.click={clipboard.copy_text(sheet_text(project.plan, project.show), "the job sheet")}
      >
        <Icon name={icons.clipboard}/> "Copy the job sheet"
      </button>
    </div>
  </header>
  <NightFields/>
  <div class="row settings"><Settings/><WaveKey/></div>
  <Farm/>
  <ShotTable/>
  <JobTable/>
}

view Headline() {
  jobs = project.plan.jobs

  <hgroup>
    <h2>
      "{jobs.size.with_noun("job", "jobs")}, done in {rounded_up_text(finish_time(project.slots))}"
    </h2>
    <OnTime/>
    <p>
      "{project.plan.job_of.size.with_noun("frame", "frames")} and "
      "{duration_text(jobs.sum(job => job.seconds))} of rendering, going by the times under Layers."
    </p>
  </hgroup>
}

view OnTime() {
  length = project.night.length() else return

  <p class="on-time">{on_time_text(project.shot_finishes, length)}</p>
}

view Settings() {
  <label class="inline">
    "Jobs of about"
    <span class="input">
      <input
        inputmode="numeric"
        aria-label="Minutes in a job"
        value={project.job_minutes}
        on.change={project.set_job_minutes(value)}
      />
      "min"
    </span>
  </label>
  <label class="inline">
    "Machines"
    <span class="input">
      <input
        inputmode="numeric"
        aria-label="Machines"
        value={project.machines}
        on.change={project.set_machines(value)}
      />
    </span>
  </label>
}

view WaveKey() {
  <ul class="waves end" aria-label="Colors">
    for wave, layers in project.recipe.layers.group_by(layer => layer.wave) {
      if project.plan.jobs.any(job => job.lot.wave == wave) {
        <li class="wave-{wave % 5}">{layers.map(layer => layer.name).join(", ")}</li>
      }
    }
  </ul>
}

view Farm() {
  // This is the job itself, so a new plan can't pass off another job as the one that was picked.
  var picked: Job? = none
  live selected: Size? = project.plan.jobs.find_where(job => @picked == job)

  <Timeline
    selected={@selected}
    on.select={@picked = if @selected == value { none } else { project.plan.jobs[value] }}
  />
  <p class="picked" role="status">
    if @selected is some(at) {
      {picked_text(at)}
    } else {
      "Each row is a machine. Click a job to see what it waits for."
    }
  </p>
}

fn picked_text(at: Size) -> Text {
  job = project.plan.jobs[at]
  waits = if job.after.is_empty() {
    "It waits for nothing."
  } else {
    "It waits for {if job.after.size == 1 { "job" } else { "jobs" }} {job_numbers(job.after)}."
  }

  "Job {at + 1} renders {parts_text(job)}. {waits}"
}

fn parts_text(job: Job) -> Text {
  job.parts(project.show)
    .map(part => "{project.show.tracks[part.track].name()} {part.frames}")
    .join("; ")
}

data JobRow { number: Int, work: Text, count: Int, seconds: Int, after: Text }
JobRow is fields.Fields

fn job_row(at: Size) -> JobRow {
  job = project.plan.jobs[at]
  JobRow {
    number: at + 1,
    work: parts_text(job),
    count: job.frames.size,
    seconds: job.seconds,
    after: job_numbers(job.after),
  }
}

view JobTable() {
  live columns = [
    data_table.column("number", "Job", width: 80),
    data_table.column("work", "Renders", sortable: false, cell_class: "wrap"),
    data_table.column("count", "Frames", searchable: false),
    data_table.column("seconds", "Time", searchable: false),
    data_table.column("after", "After jobs", sortable: false, cell_class: "wrap"),
    data_table.actions_column("Copy"),
  ]
  live rows = List.filled_by(project.plan.jobs.size, at => job_row(at))
  live table = data_table.table(@rows, row => "{row.number}", @columns, default_sort: "number")

  <h3>"The jobs"</h3>
  <data_table.DataTable table={@table} label="Jobs">
    view cell(row, field) {
      match field {
        "work" => <Parts at={row.number - 1}/>
        "seconds" => "{duration_text(row.seconds)}"
        "actions" => <CopyJob at={row.number - 1}/>
        else => "{@table.cell_text(row, field)}"
      }
    }
  </data_table.DataTable>
}

view Parts(at: Size) {
  job = project.plan.jobs.get(at) else return

  <ul class="parts wave-{job.lot.wave % 5}">
    for part in job.parts(project.show) key part.track {
      <li>"{project.show.tracks[part.track].name()} " <code>{part.frames}</code></li>
    }
  </ul>
}

view CopyJob(at: Size) {
  <button
    class="ghost icon small"
    aria-label="Copy job {at + 1}"
    on.click={clipboard.copy_text(
      job_text(at, project.plan.jobs[at], project.show),
      "job {at + 1}",
    )}
  >
    <Icon name={icons.clipboard}/>
  </button>
}
