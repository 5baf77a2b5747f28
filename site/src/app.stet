// The page's frame: its masthead, the row of stages, and the stage that's open.
import icons { Icon }
import site
import widgets/dialog
import widgets/tabs
import widgets/toasts
import widgets/tooltips
import ./navigation { Stage }
import ./project
import ./views/damage { DamageStage }
import ./views/job_list { JobsStage }
import ./views/layer_setup { LayersStage }
import ./views/paste { PasteStage }
import ./views/sequence_table { SequencesStage }
import ./views/warnings { Warnings }

// This lets the built site be served from any folder.
const config = site.Config { base: "./" }

view Page() {
  <div class="page dark">
    <Masthead/>
    <main>
      <tabs.Tabs
        id="stages"
        class="stages"
        aria-label="Stages"
        items={Stage.all}
        selected={navigation.stage}
        on.select={navigation.go_to(value)}
      >
        view label(stage) { <b>{stage.label}</b> " " <small>{outcome(stage)}</small> }
      </tabs.Tabs>
      <tabs.Panel id="stages"><OpenStage/></tabs.Panel>
    </main>
    <dialog.ConfirmDialog/>
    <toasts.ToastList/>
    <tooltips.Tooltips/>
  </div>
}

// What comes out of each stage.
fn outcome(stage: Stage) -> Text {
  match stage {
    :paste => project.listing.images.size.with_noun("image", "images")
    :sequences => project.sequences.size.with_noun("sequence", "sequences")
    :layers => project.recipe.layers.size.with_noun("layer", "layers")
    :damage => "{project.plan.job_of.size.with_commas()} to rerender"
    :jobs => project.plan.jobs.size.with_noun("job", "jobs")
  }
}

view OpenStage() {
  // While someone is typing, warnings go below the fields, where they won't push them about.
  if navigation.stage != :paste { <Warnings/> }
  match navigation.stage {
    :paste => <PasteStage/>
    :sequences if not project.sequences.is_empty() => <SequencesStage/>
    :layers if not project.recipe.layers.is_empty() => <LayersStage/>
    :sequences | :layers => <NothingYet/>
    _ if project.show.tracks.is_empty() => <NothingYet/>
    :damage => <DamageStage/>
    :jobs => <JobsStage/>
  }
  if navigation.stage == :paste { <Warnings/> }
}

view NothingYet() {
  <div class="empty">
    <h2>"Nothing to check yet"</h2>
    <p>"This needs a listing of numbered images, and a shot list that names their shots."</p>
    <button class="primary" on.click={navigation.go_to(:paste)}>"Paste them"</button>
  </div>
}

view Masthead() {
  <header class="masthead">
    <h1><Icon name={icons.film}/>"Retake"</h1>
    <p>"From a file listing to tonight's rerender jobs"</p>
    if project.is_sample {
      <span class="muted">"This is a sample film."</span>
      <button class="primary" on.click={start_over()}>"Paste your own"</button>
    } else if project.is_blank {
      <button
        on.click={
          project.open_sample()
          navigation.go_to(:damage)
        }
      >
        "Open the sample"
      </button>
    } else {
      <button on.click={start_over()}>"Start a new show"</button>
    }
  </header>
}

action start_over() {
  skip if running

  detail = "This clears the listing, the shot list, the layers, the frames that you kept or rejected, and the start and delivery times."
  if project.is_sample
      or await dialog.confirm(
        "Start a new show?",
        detail: detail,
        accept: "Clear it all",
        is_destructive: true,
      ) {
    project.clear()
    navigation.go_to(:paste)
  }
}
