// The page's state: what the coordinator has entered, and what each stage makes of it.
import storage
import time
import ./pipeline/dips { Percent }
import ./pipeline/finishes { finishes }
import ./pipeline/former_work { FormerWork }
import ./pipeline/jobs { Deadline, Plan }
import ./pipeline/layers { LayerChoice, Need, Recipe, Seconds }
import ./pipeline/listing { read_listing }
import ./pipeline/mixed { mixed_layers }
import ./pipeline/naming { ShotNames }
import ./pipeline/overrules { Overrule }
import ./pipeline/schedule { Machines, schedule }
import ./pipeline/sequences { find_sequences }
import ./pipeline/shots { asked_layers, priorities_of, read_shots }
import ./pipeline/survey { Survey }
import ./pipeline/tracks { FrameId, Show }
import ./pipeline/unread { unread_runs }
import ./sample
import ./saved_work { Minutes, Project }

live sample_project = Project { listing: sample.listing(), shot_list: sample.shot_list }
live saved = storage.slot("retake", @sample_project, shows_notice: false)
var today = time.date(Clock.now())

// Each field is a live value of its own, so that a change to one doesn't rerun every stage.
pub live listing_text = @saved.value.listing
pub live shot_list_text = @saved.value.shot_list
pub live layer_choices = @saved.value.layers
live ledger = @saved.value.ledger
pub live small_percent = @saved.value.small_percent
pub live job_minutes = @saved.value.job_minutes
pub live machines = @saved.value.machines
pub live night = @saved.value.night

pub live listing = read_listing(@listing_text, @today)
pub live shot_list = read_shots(@shot_list_text)
live listed_names = @shot_list.shots.map(shot => shot.name)
live shot_names = ShotNames(@listed_names)
live layer_names = asked_layers(@shot_list.shots)
pub live sequences = find_sequences(@listing, @shot_names, @layer_names)
pub live mixed = mixed_layers(@listing, @shot_names)
pub live unread = unread_runs(@listing, @sequences, @shot_names)
pub live recipe = Recipe(@shot_list.shots, @sequences, @layer_choices)
pub live show = Show(@shot_list.shots, @sequences, @recipe)
live rulings = @ledger.rulings(@sequences, @shot_names)
pub live survey = Survey(@show, @rulings, @small_percent)
live priorities = priorities_of(@shot_list.shots)
live deadline = @night.length().map(seconds => Deadline { seconds, machines: @machines })
pub live plan = Plan(@survey, @job_minutes * 60, @priorities, @deadline)
pub live slots = schedule(@plan, @machines)
pub live shot_finishes = finishes(@shot_list.shots, @show, @plan.jobs, @slots)

pub live is_sample =
  @listing_text == @sample_project.listing and @shot_list_text == sample.shot_list

// The farm is the same from one show to the next, so its settings stay.
live blank_project = Project { job_minutes: @job_minutes, machines: @machines }

// There's nothing to lose by opening the sample.
pub live is_blank = @saved.value == @blank_project
pub live is_unsaved = @saved.has_failed

task refile_former_work {
  run while @saved.value.from_v1 != FormerWork {} or @saved.value.from_v2 != FormerWork {}
  restart on @sequences

  found = @sequences
  @saved.change(it => {
    it.from_v2.move_choices(:v2, found, edit it.layers)
    it.from_v2.move_rulings(:v2, found, edit it.ledger)
    it.from_v1.move_choices(:v1, found, edit it.layers)
    it.from_v1.move_rulings(:v1, found, edit it.ledger)
  })
}

task lengthen_paths {
  restart on @sequences

  (found, names) = (@sequences, @shot_names)
  if @ledger.lengthened(found, names) == @ledger { return }
  @saved.change(it => it.ledger = it.ledger.lengthened(found, names))
}

pub fn open_sample() {
  @saved.set(Project { ..@sample_project, job_minutes: @job_minutes, machines: @machines })
}

pub fn clear() { @saved.set(@blank_project) }

pub fn set_listing(text: Text) {
  @today = time.date(Clock.now())
  @saved.change(it => it.listing = copy text)
}

pub fn set_shot_list(text: Text) { @saved.change(it => it.shot_list = copy text) }

pub fn add_shots(lines: [Text]) {
  before = if @shot_list_text.is_blank() { "" } else { "{@shot_list_text.trim_end()}\n" }
  caution = "# These ranges come from the files, so check them for frames lost at either end."
  set_shot_list("{before}{caution}\n{lines.join("\n")}\n")
}

pub fn overrule(frames: [FrameId], choice: Overrule) {
  (found, names, seen) = (@sequences, @shot_names, @show)
  @saved.change(it => it.ledger.overrule(found, names, seen, frames, choice))
}

pub fn set_small_percent(percent: Percent) { @saved.change(it => it.small_percent = percent) }

pub fn set_job_minutes(minutes: Minutes) { @saved.change(it => it.job_minutes = minutes) }

pub fn set_machines(count: Machines) { @saved.change(it => it.machines = count) }

pub fn set_start(moment: Moment?) { @saved.change(it => it.night.start = moment) }

pub fn set_deliver_by(moment: Moment?) { @saved.change(it => it.night.deliver_by = moment) }

pub fn set_inputs(layer: Text, inputs: List<Text>) {
  @saved.change(it => it.layers.get_or_insert(layer, LayerChoice {}).inputs = copy inputs)
}

pub fn set_seconds(layer: Text, seconds: Seconds) {
  @saved.change(it => it.layers.get_or_insert(layer, LayerChoice {}).seconds = seconds)
}

pub fn set_need(layer: Text, need: Need) {
  @saved.change(it => it.layers.get_or_insert(layer, LayerChoice {}).need = need)
}

pub fn set_redoes_to_end(layer: Text, is_redone: Bool) {
  @saved.change(it => it.layers.get_or_insert(layer, LayerChoice {}).redoes_to_end = is_redone)
}

pub fn forget_layer_choices() { @saved.change(it => it.layers = Map()) }
