// The stage where the coordinator corrects what was guessed about each layer.
import widgets/combobox { MultiSelect, Option }
import ../pipeline/layers { Layer, Need }
import ../project
import ./layer_flow { LayerFlow }

pub view LayersStage() {
  <header class="stage-head">
    <hgroup>
      <h2>"What's built from what"</h2>
      <p>
        "Damage flows from left to right. The links and times are guessed from the layers' names, so correct any that are wrong."
      </p>
      <p>
        "Tick “Redo to the end” on a simulation, which builds each frame from the one before it. Once one of its frames needs rendering, so does every later one in that shot, and their jobs run one after another."
      </p>
    </hgroup>
    if not project.layer_choices.is_empty() {
      <button on.click={project.forget_layer_choices()}>"Go back to the guesses"</button>
    }
  </header>
  <LayerFlow/>

  // They're in order of name, so that a row stays put while its links are changed.
  for layer in project.recipe.layers.sorted_by(layer => layer.name[..]) {
    <LayerFields layer={layer}/>
  }
}

fn options_for(names: [Text]) -> List<Option> {
  names.map(name => Option { value: name, label: name })
}

view LayerFields(layer: Layer) {
  var search = ""

  offered =
    project.recipe.possible_inputs(layer.name).filter(name => name.contains(@search.lower_ascii()))

  <section class="layer wave-{layer.wave % 5}" aria-label={layer.name}>
    <hgroup>
      <h3>{layer.name}</h3>
      <p>"In {layer.shot_count.with_noun("shot", "shots")}"</p>
    </hgroup>
    <div class="inputs">
      <span aria-hidden="true">"Built from"</span>
      <MultiSelect
        aria-label="{layer.name} is built from"
        placeholder={if layer.inputs.is_empty() { "No other layer" } else { "" }}
        chosen={options_for(layer.inputs)}
        options={options_for(offered)}
        no_options="No other layer can come before it."
        on.search={@search = value}
        on.change={project.set_inputs(layer.name, value.map(option => option.value))}
      />
    </div>
    <label>
      "Seconds a frame"
      <input
        inputmode="numeric"
        aria-label="Seconds a frame of {layer.name}"
        value={layer.seconds}
        on.change={project.set_seconds(layer.name, value)}
      />
    </label>
    <label>
      "Needed in"
      <select
        aria-label="{layer.name} is needed in"
        value={layer.need}
        on.change={project.set_need(layer.name, value)}
      >
        for need in Need.all { <option value={need.name}>{need.label}</option> }
      </select>
    </label>
    <label class="redo">
      <input
        type="checkbox"
        aria-label="Redo to the end in {layer.name}"
        checked={layer.redoes_to_end}
        on.change={project.set_redoes_to_end(layer.name, checked)}
      />
      "Redo to the end"
    </label>
  </section>
}
