// The third stage, which settles what each layer is built from and how long its frames take.
import json { Json }
import ./sequences { Sequence }
import ./shots { Shot, asked_layers }
import ./words { words_in }

pub type Seconds = Int where 1 <= it <= 86_400, "Give from 1 to 86,400 seconds."

pub table Need | label: Str {
  every_shot   | "Every shot"
  where_found  | "Shots that have it"
  ignored      | "No shot (ignore it)"
}

// What the coordinator has said about a layer. Whatever is none gets guessed.
pub data LayerChoice is Json {
  inputs: List<Text>? = none,
  seconds: Seconds? = none,
  need: Need? = none,
  redoes_to_end: Bool = false,
}

pub data Layer {
  key name: Text,
  inputs: List<Text> = [],
  seconds: Seconds,
  need: Need,
  // Once a frame needs rendering, so do the rest in its shot, as in a simulation. That's the
  // checkbox "Redo to the end", and a layer that has it is called a redone layer.
  redoes_to_end: Bool = false,
  // How many shots have files for it.
  shot_count: Size = 0,
  // A layer is in a later wave than all that it's built from.
  wave: Size = 0,
}

// The layers in an order that they can be rendered in.
pub type Recipe { pub readonly layers: List<Layer> }

// The kinds of work in the order that they're usually done, with a typical time for a frame.
table Kind   | seconds: Seconds {
  simulation | 90
  render     | 300
  denoise    | 20
  precomp    | 30
  comp       | 45
  finish     | 10
}

table kind_named(word: Str) -> Kind? {
  "sim" or "simulation" or "cache" => :simulation
  "denoise" or "denoised"          => :denoise
  "precomp" or "slapcomp"          => :precomp
  "comp" or "cmp" or "composite" or "compositing" => :comp
  "grade" or "graded" or "final" or "master" or "delivery" or "proxy" => :finish
  else                             => none
}

fn kind_of(layer: Str) -> Kind {
  words_in(layer).filter_map(word => kind_named(word)).last() else :render
}

spec fn has_layer(layers: [Layer], name: Text) -> Bool {
  any layer in layers { layer.name == name }
}

// Each layer comes after all that it's built from, and in a later wave.
spec fn is_in_order(layers: [Layer]) -> Bool {
  every at, layer in layers {
    every name in layer.inputs {
      any earlier in 0..at {
        layers[earlier].name == name and layers[earlier].wave < layer.wave
      }
    }
  }
}

spec fn follows_choice(layer: Layer, choice: LayerChoice?) -> Bool {
  (if choice?.seconds is some(seconds) { layer.seconds == seconds })
    and layer.redoes_to_end == (choice?.redoes_to_end else false)
    and if choice?.need is some(need) { layer.need == need } else { layer.need != :ignored }
}

// The two have the same layers, whatever their order, their inputs and their waves.
spec fn are_same_layers(these: [Layer], those: [Layer]) -> Bool {
  (every one in these {
    any other in those { is_same_layer(one, other) }
  })
    and every other in those {
      any one in these { is_same_layer(one, other) }
    }
}

spec fn is_same_layer(one: Layer, other: Layer) -> Bool {
  one.name == other.name
    and one.seconds == other.seconds
    and one.need == other.need
    and one.redoes_to_end == other.redoes_to_end
}

pub fn Recipe.new(shots: [Shot], sequences: [Sequence], choices: Map<Text, LayerChoice>) -> Recipe {
  claim result.layers.all_distinct(layer => layer.name) and is_in_order(result.layers)

  // A layer that has files can only go unchecked if the coordinator says so.
  claim every found in sequences {
    if found.identity.is_listed and not found.files.is_empty() {
      has_layer(result.layers, found.identity.layer)
    }
  }

  claim every name in asked_layers(shots) { has_layer(result.layers, name) }
  claim every layer in result.layers { follows_choice(layer, choices.get(layer.name)) }

  shots_by_layer = shots_with_files(shots, sequences)
  shot_total = Set.of(shots_by_layer.values().flat_map(names => names.keys())).size
  var recipe = Recipe { layers: [] }
  for name, shot_names in shots_by_layer {
    choice = choices.get(name) else LayerChoice {}
    recipe.layers.push(Layer {
      name,
      seconds: choice.seconds else kind_of(name).seconds,
      need: choice.need else guess_need(name, shot_names.size, shot_total),
      redoes_to_end: choice.redoes_to_end,
      shot_count: shot_names.size,
    })
  }

  recipe.connect(choices)
  recipe.sort_into_waves()
  recipe
}

// Has each layer that has files or is asked for by the shot list. An empty folder isn't counted, or
// it would change the guesses about other shots and layers.
fn shots_with_files(shots: [Shot], sequences: [Sequence]) -> Map<Text, Set<Text>> {
  claim every sequence in sequences {
    if sequence.identity.is_listed and not sequence.files.is_empty() {
      result.has(sequence.identity.layer)
    }
  }

  claim every name in asked_layers(shots) { result.has(name) }

  var found = Map<Text, Set<Text>>()
  for sequence in sequences {
    identity = sequence.identity
    if identity.is_listed and not sequence.files.is_empty() {
      _ = found.get_or_insert(identity.layer, Set()).add(identity.shot)
    }
  }

  for name in asked_layers(shots) { _ = found.get_or_insert(name, Set()) }

  found
}

// A shot may well have no effects, but one that has no comp is unfinished.
fn guess_need(name: Str, shot_count: Size, shot_total: Size) -> Need {
  is_deliverable = kind_of(name) is :comp | :finish and shot_count * 2 >= shot_total
  if shot_count > 0 and (is_deliverable or shot_count == shot_total) {
    :every_shot
  } else {
    :where_found
  }
}

// Choices are connected before guesses, so it's a guess that gives way if the two make a loop.
fn Recipe.connect(edit self, choices: Map<Text, LayerChoice>) {
  claim @layers.size == (old @layers).size
    and every at, layer in @layers { is_same_layer(layer, (old @layers)[at]) }

  names = @layers.map(layer => layer.name)
  chosen = names.map(name => choices.get(name)?.inputs)
  for at, inputs in chosen { @add_inputs(at, inputs else []) }
  for at, name in names {
    if chosen[at] is none { @add_inputs(at, guess_inputs(name, names)) }
  }
}

fn Recipe.add_inputs(edit self, at: Size, inputs: [Text]) {
  claim @layers.size == (old @layers).size
    and every other, layer in @layers { is_same_layer(layer, (old @layers)[other]) }

  allowed = @possible_inputs(@layers[at].name)
  @layers[at].inputs = allowed.filter(name => inputs.has(name))
}

// Guesses that a layer is built from those of the nearest kind before its own.
fn guess_inputs(name: Str, names: [Text]) -> List<Text> {
  kind = kind_of(name)
  if kind == :render and not words_in(name).has("fx") { return [] }
  earlier_kinds = names.map(other => Int(kind_of(other))).filter(other => other < Int(kind))
  nearest = earlier_kinds.max() else return []
  names.filter(other => Int(kind_of(other)) == nearest)
}

// The layers that one could be built from without making a loop.
pub fn Recipe.possible_inputs(self, name: Text) -> List<Text> {
  var downstream: List<Text> = [name], at = 0
  while at < downstream.size {
    for layer in @layers {
      if layer.inputs.has(downstream[at]) and not downstream.has(layer.name) {
        downstream.push(layer.name)
      }
    }

    at += 1
  }

  @layers.map(layer => layer.name).filter(other => not downstream.has(other)).sorted()
}

fn Recipe.sort_into_waves(edit self) {
  proved require @layers.all_distinct(layer => layer.name)
  claim @layers.all_distinct(layer => layer.name) and is_in_order(@layers)
  claim are_same_layers(@layers, old @layers)

  var waiting = replace(edit @layers, []), wave: Size = 0
  while not waiting.is_empty() {
    invariant @layers.all_distinct(layer => layer.name)
      and waiting.all_distinct(layer => layer.name)
    invariant every layer in waiting {
      (old @layers).has(layer) and not has_layer(@layers, layer.name)
    }

    invariant every layer in @layers {
      layer.wave < wave and any other in old @layers { is_same_layer(layer, other) }
    }

    invariant every other in old @layers { waiting.has(other) or has_layer(@layers, other.name) }
    invariant is_in_order(@layers)

    ready = waiting.filter(layer => layer.inputs.all(input => @find(input) is not none))
    if ready.is_empty() { panic("the layers make a loop") }
    spec before = @layers
    spec unsorted = ready
    prove ready.all_distinct(layer => layer.name)
    sorted = ready.sorted_by(layer => layer.name[..])
    prove sorted.all_distinct(layer => layer.name)
    prove every layer in sorted { waiting.has(layer) and unsorted.has(layer) }
    prove every layer in sorted {
      every name in layer.inputs { has_layer(before, name) }
    }

    for done, layer in sorted {
      invariant is_in_order(@layers)
      invariant @layers == before + sorted[..done].map(it => Layer { ..it, wave })

      @layers.push(Layer { ..layer, wave })
    }

    waiting.retain(layer => @find(layer.name) is none)
    wave += 1
  }
}

pub fn Recipe.find(self, name: Str) -> read Layer? {
  @layers.first_where(layer => layer.name == name)
}

// The layers that one is built from in a shot that only has those in `present`. Where an input is
// absent, its own inputs take its place, so that damage isn't lost at a step that the shot skips.
pub fn Recipe.inputs_among(self, layer: Layer, present: [Text]) -> List<Text> {
  claim every name: Text {
    result.has(name) == (present.has(name) and @feeds(name, layer, present, 0))
  }

  var reached = Set.of(layer.inputs)
  for at, other in reverse @layers {
    invariant every name: Text { reached.has(name) == @feeds(name, layer, present, at) }

    if reached.has(other.name) and not present.has(other.name) {
      for input in other.inputs { _ = reached.add(input) }
    }
  }

  present.filter(name => reached.has(name))
}

// The simulations whose damage would reach nothing, though there are other layers to check.
pub fn Recipe.unused_simulations(self) -> List<Text> {
  checked = @layers.filter(layer => layer.need != :ignored)
  if checked.size < 2 { return [] }
  names = checked.map(layer => layer.name)
  used = checked.flat_map(layer => @inputs_among(layer, names))
  names.filter(name => kind_of(name) == :simulation and not used.has(name))
}

// `name` is an input of the layer, or of an absent layer that feeds it in turn. Only the layers
// from position `from` on are looked at, since each comes after its inputs.
pub spec fn Recipe.feeds(self, name: Text, layer: Layer, present: [Text], from: Size) -> Bool {
  decreases @layers.size - from

  layer.inputs.has(name) or any at in from..@layers.size {
    @layers[at].inputs.has(name)
      and not present.has(@layers[at].name)
      and @feeds(@layers[at].name, layer, present, at + 1)
  }
}
