import ./editions { Edition }
import ./listing { FileFacts }
import ./naming { Identity }
import ./patterns { Pattern }
import ./ranges { Frame }

// Each of `found` is a shot and one of its layers, as in "a comp".
fn recipe_for(found: [Str], choices: Map<Text, LayerChoice> = Map()) -> Recipe {
  sequences = found.map(text => {
    (shot, layer) = text.cut(' ')
    Sequence {
      pattern: Pattern { folder: text, stem: "", format: "exr" },
      identity: Identity { shot, is_listed: true, layer: layer else "", edition: Edition {} },
      files: Map.of([1], frame => (Frame(frame), FileFacts {})),
    }
  })

  Recipe([], sequences, choices)
}

fn outline(recipe: Recipe) -> List<Text> {
  recipe.layers.map(layer => "{layer.wave} {layer.name} < {layer.inputs.join(" ")}")
}

test "the order of the work is guessed from the layers' names" {
  expect outline(recipe_for(["a grade", "a comp", "a fx", "a char", "a fx_sim"]))
    == ["0 char < ", "0 fx_sim < ", "1 fx < fx_sim", "2 comp < char fx", "3 grade < comp"]
}

test "every shot needs a comp, and whatever all the others have" {
  recipe = recipe_for(["a bg", "b bg", "c bg", "a fx", "b fx", "a comp", "b comp"])
  expect recipe.layers.map(layer => "{layer.name} {layer.need.name}")
    == ["bg every_shot", "fx where_found", "comp every_shot"]
}

test "a choice outranks a guess that would make a loop with it" {
  choices: Map<Text, LayerChoice> =
    Map.of(["bg"], name => (name, LayerChoice { inputs: ["comp", "gone"] }))
  recipe = recipe_for(["a bg", "a char", "a comp"], choices: choices)
  expect outline(recipe) == ["0 char < ", "1 comp < char", "2 bg < comp"]
  expect recipe.possible_inputs("comp") == ["char"]
}

test "a shot that skips a step is built from what that step would have been" {
  recipe = recipe_for(["a bg", "a char", "a precomp", "a comp"])
  comp = recipe.find("comp") else panic("no comp")
  expect recipe.inputs_among(comp, ["bg", "precomp", "comp"]) == ["precomp"]
  expect recipe.inputs_among(comp, ["bg", "comp"]) == ["bg"]
}

test "whatever is chosen, each layer is in a later wave than its inputs" (links: List<(u8, u8)>) {
  names: List<Text> = ["sim", "fx", "bg", "comp", "grade"]
  var choices = Map<Text, LayerChoice>()
  for (from, to) in links {
    edit choice = choices.get_or_insert(names[to % 5], LayerChoice {})
    choice.inputs = (choice.inputs else []) + [names[from % 5]]
  }

  recipe = recipe_for(["a sim", "a fx", "a bg", "a comp", "a grade"], choices: choices)
  expect recipe.layers.size == 5
  for layer in recipe.layers {
    expect layer.inputs.all(name => recipe.find(name) is some(input) and input.wave < layer.wave)
  }
}

test "a simulation is unused if it reaches no layer that's checked, and there are some" {
  expect recipe_for(["a sim", "a cache", "a water", "a comp"]).unused_simulations()
    == ["cache", "sim"]
  expect recipe_for(["a sim", "a fx"]).unused_simulations().is_empty()
  expect recipe_for(["a sim"]).unused_simulations().is_empty()
  for (ignored, found, unused) in [
    ("sim", "sim water comp", ""),
    ("water", "sim water", ""),
    ("fx", "sim fx water", "sim"),
    ("fx", "sim fx comp", ""),
  ] {
    choices = Map.of([ignored], name => (Text(name), LayerChoice { need: :ignored }))
    layers = found.words().list().map(name => "a {name}")
    expect recipe_for(layers.map(it => it[..]), choices: choices).unused_simulations().join(" ")
      == unused
  }
}
