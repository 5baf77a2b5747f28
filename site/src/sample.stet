// A made-up short film, with one of each kind of trouble, for the page to open on.
import random
import time { Date }
import zone

pub const shot_list = """
  sh010 1001-1096 Dusk over the birch wood
  sh020 1001-1120 Fox finds the lantern
  sh030 1001-1072 on twos # A paper-cutout dream
  sh040 1001-1144 Sparks on the river
  sh050 1001-1088 The leap
  sh060 1001-1110 layers: char:twos # Owl gives chase
  sh070 1001-1064 changed 2027-01-06 09:30 # Fox curls up
  sh080 1001-1100 Fade to black

  """

// Something that happened to the frames from one number to another.
type Mishap =
  | lost(Int, Int)
  | truncated(Int, Int)
  | emptied(Int, Int)
  | written_at(Int, Int, hour: Int)
  | faded(Int, Int)

// Hours count from the start of the week's rendering.
table Layer | kilobytes: Int | hour: Int {
  sim       | 21_000         | 34
  bg        | 8_200          | 38
  char      | 4_600          | 41
  fx        | 2_900          | 44
  comp      | 11_400         | 55
  grade     | 9_800          | 60
}

data Render {
  shot: Text,
  layer: Layer,
  version: Int,
  last: Int,
  step: Int = 1,
  mishaps: List<Mishap> = [],
}

const shot_ends = [1096, 1120, 1072, 1144, 1088, 1110, 1064, 1100]

table mishaps_in(shot: Str, layer: Layer) -> List<Mishap> {
  "sh020" | :char  => [:lost(1041, 1052), :lost(1090, 1090)]
  "sh020" | :bg    => [:emptied(1012, 1013)]
  "sh030" | :bg    => [:lost(1033, 1037)]
  "sh040" | :sim   => [:lost(1118, 1121)]
  "sh040" | :fx    => [:truncated(1060, 1071)]
  "sh040" | :comp  => [:truncated(1022, 1022)]
  "sh050" | :char  => [:lost(1061, 1088)]
  "sh060" | :char  => [:lost(1031, 1031)]
  "sh060" | :bg    => [:written_at(1078, 1097, 63)]
  "sh070" | :char  => [:written_at(1001, 1010, 20)]
  "sh080" | :comp  => [:faded(1070, 1100)]
  "sh080" | :grade => [:faded(1070, 1100), :lost(1044, 1047)]
  _       | _      => []
}

fn renders() -> List<Render> {
  var all = List<Render>()
  for at, last in shot_ends {
    shot = "sh0{at + 1}0"
    for layer in Layer.all {
      if layer is :sim | :fx and shot != "sh040" and shot != "sh050" { continue }
      step = if shot == "sh030" or (shot == "sh060" and layer == :char) { 2 } else { 1 }
      version = 1 + (at + Int(layer) + 1) % 4
      all.push(Render { shot, layer, version, last, step, mishaps: mishaps_in(shot, layer) })
    }
  }

  // The leap's unfinished version has a whole one before it, which mustn't fill its holes.
  all.push(Render {
    shot: "sh050",
    layer: :char,
    version: 3,
    last: 1088,
    mishaps: [:written_at(1001, 1088, 12)],
  })

  all
}

pub fn listing() -> Text {
  var text = "", rng = random.new(7)
  for render in renders() {
    wave = rng.float() * 6.0
    for frame in 1001..=render.last by render.step {
      drift = 1.0 + 0.12 * (F64(frame) / 14.0 + wave).sin() + 0.03 * rng.float()
      text.add(render.line(frame, F64(render.layer.kilobytes) * 1024.0 * drift) else "")
    }
  }

  text
}

fn Render.line(self, frame: Int, full_size: F64) -> Text? {
  var size = full_size, hour = @layer.hour
  for mishap in @mishaps {
    match mishap {
      :lost(from, to) if from <= frame <= to => return none
      :truncated(from, to) if from <= frame <= to => size *= 0.08 + 0.05 * F64(frame * 7 % 4)
      :emptied(from, to) if from <= frame <= to => size = 0.0
      :written_at(from, to, other_hour) if from <= frame <= to => hour = other_hour
      :faded(from, to) if from <= frame <= to =>
        size *= 1.0 - 0.9 * F64(frame - from) / F64(to - from)
      else => {}
    }
  }

  written = Date { year: 2027, month: 1, day: 5 }.start_of_day() + 1h * hour + 1m * (frame - 1001)
  (layer, version) = (@layer.name, "v{@version.zero_pad(3)}")
  path = "./{@shot}/{layer}/{version}/{@shot}_{layer}_{version}.{frame}.exr"
  "{path} {size.to_int_clamped(0, 1 << 40)} {zone.format("%Y-%m-%d %H:%M", written)}\n"
}
