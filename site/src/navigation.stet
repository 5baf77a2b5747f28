// Where the coordinator is looking.

pub table Stage | label: Str {
  paste         | "Paste"
  damage        | "Damage"
}

pub var stage = Stage.damage

pub fn go_to(next: Stage) { @stage = next }
