// The ways that a shot list writes a step, such as "on twos" or "x2".
import ./ranges { Step }

table step_word(word: Str) -> Step? {
  "ones" or "1s" or "x1" or "1"   => 1
  "twos" or "2s" or "x2" or "2"   => 2
  "threes" or "3s" or "x3" or "3" => 3
  "fours" or "4s" or "x4" or "4"  => 4
  else                            => none
}

pub fn step_named(text: Str) -> Step? {
  lowered = text.trim().lower_ascii()
  step_word(lowered.strip_prefix("on ") else lowered)
}

pub fn is_spelled_step(word: Str) -> Bool { step_named(word) is not none and word.to_int() is none }
