// The lemmas that lead from a layer's files to its range.
part of cadence

// The prover uses this wherever it meets is_range_for, so nothing has to call it.
pub proof fn follows_the_files(
  range: FrameRange,
  shot: Shot,
  layer: Str,
  own: [Frame],
  in_layer: [Frame],
  in_shot: [Frame],
  own_seen: [Frame],
  layer_seen: [Frame],
  shot_seen: [Frame],
) {
  about is_range_for(range, shot, layer, own, in_layer, in_shot),
    is_evidence(own_seen, shot, own),
    is_evidence(layer_seen, shot, in_layer),
    is_evidence(shot_seen, shot, in_shot)

  require is_evidence(own_seen, shot, own),
    is_evidence(layer_seen, shot, in_layer),
    is_evidence(shot_seen, shot, in_shot)
  require range == layer_range(shot, layer, own_seen, layer_seen, shot_seen)

  claim is_range_for(range, shot, layer, own, in_layer, in_shot)

  shows_the_beat(shot, in_shot, shot_seen, 2)
  shows_the_beat(shot, own, own_seen, range.step)
  shows_the_beat(shot, in_layer, layer_seen, range.step)
  shows_the_beat(shot, in_shot, shot_seen, range.step)
}

proof fn shows_the_beat(shot: Shot, frames: [Frame], seen: [Frame], step: Step) {
  require is_evidence(seen, shot, frames)
  claim (common_start(shot, seen, step) is not none) == is_on_one_beat(shot, frames, step)
  claim if common_start(shot, seen, step) is some(start) {
    every frame in frames {
      if is_counted(shot, frame) { start <= frame and (frame - start) % step == 0 }
    }
  }
}

// Neither list has repeats, and each has all of the other's numbers, so they're the same size.
proof fn counts_each_once(seen: [Frame], shot: Shot, frames: [Frame]) {
  require seen.all_distinct(frame => frame)
  require every frame: Frame {
    seen.has(frame) == (frames.has(frame) and is_counted(shot, frame))
  }

  claim seen.size == count_in(shot, frames)

  spec numbers = range_list(shot.first, shot.last).filter(number => has_number(frames, number))
  prove every frame in seen { numbers.has(Int(frame)) } by {
    prove range_list(shot.first, shot.last)[frame - shot.first] == frame
  }

  pigeonhole(seen, frame => Int(frame), numbers)
  pigeonhole(numbers, number => number, seen.map(frame => Int(frame)))
}
