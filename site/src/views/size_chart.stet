// A bar for the size of each of a track's files, so that a dip can be told from a fade by eye.
import ../navigation
import ../pipeline/amounts { Bytes, size_text }
import ../pipeline/runs { Run, runs_in }
import ../pipeline/survey { sizes_of }
import ../pipeline/tracks { FrameId }
import ../project

// A frame with no bytes still gets a stub, so that its color shows.
const stub_height = 3

pub view SizeChart(id: FrameId) {
  live sizes = sizes_of(project.show.tracks[id.track])

  largest = @sizes.filter_map(size => size).max() else return
  range = project.show.tracks[id.track].range

  <figure>
    // The arrow keys and the buttons above do the same for a keyboard.
    <div
      role="presentation"
      on.click={navigation.select(FrameId { ..id, index: index_at(event, range.count()) })}
    >
      <svg
        viewBox="0 0 {range.count()} 100"
        preserveAspectRatio="none"
        role="img"
        aria-label="File sizes"
      >
        for run in runs_in(project.survey, id.track) {
          <path class="is-{run.verdict.name}" d={bars(run, @sizes, largest)}/>
        }
        <path class="cursor" d="M{id.index}.5 0V100"/>
      </svg>
    </div>
    <figcaption>
      <span>"{range.first}"</span>
      <span>"File sizes, up to {size_text(largest)}"</span>
      <span>"{range.frame_at(range.count() - 1)}"</span>
    </figcaption>
  </figure>
}

fn bars(run: Run, sizes: [Bytes?], largest: Bytes) -> Text {
  var outline = "M{run.start} 100"
  for size in sizes[run.start..run.start + run.count] {
    outline.add("V{100 - max((size else 0) * 100 / max(largest, 1), stub_height)}h1")
  }

  "{outline}V100z"
}

// Which of `count` equal parts of an element was clicked. A key press counts as the first.
pub fn index_at(event: PointerEvent, count: Size) -> Size {
  if event.click_count == 0 or event.width <= 0.0 { return 0 }
  (event.x / event.width * F64(count)).floor().to_int_clamped(0, count - 1)
}
