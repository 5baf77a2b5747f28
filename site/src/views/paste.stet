// The stage where the listing and the shot list go in.
import icons { Icon }
import uploads { DropZone, FileButton }
import extra/code_view { CodeField, Mark }
import widgets/toasts
import ../navigation
import ../project
import ./clipboard

// It lists folders too, so that a render which failed outright shows.
const find_command = `find . ! -type l -printf '%p %s %TY-%Tm-%Td %TH:%TM\n'`

const shot_examples: List<(Text, Text)> = [
  ("sh010 1001-1096", "A shot and its frames"),
  ("sh020 1001-1072 on twos", "Every second frame"),
  ("sh030 1-48 changed 2027-01-07 18:30", "Older frames are stale"),
  ("sh040 1-48 layers: fx char:twos comp:v4", "Needs fx, holds char, pins comp"),
  ("sh050 1-48 priority 1", "Rendered first"),
]

pub view PasteStage() {
  <header class="stage-head">
    <hgroup>
      <h2>"Paste what's on disk, and what should be"</h2>
      <p>
        "It all stays in this browser. After a rerender, paste a fresh listing to see what's left."
      </p>
    </hgroup>
    <button
      class="primary"
      disabled={project.show.tracks.is_empty()}
      on.click={navigation.go_to(:damage)}
    >
      "See the damage" <Icon name={icons.arrow_right}/>
    </button>
  </header>
  <div class="inputs"><ListingField/><ShotListField/></div>
}

type Field = listing | shot_list

action open_file(files: List<File>, field: Field) {
  queue if running

  if files.size > 1 { return toasts.show("Open one file at a time.", kind: :error) }
  file = files.first() else return
  text = await Files.read_text(file)
    else return toasts.show("{Files.name(file)} isn't UTF-8 text.", kind: :error)
  match field {
    :listing => project.set_listing(text)
    :shot_list => project.set_shot_list(text)
  }
}

view ListingField() {
  <section>
    <header>
      <h3>"File listing"</h3>
      <small id="image-count">{project.listing.images.size.with_noun("image", "images")}</small>
      <FileButton
        class="small"
        aria-label="Open a listing"
        multiple={false}
        on.files={open_file(value, :listing)}
      >
        "Open a file"
      </FileButton>
    </header>
    <DropZone on.files={open_file(value, :listing)}>
      <textarea
        aria-label="File listing"
        placeholder="./sh010/comp/v002/sh010_comp_v002.1001.exr 11400345 2027-01-07 22:04"
        spellcheck="false"
        wrap="off"
        value={project.listing_text}
        on.input={project.set_listing(value)}
      ></textarea>
    </DropZone>
    <p>
      "It reads " <code>"ls -lR"</code> ", " <code>"dir /s"</code>
      ", bare names, or columns of path, size and date. On Linux, this is the surest:"
    </p>
    <div class="command">
      <code>{find_command}</code>
      <button
        class="ghost icon small"
        aria-label="Copy the command"
        on.click={clipboard.copy_text(find_command, "the command")}
      >
        <Icon name={icons.clipboard}/>
      </button>
    </div>
  </section>
}

view ShotListField() {
  var draft = project.shot_list_text

  // The list also changes when a file is opened, or in another tab.
  task follow_project {
    restart on project.shot_list_text

    @draft = project.shot_list_text
  }

  <section>
    <header>
      <h3>"Shot list"</h3>
      <small id="shot-count">{project.shot_list.shots.size.with_noun("shot", "shots")}</small>
      <FileButton
        class="small"
        aria-label="Open a shot list"
        multiple={false}
        on.files={open_file(value, :shot_list)}
      >
        "Open a file"
      </FileButton>
    </header>
    <DropZone on.files={open_file(value, :shot_list)}>
      <CodeField
        aria-label="Shot list"
        value={edit @draft}
        marks={bad_lines()}
        on.input={project.set_shot_list(@draft)}
      />
    </DropZone>
    <p>
      "Type a line for each shot, or paste a sheet with headings such as Shot, First, Last and Step."
    </p>
    <dl class="examples">
      for (line, meaning) in shot_examples key line {
        <dt><code>{line}</code></dt><dd>{meaning}</dd>
      }
    </dl>
    <p>
      "A priority is a whole number from 1, the most urgent, to 99. In a sheet, it goes in a Priority column. Shots with none are rendered last."
    </p>
  </section>
}

fn bad_lines() -> List<Mark> {
  lines = project.shot_list_text.lines()
  project.shot_list.problems.map(problem => Mark {
    line: problem.line,
    start: 0,
    end: lines[problem.line - 1].size,
  })
}
