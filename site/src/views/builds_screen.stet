// Where the two builds are pasted.
import icons { Icon }
import uploads
import extra/code_view
import ../build { Build }
import ../drafts { Side }
import ../sizes
import ../source { Reading }

const most_problems_shown = 5
const format_example = """
  # Each line: a name, a size, a team if it has one, and what it refers to.
  app       612 KB  @Platform  -> checkout, fonts
  checkout  1.2 MB  @Payments
  fonts     918,016

  checkout -> fonts   # References can also have lines of their own.
  entry: app          # Needed only if something refers back to the app.
  """

pub view BuildsScreen() {
  <div class="stack">
    <div class="screen-heading">
      <hgroup>
        <h2>"Paste both builds"</h2>
        <p>"They stay in this browser. Nothing is sent anywhere."</p>
      </hgroup>
      <div class="row">
        <button class="ghost" on.click={drafts.clear()}>"Clear both"</button>
        <button class="ghost" on.click={drafts.fill_in_example()}>"Fill in the example"</button>
        <button class="ghost" disabled={not drafts.has_edits} on.click={drafts.discard()}>
          "Discard edits"
        </button>
        <button class="primary" disabled={not drafts.can_compare} on.click={drafts.compare()}>
          "Compare"
        </button>
      </div>
    </div>
    <div class="editors">
      for side in Side.all { <Editor side={side}/> }
    </div>
    <section class="panel">
      <header>
        <h2>"How to write a build"</h2>
        <p>
          "A KB is 1,000 bytes and a KiB is 1,024. Whatever nothing refers to is an entry point."
        </p>
      </header>
      <code_view.Lines text={format_example} line_numbers={false}/>
    </section>
  </div>
}

view Editor(side: Side) {
  live reading = drafts.reading_of(side)

  <uploads.DropZone
    class="panel editor"
    on.files={for file in value { drafts.open_file(side, file) }}
  >
    <header>
      <h2>{side.label}</h2>
      <uploads.FileButton
        class="ghost small"
        aria-label="Open a file as the {side.label.lower_ascii()}"
        multiple={false}
        on.files={for file in value { drafts.open_file(side, file) }}
      >
        <Icon name={icons.folder_open}/>"Open a file"
      </uploads.FileButton>
    </header>
    <drafts.Field side={side} marks={marks_for(@reading, drafts.text_of(side))}/>
    <div class="reading" role="status">
      match @reading {
        :blank => <p class="muted">
          "Paste a listing or an esbuild metafile here, or drop a file."
        </p>
        :unreadable(problems) => <Messages
          tone="danger"
          messages={problems.map(problem => "Line {problem.line}: {problem.message}")}
        />
        :refused(refusal) => <Messages tone="danger" messages={[refusal.message]}/>
        :readable(build) => <Totals side={side} build={build}/>
      }
    </div>
  </uploads.DropZone>
}

fn marks_for(reading: Reading, text: Str) -> List<code_view.Mark> {
  :unreadable(problems) = reading else return []
  lines = text.lines()
  problems.first_items(most_problems_shown).filter_map(problem => code_view.Mark {
    line: problem.line,
    start: 0,
    end: (try lines.get(problem.line - 1)).size,
  })
}

view Messages(tone: Literal, messages: [Text]) {
  for at, message in messages.first_items(most_problems_shown) key at {
    <p class={tone}>{message}</p>
  }
  if messages.size > most_problems_shown {
    <p class={tone}>"…and {(messages.size - most_problems_shown).with_commas()} more."</p>
  }
}

view Totals(side: Side, build: Build) {
  components = build.components.size.with_noun("component", "components")
  references = build.references.size.with_noun("reference", "references")

  <p class="totals">"{components}, {references}, {sizes.exact(build.size())}"</p>
  <Messages tone="warning" messages={drafts.warnings_about(side, build)}/>
}
