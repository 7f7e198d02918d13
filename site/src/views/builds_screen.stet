// Where the two builds are pasted.
import icons { Icon }
import uploads
import extra/code_view
import ../build { Build }
import ../drafts { Side }
import ../listing { Problem }
import ../sizes
import ../source { Reading }
import ./parts { Wrapped }

const most_problems_shown = 5
const format_example = """
  # Each line: a name, a size, a team if it has one, and what it refers to.
  app       612 KB  @Platform  -> checkout, fonts
  checkout  1.2 MB  @Payments
  fonts     918,016

  checkout -> fonts   # References can also have lines of their own.
  entry: app          # Needed only if something refers back to the app.
  """

const rules_example = """
  /src/              @Platform
  /src/pay/          @Payments   # The last match wins.
  node_modules/@viz  @Charts
  *.css              @Design
  """

pub view BuildsScreen() {
  <div class="stack">
    <div class="screen-heading">
      <hgroup>
        <h2>"Paste both builds"</h2>
        <p>"They stay in this browser. Nothing is sent anywhere."</p>
      </hgroup>
      <div class="row">
        <button class="ghost" on.click={drafts.clear()}>"Clear both"</button>
        <button class="ghost" on.click={drafts.fill_in_example()}>"Fill in the example"</button>
        <button class="ghost" disabled={not drafts.has_edits} on.click={drafts.discard()}>
          "Discard edits"
        </button>
        <button class="primary" disabled={not drafts.can_compare} on.click={drafts.compare()}>
          "Compare"
        </button>
      </div>
    </div>
    <div class="editors">
      for side in Side.all { <Editor side={side}/> }
    </div>
    <TeamRules/>
    <AboutReports/>
    <section class="panel">
      <header>
        <h2>"How to write a listing"</h2>
        <p>
          "A KB is 1,000 bytes and a KiB is 1,024. Whatever nothing refers to is an entry point."
        </p>
      </header>
      <code_view.Lines text={format_example} line_numbers={false}/>
    </section>
  </div>
}

view Editor(side: Side) {
  live reading = drafts.reading_of(side)

  <uploads.DropZone
    class="panel editor"
    on.files={for file in value { drafts.open_file(side, file) }}
  >
    <header>
      <h2>{side.label}</h2>
      <uploads.FileButton
        class="ghost small"
        aria-label="Open a file as the {side.label.lower_ascii()}"
        multiple={false}
        on.files={for file in value { drafts.open_file(side, file) }}
      >
        <Icon name={icons.folder_open}/>"Open a file"
      </uploads.FileButton>
    </header>
    <drafts.Field
      side={side}
      marks={marks_for(problems_in(@reading), drafts.source_of(side).text)}
    />
    <div class="reading" role="status">
      match @reading {
        :blank => <p class="muted">
          "Paste a listing or an esbuild metafile here, or drop a file."
        </p>
        :unreadable(problems) => <Problems problems={problems}/>
        :refused(refusal) => <Messages tone="danger" messages={[refusal.message]}/>
        :readable(build) => <Totals side={side} build={build}/>
      }
    </div>
  </uploads.DropZone>
}

view TeamRules() {
  <section class="panel rules">
    <header>
      <h2>"Team rules"</h2>
      <p>"They're for both builds, and take effect on Compare."</p>
    </header>
    <div class="columns">
      <div>
        <drafts.RulesField marks={marks_for(drafts.rule_problems, drafts.rules_text)}/>
        <div class="rule-problems" role="status"><Problems problems={drafts.rule_problems}/></div>
      </div>
      <div class="help">
        <code_view.Lines text={rules_example} line_numbers={false}/>
        <p>
          "A pattern matches a whole name, or a folder that holds it. A / at either end is ignored, and * stands for any characters."
        </p>
        <p>
          "A team on a listing's line beats a rule. A package with neither takes the team of the files that lead to it, if they all have the same one."
        </p>
      </div>
    </div>
  </section>
}

view AboutReports() {
  <section class="panel help">
    <header>
      <h2>"How a report is read"</h2>
      <p>"Text that starts with \{ is taken for the file that esbuild's --metafile writes."</p>
    </header>
    <ul>
      <li>
        "Each input is a component, with its imports and all of its bytes in the outputs. Source maps don't count."
      </li>
      <li>"A package's files in node_modules make one component, which stays or leaves whole."</li>
      <li>
        "The rest of the outputs' bytes is called (bundler), and a suggestion leaves it alone."
      </li>
      <li>"An output's entry point is one here too, unless something imports it lazily."</li>
      <li>"A report of over 100 KB is read at once, and only what it says is kept."</li>
    </ul>
  </section>
}

fn problems_in(reading: Reading) -> List<Problem> {
  if reading is :unreadable(problems) { problems } else { [] }
}

fn marks_for(problems: [Problem], text: Str) -> List<code_view.Mark> {
  if problems.is_empty() { return [] }
  lines = text.lines()
  problems.first_items(most_problems_shown).filter_map(problem => code_view.Mark {
    line: problem.line,
    start: 0,
    end: (try lines.get(problem.line - 1)).size,
  })
}

view Problems(problems: [Problem]) {
  <Messages tone="danger" messages={problems.map(it => "Line {it.line}: {it.message}")}/>
}

view Messages(tone: Literal, messages: [Text]) {
  for at, message in messages.first_items(most_problems_shown) key at {
    <p class={tone}><Wrapped text={message}/></p>
  }
  if messages.size > most_problems_shown {
    <p class={tone}>"…and {(messages.size - most_problems_shown).with_commas()} more."</p>
  }
}

view Totals(side: Side, build: Build) {
  components = build.components.size.with_noun("component", "components")
  references = build.references.size.with_noun("reference", "references")

  <p class="totals">"{components}, {references}, {sizes.exact(build.size())}"</p>
  if drafts.teamless_in(side) is some(count) { <p class="teamless muted">{count.sentence()}</p> }
  <Messages tone="warning" messages={drafts.warnings_about(side, build)}/>
}
