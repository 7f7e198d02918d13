// The work that the decisions add up to, for each team.
import browser
import icons { Icon }
import ../announcements
import ../handout
import ../navigation
import ../sizes
import ../trimming { TeamList, Trim }
import ../wording
import ../workspace
import ./parts { Wrapped }

action copy_text(text: Text, what: Text) {
  queue if running

  if await Clipboard.write(text) {
    announcements.copied(what)
  } else {
    announcements.failed(:refused_copy)
  }
}

fn whole_text() -> Text {
  handout.whole_text(workspace.review.both, workspace.plan, workspace.limit)
}

pub view TrimmingScreen() {
  lists = workspace.plan.lists

  if lists.teams.is_empty() {
    <div class="panel empty">
      <Icon name={icons.scissors}/>
      <h2>"Nothing to trim yet"</h2>
      <p>"Each change that you reverse goes on its team's list."</p>
      <button class="primary" on.click={navigation.show(:changes)}>"Review the changes"</button>
    </div>
    return
  }

  <div class="stack">
    <div class="screen-heading">
      <hgroup><h2>"A list for each team"</h2><p class="totals">{totals()}</p></hgroup>
      <div class="row">
        <button on.click={copy_text(whole_text(), "all the lists")}>
          <Icon name={icons.clipboard}/>"Copy all"
        </button>
        <button
          class="primary"
          on.click={Files.download(File([whole_text()], "trimming-lists.md"))}
        >
          <Icon name={icons.download}/>"Download"
        </button>
      </div>
    </div>
    <div class="cards">
      for list in lists.teams { <TeamCard list={list}/> }
      if not lists.joint.is_empty() { <JointCard trims={lists.joint}/> }
    </div>
  </div>
}

fn totals() -> Text {
  (latest, projected) = (workspace.review.both.latest.size, workspace.plan.projected.size)
  undecided = workspace.agenda.undecided.size
  sentence = "Together they take the app from {sizes.exact(latest)} to {sizes.exact(projected)}."
  if undecided == 0 {
    sentence
  } else {
    "{sentence} {undecided.with_noun("change is", "changes are")} still undecided."
  }
}

view TeamCard(list: TeamList) {
  both = workspace.review.both

  <section class="panel team">
    <header>
      <h2>{list.team}</h2>
      <span class="amount" data-tone={if list.saving < 0 { "added" } else { "removed" }}>
        {wording.saving(list.saving)}
      </span>
    </header>
    <ul>
      for trim in list.trims key trim.changes[0].key(both) {
        <Item
          title={handout.instruction(trim.changes[0], both)}
          note={handout.outcome(trim, both, workspace.plan)}
          saving={trim.saving}
        />
      }
    </ul>
    <button
      class="small"
      on.click={copy_text(
        handout.team_text(list, both, workspace.plan),
        "the list for {list.team}",
      )}
    >
      <Icon name={icons.clipboard}/>"Copy for {list.team}"
    </button>
  </section>
}

view JointCard(trims: [Trim]) {
  both = workspace.review.both

  <section class="panel joint" data-tone="shared">
    <header>
      <h2>"Jointly"</h2>
      <span class="amount">{wording.saving(trims.sum(trim => trim.saving))}</span>
    </header>
    <ul>
      for at, trim in trims key at {
        <Item
          title={wording.series(trim.teams(both))}
          note={handout.movement(trim, both)}
          saving={trim.saving}
        />
      }
    </ul>
    <small class="muted">
      "No one reversal accounts for these, so they're counted here, once."
    </small>
  </section>
}

view Item(title: Str, note: Str, saving: Int) {
  <li>
    <span class="two-lines">
      <strong><Wrapped text={title}/></strong><small><Wrapped text={note}/></small>
    </span>
    <span class="figure">{sizes.rounded_change(-saving)}</span>
  </li>
}
