// Small pieces that several of the views draw.
import icons { Icon }
import extra/data_table
import ../agenda { Ignored }
import ../changes { Change }
import ../projection
import ../review { Heading }
import ../selection { Subject }
import ../sizes
import ../wording
import ../workspace

// `name` tells a screen reader which change the buttons are for.
pub view DecisionButtons(change: Change, name: Str) {
  <div class="segmented" role="group">
    <button
      class="small accept"
      aria-label="Accept {name}"
      aria-pressed={workspace.plan.decisions.get(change) == :accepted}
      on.click={workspace.toggle(change, :accepted)}
    >
      <Icon name={icons.check}/>"Accept"
    </button>
    <ReverseButton change={change} name={name}/>
  </div>
}

pub view ReverseButton(change: Change, name: Str) {
  <button
    class="small reverse"
    aria-label="Reverse {name}"
    aria-pressed={workspace.plan.reversed.has(change)}
    on.click={workspace.toggle(change, :reversed)}
  >
    <Icon name={icons.scissors}/>"Reverse"
  </button>
}

// Text with names in it. A long path wraps at its slashes, and is still copied as it was written.
pub view Wrapped(text: Str) {
  for at, piece in text.split('/').list() key at {
    if at > 0 { "/"<wbr/> }
    {piece}
  }
}

pub view SubjectLink(subject: Subject, children: view()) {
  <button
    class="plain subject-link"
    aria-current={selection.subject == subject}
    on.click={selection.choose(subject)}
  >
    children()
  </button>
}

// A change in size, rounded for a glance and then to the byte.
pub view Charge(bytes: Int, tone: Heading) {
  <span class="two-lines charge" data-tone={if bytes == 0 { none } else { tone }}>
    <span class="amount">{sizes.rounded_change(bytes)}</span>
    if bytes.abs() >= 1000 { <small>{sizes.exact_change(bytes)}</small> }
  </span>
}

// Once a change is reversed, this shows what the trimming list credits it with. Until then, it's
// exactly how far reversing it would move the projected size.
pub view Saving(change: Change) {
  plan = workspace.plan

  <span class="two-lines saving">
    if plan.own_trim(change) is some(trim) {
      joint = plan.lists.joint_for(change).sum(it => it.saving)
      <span class="amount" data-tone={if trim.saving > 0 { "removed" } else { none }}>
        {wording.saving(trim.saving)}
      </span>
      if joint != 0 {
        <small>
          "{if joint > 0 { "saves" } else { "adds" }} {sizes.rounded(joint.abs())} jointly"
        </small>
      }
    } else {
      bytes = projection.saving_from(workspace.review.both, plan.reversed, plan.projected, change)
      <span class.muted={bytes <= 0}>{wording.saving(bytes)}</span>
    }
  </span>
}

pub view IgnoredRows(ignored: Ignored, one: Str, many: Str) {
  if ignored.count == 0 { return }

  <small class="muted ignored">
    "Ignored: {ignored.count.with_noun(one, many)} under {sizes.editable(workspace.ignore_under)}, for {sizes.exact_change(ignored.bytes)} in all."
  </small>
}

// A table's footer also sets its page size, so it stays once that has been changed.
pub fn needs_footer(query: data_table.Query, page_count: Size) -> Bool {
  page_count > 1 or query.page_size != (data_table.Query {}).page_size
}
