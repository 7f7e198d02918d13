// Small pieces that several of the views draw.
import icons { Icon }
import ../changes { Change }
import ../review { Heading }
import ../sizes
import ../workspace

pub view DecisionButtons(change: Change) {
  title = change.title(workspace.review.both)
  decision = workspace.plan.decisions.get(change)

  <div class="segmented decide" role="group">
    <button
      class="small accept"
      aria-label="Accept {title}"
      aria-pressed={decision == :accepted}
      on.click={workspace.toggle(change, :accepted)}
    >
      <Icon name={icons.check}/>"Accept"
    </button>
    <button
      class="small reverse"
      aria-label="Reverse {title}"
      aria-pressed={decision == :reversed}
      on.click={workspace.toggle(change, :reversed)}
    >
      <Icon name={icons.scissors}/>"Reverse"
    </button>
  </div>
}

// A change in size, rounded for a glance and then to the byte.
pub view Charge(bytes: Int, tone: Heading) {
  <span class="two-lines charge" data-tone={if bytes == 0 { none } else { tone }}>
    <span class="amount">{sizes.rounded_change(bytes)}</span>
    if bytes.abs() >= 1000 { <small>{sizes.exact_change(bytes)}</small> }
  </span>
}
