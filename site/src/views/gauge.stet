// The verdict at the top of the page: how the projected size stands against the limit.
import ../announcements
import ../sizes
import ../wording
import ../workspace

pub view Gauge() {
  previous = workspace.review.both.previous.size
  latest = workspace.review.both.latest.size
  projected = workspace.plan.projected.size
  over = projected - workspace.limit

  <section class="gauge" class.fits={over <= 0} aria-label="Size against the limit">
    <div class="verdict" role="status">
      <h2>{wording.verdict(over)}</h2>
      <p>
        "Projected "
        <strong>{sizes.rounded(projected)}</strong>
        " · {effect_of_reversals(latest, projected)}"
      </p>
    </div>
    <Track previous={previous} latest={latest} projected={projected} limit={workspace.limit}/>
    <LimitField/>
  </section>
}

fn effect_of_reversals(latest: Int, projected: Int) -> Text {
  if projected == latest { return "the same as the latest build" }
  direction = if projected < latest { "less" } else { "more" }
  "{sizes.rounded((latest - projected).abs())} {direction} than the latest build"
}

view Track(previous: Int, latest: Int, projected: Int, limit: Int) {
  full = max(max(previous, latest), max(max(projected, limit), 1))

  <div class="track" aria-hidden="true">
    <div class="fill trimmed" style.width="{percent(latest, full)}%"></div>
    <div class="fill over" style.width="{percent(projected, full)}%"></div>
    <div class="fill within" style.width="{percent(min(projected, limit), full)}%"></div>
    <Marker label="Limit {sizes.rounded(limit)}" at={percent(limit, full)} is_limit/>
    <Marker label="Previous {sizes.rounded(previous)}" at={percent(previous, full)}/>
  </div>
}

// The label slides along its marker, so that it stays inside the track at either end.
view Marker(label: Str, at: F64, is_limit: Bool = false) {
  <div class="marker" class.limit={is_limit} style.left="{at}%">
    <span style.translate="{-at}% 0">{label}</span>
  </div>
}

fn percent(part: Int, whole: Int) -> F64 { (F64(part) * 1000.0 / F64(whole)).round() / 10.0 }

view LimitField() {
  <label class="limit-field">
    "Limit"
    <input
      value={sizes.editable(workspace.limit)}
      spellcheck="false"
      on.change={submit_limit(value)}
    />
  </label>
}

// A message under the field would push the page down in the middle of the click that left it.
fn submit_limit(text: Str) {
  if sizes.parse(text) is some(bytes) {
    workspace.set_limit(bytes)
  } else {
    announcements.failed(:bad_limit)
  }
}
