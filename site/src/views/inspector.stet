// Explains the selected change, or the selected shared baggage.
import ../changes { Change }
import ../ledger { Cause }
import ../reach { Reference }
import ../review { heading_of_change, heading_of_line }
import ../routes { Routes }
import ../selection
import ../sizes
import ../wording
import ../workspace
import ./inspector_lists { Baggage, ChangeList, ComponentList, RouteLine }
import ./parts { Charge, DecisionButtons, Saving, Wrapped }

pub view Inspector() {
  subject = selection.subject else return

  <aside id="inspector" class="panel inspector" aria-label="Details">
    match subject {
      :change(change) => <ChangeDetails key={change.key(workspace.review.both)} change={change}/>
      :baggage(cause) => <BaggageDetails cause={cause}/>
    }
  </aside>
}

view ChangeDetails(change: Change) {
  both = workspace.review.both
  tone = heading_of_change(change, both)

  <div class="subject" data-tone={tone}>
    <hgroup>
      <p>"{wording.kind_of(change, both)} · {change.team(both)}"</p>
      <h2><Wrapped text={change.title(both)}/></h2>
    </hgroup>
    if not change.is_inner(both) {
      <Charge bytes={workspace.review.charge(change)} tone={tone}/>
    }
  </div>
  <div class="decision">
    <DecisionButtons change={change} name="this change"/><Saving change={change}/>
  </div>
  match change {
    :added(reference) => <AddedDetails reference={reference}/>
    :removed(reference) => <RemovedDetails reference={reference}/>
    :resized(component) => <ResizedDetails component={component}/>
  }
}

view AddedDetails(reference: Reference) {
  live both = workspace.review.both
  live freed = workspace.plan.freed_by_cutting(reference, @both.latest)
  live older = @freed.filter(component => @both.previous.is_shipped[component])
  live smaller_cuts = changes.inside(reference, @both)
  live other_way = Routes(workspace.plan.projected, cut: reference).to(reference.to)

  if Change.added(reference).is_inner(@both) {
    <p>
      <Wrapped text="{@both.name(reference.from)} is new too, so any growth here is charged to what pulled it in."/>
    </p>
  }
  if not @other_way.is_empty() {
    <RouteLine label="{@both.name(reference.to)} stays without it, through" stops={@other_way}/>
  }
  <ComponentList title="Only this reference keeps" components={@freed} bundle={@both.latest}/>
  if not @older.is_empty() {
    <p class="caution">
      <Wrapped text="The previous build had {wording.names(@older, @both)} too, so that isn't charged here. Check that the app can do without it."/>
    </p>
  }
  <Baggage title="Shared with other references" change={:added(reference)}/>
  <ChangeList title="Or cut something smaller" listed={@smaller_cuts}/>
}

view RemovedDetails(reference: Reference) {
  both = workspace.review.both
  left = workspace.review.own_line(:removed(reference))?.components else []

  if both.latest.is_shipped[reference.to] {
    <RouteLine
      label="{both.name(reference.to)} is still in the latest build, through"
      stops={Routes(both.latest).to(reference.to)}
    />
  }
  <ComponentList title="Left with it" components={left} bundle={both.previous}/>
  <Baggage title="Left with this and other references" change={:removed(reference)}/>
}

view ResizedDetails(component: Size) {
  both = workspace.review.both

  <p>
    "It went from {sizes.exact(both.previous.bytes[component])} to {sizes.exact(both.latest.bytes[component])}. "
    if both.labels[component].former_name is some(name) {
      <Wrapped text="It used to be called {name}. "/>
    }
    "Reversing this puts it back to its old size."
  </p>
  <RouteLine label="It's in the app through" stops={Routes(both.latest).to(component)}/>
}

view BaggageDetails(cause: Cause) {
  both = workspace.review.both
  line = workspace.review.line_for(cause) else return
  is_new = cause is :added(_)

  <div class="subject" data-tone={heading_of_line(line)}>
    <hgroup>
      <p>
        if is_new { "Shared baggage" } else { "Shared removal" }
      </p>
      <h2><Wrapped text={wording.names(line.components, both, most: 3)}/></h2>
    </hgroup>
    <Charge bytes={line.bytes} tone={heading_of_line(line)}/>
  </div>
  <p>
    if is_new {
      "None of the references that hold this keeps it alone, so reversing just one won't free it."
    } else {
      "It took several removals to let this go, and reversing any one brings it back."
    }
  </p>
  <ComponentList
    title="Components"
    components={line.components}
    bundle={if is_new { both.latest } else { both.previous }}
  />
  if line.components.first_where(c => workspace.plan.projected.is_shipped[c]) is some(stays) {
    <RouteLine
      label="{both.name(stays)} {if is_new { "stays" } else { "comes back" }}, through"
      stops={Routes(workspace.plan.projected).to(stays)}
    />
  }
  <ChangeList title={if is_new { "Held by" } else { "Let go by" }} listed={changes.behind(cause)}/>
}
