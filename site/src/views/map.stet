// A map of what pulls in what. References can be cut on it, and what they kept then fades out.
import extra/zoomable { Zoomable }
import ../framing { Frame, room_in }
import ../layout { Point, box_height }
import ../reach { root }
import ../review { heading_of_line }
import ../scene { letters_in, scene_of }
import ../selection
import ../sizes
import ../workspace
import ./map_links { Connector, Scissors }

// About how wide changes_screen.css leaves the frame. Only the size of the names depends on it.
fn frame_pixels() -> F64 {
  window = F64(Window.size().0)
  if window > 1100.0 { 0.66 * min(window, 1550.0) } else { max(0.96 * window - 55.0, 200.0) }
}

pub view ChangeMap() {
  var has_focus = false
  var pixels = frame_pixels()
  live scene = scene_of(
    workspace.review,
    selection.focus_changes,
    selection.focus_components,
    room_in(@pixels),
    workspace.small,
  )
  live selected_areas = @scene.areas_of(selection.focus_changes, selection.focus_components)
  live frame = Frame(@scene.layout, @pixels)
  var zoom = @frame.aimed_at(@selected_areas, @frame.scale)

  task open_on_selection {
    restart on @frame

    @zoom = @frame.aimed_at(@selected_areas, @frame.scale)
  }

  // What's chosen on the map itself is in view already, and mustn't move from under the pointer.
  task follow_selection {
    restart on @selected_areas

    if not @has_focus and @selected_areas.first() is some(area) and not @frame.shows(area, @zoom) {
      @zoom = @frame.aimed_at(@selected_areas, @zoom.scale)
    }
  }

  if @scene.components.is_empty() { return }

  arranged = @scene.layout

  <section class="panel map">
    <header>
      <h2>"What pulls in what"</h2>
      <ul class="legend">
        <li data-tone="added">"New"</li>
        <li data-tone="shared">"New and shared"</li>
        <li data-tone="grown">"Grew"</li>
        <li data-tone="removed">"Shrank or left"</li>
      </ul>
    </header>
    <div
      class="viewport"
      class.zoomed={@frame.scale > 1.0}
      on.focusin={@has_focus = true}
      on.focusout={@has_focus = false}
    >
      <Zoomable label="Map of the changes" zoom={edit @zoom} most={8.0 * @frame.scale}>
        <svg class="drawing" viewBox="{@frame.left} {@frame.top} {@frame.width} {@frame.height}">
          for at, link in @scene.links key link.reference {
            <Connector link={link} wire={arranged.wires[at]}/>
          }
          for at, component in @scene.components key component {
            <Box
              component={component}
              corner={arranged.corners[at]}
              box_width={arranged.box_width}
            />
          }
          for button in @scene.buttons {
            <Scissors change={button.change} center={button.center}/>
          }
        </svg>
      </Zoomable>
    </div>
    if @scene.left_out > 0 {
      <small class="muted left-out">
        "The map leaves out {@scene.left_out.with_noun("more changed component", "more changed components")}. Select a change below to bring it in."
      </small>
    }
  </section>
}

view Box(component: Size, corner: Point, box_width: F64) {
  both = workspace.review.both
  line = workspace.small.shown_line_of(component, workspace.review)
  growth = if line is none {
    0
  } else {
    both.latest.weight(component) - both.previous.weight(component)
  }

  is_shipped = workspace.plan.projected.is_shipped[component]

  fn select() {
    selection.choose(
      selection.subject_of(workspace.small.shown_line_of(component, workspace.review) else return)
    )
  }

  <g
    class="box"
    class.out={not is_shipped}
    class.undone={workspace.plan.reversed.has(:resized(component))}
    class.selected={selection.focus_components.has(component)}
    data-tone={line.map(heading_of_line)}
    transform="translate({corner.x} {corner.y})"
    role={if line is none { none } else { "button" }}
    tabindex={if line is none { none } else { 0 }}
    aria-label={if line is none { none } else { "Explain {both.name(component)}" }}
    on.click={select()}
    on.keydown.enter={select()}
    on.keydown.space.prevent={select()}
  >
    <title>"{both.name(component)} · {both.team(component)}"</title>
    <rect class="frame" width={box_width} height={box_height} rx="7"/>
    <rect
      class="bar"
      x="9"
      y="35"
      width={(box_width - 18.0) * workspace.review.share_of_largest(growth)}
      height="3"
      rx="1.5"
    />
    <text class="name" x="9" y="16">{shortened(both.name(component), letters_in(box_width))}</text>
    <text class="growth" x="9" y="30">{caption(component, growth, line is not none)}</text>
  </g>
}

fn caption(component: Size, growth: Int, has_changed: Bool) -> Text {
  if component == root { return "packages these" }
  if has_changed { sizes.rounded_change(growth) } else { workspace.review.both.team(component) }
}

// The end of a long name, such as a package's or a path's, says the most.
fn shortened(name: Str, longest_name: Int) -> Text {
  characters = name.chars.list()
  if characters.size <= longest_name { return name }
  "…" + characters.last_items(longest_name - 1).map(character => "{character}").join("")
}
