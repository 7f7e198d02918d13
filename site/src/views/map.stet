// A map of what pulls in what. References can be cut on it, and what they kept then fades out.
import extra/zoomable { Zoomable }
import ../layout { Point, box_height, box_width }
import ../reach { root }
import ../review { heading_of }
import ../scene { scene_of }
import ../selection
import ../sizes
import ../workspace
import ./map_links { Connector, Scissors }

const margin = 8.0
const longest_name = 15

// A small map is centered in a frame of this width, so that its boxes aren't blown up.
const least_width = 860.0

live scene = scene_of(workspace.review, selection.focus_changes, selection.focus_components)

pub view ChangeMap() {
  // All of a map is too small to read on a phone, so there it starts out zoomed in.
  var is_narrow = Window.matches_media("(max-width: 700px)")
  var zoom = zoomable.Zoom.new(scale: if @is_narrow { 2.2 } else { 1.0 })

  if @scene.components.is_empty() { return }

  arranged = @scene.layout
  width = max(arranged.width + 2.0 * margin, least_width)

  <section class="panel map">
    <header>
      <h2>"What pulls in what"</h2>
      <ul class="legend">
        <li data-tone="added">"New"</li>
        <li data-tone="shared">"New and shared"</li>
        <li data-tone="grown">"Grew"</li>
        <li data-tone="removed">"Shrank or left"</li>
      </ul>
    </header>
    <div class="viewport" class.narrow={@is_narrow}>
      <Zoomable label="Map of the changes" zoom={edit @zoom} fills={@is_narrow}>
        <svg class="drawing" viewBox="{(arranged.width - width) / 2.0} 0 {width} {arranged.height}">
          for at, link in @scene.links key link.reference {
            <Connector link={link} wire={arranged.wires[at]}/>
          }
          for at, component in @scene.components key component {
            <Box component={component} corner={arranged.corners[at]}/>
          }
          for button in @scene.buttons {
            <Scissors change={button.change} center={button.center}/>
          }
        </svg>
      </Zoomable>
    </div>
    if @scene.left_out > 0 {
      <small class="muted left-out">
        "The map leaves out {@scene.left_out.with_noun("more changed component", "more changed components")}. Select a change below to bring it in."
      </small>
    }
  </section>
}

view Box(component: Size, corner: Point) {
  both = workspace.review.both
  line = workspace.review.line_of(component)
  growth = both.latest.weight(component) - both.previous.weight(component)
  is_shipped = workspace.plan.projected.is_shipped[component]

  fn select() {
    selection.choose(selection.subject_of(workspace.review.line_of(component) else return))
  }

  <g
    class="box"
    class.out={not is_shipped}
    class.undone={workspace.plan.reversed.has(:resized(component))}
    class.selected={selection.focus_components.has(component)}
    data-tone={line.map(heading_of)}
    transform="translate({corner.x} {corner.y})"
    role={if line is none { none } else { "button" }}
    tabindex={if line is none { none } else { 0 }}
    aria-label={if line is none { none } else { "Explain {both.name(component)}" }}
    on.click={select()}
    on.keydown.enter={select()}
    on.keydown.space.prevent={select()}
  >
    <title>"{both.name(component)} · {both.team(component)}"</title>
    <rect class="frame" width={box_width} height={box_height} rx="7"/>
    <rect
      class="bar"
      x="9"
      y="35"
      width={(box_width - 18.0) * workspace.review.share_of_largest(growth)}
      height="3"
      rx="1.5"
    />
    <text class="name" x="9" y="16">{shortened(both.name(component))}</text>
    <text class="growth" x="9" y="30">{caption(component, growth, line is not none)}</text>
  </g>
}

fn caption(component: Size, growth: Int, has_changed: Bool) -> Text {
  if component == root { return "packages these" }
  if has_changed { sizes.rounded_change(growth) } else { workspace.review.both.team(component) }
}

// The end of a long name, such as a package's or a path's, says the most.
fn shortened(name: Str) -> Text {
  characters = name.chars.list()
  if characters.size <= longest_name { return name }
  "…" + characters.last_items(longest_name - 1).map(character => "{character}").join("")
}
