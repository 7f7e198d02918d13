// A waterfall from the previous build's size to the latest's, to the byte.
import ../review { Heading, subtotal }
import ../sizes
import ../workspace

data Step { key heading: Heading, bytes: Int, low: Int, high: Int }

// Each step starts where the one before it ended. Heights are measured from the previous size.
live steps: List<Step> = {
  var level = 0, found = List<Step>()
  for heading in Heading.all {
    bytes = subtotal(workspace.review.lines, heading)
    found.push(Step {
      heading,
      bytes,
      low: min(level, level + bytes),
      high: max(level, level + bytes),
    })

    level += bytes
  }

  found
}

live lowest = @steps.map(step => step.low).min() else 0
live highest = @steps.map(step => step.high).max() else 0

pub view Balance() {
  previous = workspace.review.both.previous.size
  latest = workspace.review.both.latest.size

  <section class="panel">
    <header>
      <h2>"Every byte, accounted for"</h2>
      <p>
        "The five steps add up to " <strong>{sizes.exact_change(latest - previous)}</strong> "."
      </p>
    </header>
    <dl class="balance">
      <Column label="Previous build" figure={sizes.exact(previous)} low={0} high={0}/>
      for step in @steps {
        <Column
          label={step.heading.label}
          figure={sizes.exact_change(step.bytes)}
          low={step.low}
          high={step.high}
          heading={step.heading}
        />
      }
      <Column
        label="Latest build"
        figure={sizes.exact(latest)}
        low={latest - previous}
        high={latest - previous}
      />
    </dl>
  </section>
}

view Column(label: Str, figure: Str, low: Int, high: Int, heading: Heading? = none) {
  span = F64(max(@highest - @lowest, 1))

  <div data-tone={heading}>
    <dt>{label}</dt>
    <dd class="figure">{figure}</dd>
    <dd class="plot" aria-hidden="true">
      <span
        style.--start="{F64(low - @lowest) * 100.0 / span}%"
        style.--length="{F64(high - low) * 100.0 / span}%"
      ></span>
    </dd>
  </div>
}
