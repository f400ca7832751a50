// The parts that every chart has. A chart's shapes are an SVG that stretches to fit, and its words
// and handles are placed over that by percents, so they keep their size on any screen.
import ../state/desk

pub view Chart(title: Str, children: view(), ...figure) {
  <figure ...>
    <figcaption><h3>{title}</h3></figcaption>
    <div class="plot">
      for tick in desk.axis.ticks() {
        <div class="tick" aria-hidden="true" style.left="{desk.axis.center_of(tick)}%">
          <span>{tick.with_commas()}</span>
        </div>
      }
      children()
    </div>
  </figure>
}

// Without a label, they're hidden from screen readers.
pub view Shapes(label: Str? = none, children: view()) {
  <svg
    viewBox="0 0 100 100"
    preserveAspectRatio="none"
    role="img"
    aria-label={label}
    aria-hidden={label is none}
  >
    children()
  </svg>
}

// A line across a chart, at a percent of its height.
pub view Level(height: F64, label: Str) {
  <div class="level" aria-hidden="true" style.bottom="{height}%"><span>{label}</span></div>
}
