import ../rules/gaze { Look }

// A trial's looks along a line of time, which is `span` milliseconds long.
pub view LookStrip(looks: [Look], elapsed: Int, span: Int, ...svg) {
  <svg
    class="look-strip"
    viewBox="0 0 {span} 1"
    preserveAspectRatio="none"
    role="img"
    aria-label={looks.size.with_noun("look", "looks")}
    ...
  >
    <rect class="elapsed" width={elapsed} height="1"/>
    for look in looks key look.start {
      <rect class="look" x={look.start} width={look.length()} height="1"/>
    }
  </svg>
}
