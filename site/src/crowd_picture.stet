import ./spiral

// A head and shoulders, about one unit high.
const person = "M0 -.58a.27 .27 0 1 0 .001 0zM-.48 .58a.48 .5 0 0 1 .96 0z"

pub view CrowdPicture(staff: Int, counts: List<Int>, limit: Int, preview: Int?) {
  live shown_counts = if preview is some(count) { [count] } else { counts }
  live picture = spiral.lay_out(staff, @shown_counts, limit)

  <figure>
    <svg
      viewBox="-100 -100 200 200"
      role="img"
      aria-label="{@shown_counts.last() else staff} of {staff} people fit"
    >
      if @picture.ring is some(ring) { <circle class="ring" r={ring}/> }
      for i, figure in @picture.figures key i {
        <path
          d={person}
          class="person"
          class.fits={figure.fits}
          class.partly-fits={not figure.fits and figure.strength > 0.0}
          opacity={
            if figure.fits or figure.strength == 0.0 { 1.0 } else { 0.2 + figure.strength * 0.4 }
          }
          transform="translate({figure.x.to_fixed(1)} {figure.y.to_fixed(1)}) scale({(@picture.spacing * 1.15).to_fixed(2)})"
        />
      }
    </svg>
    <figcaption>
      if preview is some(count) {
        <b>"With that wording, {count.with_commas()} would fit."</b>
      } else {
        "Each figure is one person."
        if @picture.ring is not none { " The ring is your limit." }
      }
      if @picture.left_out > 0 { " {@picture.left_out.with_commas()} more are out of view." }
      // This stays during a preview, or the cards below would move from under the pointer.
      <p class="shades">
        "Solid figures fit every detail. Pale ones fit the first detail but not all, and gray ones aren’t known to fit even that."
      </p>
    </figcaption>
  </figure>
}
