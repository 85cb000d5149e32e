// Lays a crowd out as a sunflower's seeds lie, with those who fit best in the middle. The first n
// people then fill a disc, so a ring can mark the reporter's limit.

// A larger workplace is cropped and never scaled, so that each figure is always one person.
const max_figures = 300

// The picture's radius, in its own units.
pub const radius = 100.0

const golden_angle = 2.399963

// `strength` is 1 for someone who fits every detail, and falls to 0 for one who doesn't fit the
// first.
pub data Figure { x: F64, y: F64, fits: Bool, strength: F64 }

pub data Picture { figures: List<Figure>, spacing: F64, ring: F64?, left_out: Int }

// `counts` is how many fit after each detail.
pub fn lay_out(staff: Int, counts: [Int], limit: Int) -> Picture {
  shown = min(staff, max_figures)
  spacing = radius / (F64(max(shown, 40)).sqrt() + 0.8)
  figures = List.filled_by(shown, i => figure(i, spacing, counts))
  ring: F64? = if limit <= max(shown, 40) { spacing * F64(limit).sqrt() } else { none }
  Picture { figures, spacing, ring, left_out: staff - shown }
}

fn figure(place: Int, spacing: F64, counts: [Int]) -> Figure {
  distance = if place == 0 { 0.0 } else { spacing * (F64(place) + 0.5).sqrt() }
  angle = F64(place) * golden_angle
  matched = counts.count(count => place < count)
  Figure {
    x: distance * angle.cos(),
    y: distance * angle.sin(),
    fits: matched == counts.size,
    strength: if counts.is_empty() { 1.0 } else { F64(matched) / F64(counts.size) },
  }
}

test "the ring holds just as many figures as the limit" {
  picture = lay_out(159, [14, 6], 10)
  ring = picture.ring else panic("there's room for the ring")
  expect picture.figures.count(it => (it.x * it.x + it.y * it.y).sqrt() < ring) == 10
  expect picture.figures.count(it => it.fits) == 6
  expect picture.figures.count(it => it.strength > 0.0) == 14
}

expect lay_out(5000, [], 5).left_out == 4700
