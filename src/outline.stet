// A box around a page's material, which is none if it has none. It's brought up to date as the page
// is cut, so that later steps of the batch skip what earlier ones have cleared.
import ./page { Page }
import ./space { Bounds, Cell }

pub type Outline { pub readonly bounds: Bounds?, visits: Int = 0 }

// Measuring a page looks at each column, so it's put off until steps have done that this often.
const visits_per_measurement = 4

pub fn Outline.of(page: Page) -> Outline { Outline { bounds: page.bounds() } }

pub spec fn Outline.encloses(self, page: Page) -> Bool {
  every cell: Cell {
    if page.at(cell) is not none { @bounds is some(box) and box.has(cell) }
  }
}

// Notes that a step has looked at this many of the page's columns.
pub fn Outline.add_visits(edit self, columns: Int) { @visits += columns }

pub fn Outline.measure_if_due(edit self, page: Page) {
  claim if (old self).encloses(page) { @encloses(page) }

  if @visits >= visits_per_measurement * page.area.points() { self = Outline.of(page) }
}
