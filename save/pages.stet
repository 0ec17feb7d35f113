// Pages as the numbers of a save.

import ../layout/balloon { Balloon }
import ../layout/cut { Border }
import ../layout/page { Page }
import ../layout/panel { Panel }

pub fn put_pages(edit out: List<Int>, pages: [Page]) {
  out.push(pages.size)
  for page in pages {
    out.push(page.id.number)
    put_panels(edit out, page.panels)
  }
}

fn put_panels(edit out: List<Int>, panels: [Panel]) {
  out.push(panels.size)
  for panel in panels {
    out.push(panel.id.number)
    put_borders(edit out, panel.borders)
    put_balloons(edit out, panel.balloons)
  }
}

// Each panel repeats the cuts above it, as it does in memory. If a cut were only written once, a
// few megabytes of nested cuts could ask for more memory than there is.
fn put_borders(edit out: List<Int>, borders: [Border]) {
  out.push(borders.size)
  for border in borders {
    (cut, side) = (border.cut, if border.side == :first { 0 } else { 1 })
    out.extend([cut.id.number, cut.a, cut.b, cut.through.x, cut.through.y, side])
  }
}

fn put_balloons(edit out: List<Int>, balloons: [Balloon]) {
  out.push(balloons.size)
  for balloon in balloons {
    oval = balloon.oval
    out.extend([balloon.id.number, oval.centre.x, oval.centre.y, oval.width, oval.height])
  }
}
