// Plans to start from.
import ./frame { Shape }
import ./geometry { Place }
import ./piece { Grams, Kind }
import ./plan { Plan }
import ./rig { Cable, Rig }

pub table Sample | label: Str {
  blank          | "Empty frame"
  cloud          | "Dance floor cloud"
  chandelier     | "Wisteria chandelier"
  branch         | "Head table branch"
}

pub fn Sample.plan(self) -> Plan {
  match self {
    :blank => build("", hung(Shape.rectangle(3000, 2000), 8000, 4, 20_000), [])
    :cloud => build(@label, hung(Shape.rectangle(3000, 2000), 8000, 4, 20_000), cloud)
    :chandelier => build(@label, hung(:hoop(2000, 2000), 5000, 3, 14_000), chandelier)
    :branch => build(@label, hung(:pole(3600), 4000, 2, 22_000), branch)
  }
}

// Each piece's place is in centimeters from the middle of the frame.
type Layout = List<(Kind, Int, Int)>

const cloud: Layout = [
  (:eucalyptus, -95, -55), (:eucalyptus, 90, 60), (:fern, -40, 65), (:fern, 35, -65),
  (:roses, -25, -15), (:roses, 75, -35), (:hydrangea, 35, 30), (:peonies, -20, -70),
  (:peonies, -80, 35), (:wisteria, 120, -60), (:lantern, -120, 0), (:lantern, 125, 15),
  (:globe, 25, -15),
]

// This one holds while it's dry, and overloads a hook once it's soaked.
const chandelier: Layout = [
  (:eucalyptus, -70, 30), (:fern, 20, -70), (:roses, 55, 10), (:hydrangea, 25, 65),
  (:wisteria, -30, -65), (:wisteria, -70, -25), (:wisteria, -30, 55), (:peonies, 60, -50),
  (:lantern, -10, 0),
]

const branch: Layout = [
  (:eucalyptus, -60, 0), (:fern, 60, 0), (:roses, -170, 0), (:roses, 170, 0), (:lantern, 0, 0),
]

fn hung(shape: Shape, frame_grams: Grams, cable_count: Size, limit: Grams) -> Rig {
  Rig {
    shape,
    frame_grams,
    cables: shape.spaced_points(cable_count).map(at => Cable { at, limit }),
  }
}

fn build(title: Str, rig: Rig, layout: Layout) -> Plan {
  var plan = Plan { title, rig, pieces: [] }
  for (kind, x, y) in layout {
    _ = plan.put(:new_piece(kind), Place { x: x * 10, y: y * 10 })
  }

  plan
}
