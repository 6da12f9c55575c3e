// Short ways for tests to write routes and palettes.
import ./lids { Lids }
import ./palette { Palette }
import ./route { Route }

pub fn route_of(text: Str) -> Route { route.parse(text.words().list()) else panic("not a route") }

pub fn palette_of(text: Str) -> Frozen<Palette> {
  Frozen.of(palette.parse(text) catch _ { panic("not a palette") })
}

// Returns no boxes, and a palette of these colors with the one symbol "dot".
pub fn empty_lids(colors: Str, alike: Str = "") -> Lids {
  var lids = Lids()
  lids.adopt(palette_of("colors {colors}\nsymbols dot\n{alike}")) catch _ { panic("no boxes") }
  lids
}

// Returns boxes that joined in this order, each given as its name and then its stops.
pub fn lids_with(colors: Str, boxes: [Str], alike: Str = "") -> Lids {
  var lids = empty_lids(colors, alike)
  for line in boxes {
    (box, stops) = line.cut(' ')
    joined = lids.join(box, route_of(stops else "")) catch _ { none }
    if joined is none { panic("a box couldn't join") }
  }

  lids
}
