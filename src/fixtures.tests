// Short ways for tests to name spots and holds.
import ./wall { Grip, Hold, Spot, parse_spot }

pub fn at(name: Str) -> Spot {
  parse_spot(name) else panic("a test names a spot that's off the wall")
}

pub fn hold(name: Str, grip: Grip) -> Hold { Hold { spot: at(name), grip } }
