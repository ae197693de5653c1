import math { tau }
import shading { Vec2, direction, modulo }

// Left alone, the wind veers through a whole circle in this many seconds.
const seconds_to_veer_around: F32 = 8 * 3600

// `bearing` is where it blows from, in degrees clockwise from north.
pub data Wind { bearing: F32, is_veering: Bool = true }

pub fn Wind.tick(edit self) {
  if @is_veering {
    @bearing = modulo(@bearing + 360 / seconds_to_veer_around, 360)
  }
}

// The bearing in whole degrees, from 0 to 359.
pub fn Wind.degrees(self) -> Int { @bearing.round().to_int_clamped().floor_mod(360) }

// The way that it carries things, as a vector of length 1.
pub fn Wind.drift(self) -> Vec2 { direction((@bearing + 90).to_radians()) }

// This is 1 for an aircraft that's flying straight into the wind, and -1 for one that's before it.
pub fn Wind.headwind(self, heading: F32) -> F32 { -@drift().dot(direction(heading)) }

// The compass bearing of a heading on the map.
pub fn bearing_of(heading: F32) -> F32 { modulo(heading / tau * 360 + 90, 360) }
