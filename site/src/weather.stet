// How the sky and the land look.

// Each of these runs from 0 to 1. `wet` is how dark the rain has made the ground, and `green` is
// how well things are growing. `breeze` is the winter wind that lifts the kites.
pub data Weather {
  cloud: F32 = 0.2,
  rain: F32 = 0,
  wet: F32 = 0,
  green: F32 = 0.2,
  drought: F32 = 0,
  night: F32 = 0,
  breeze: F32 = 0,
}

pub Weather is vector

// This is 1 halfway between day and night.
pub fn Weather.dusk(self) -> F32 { 4 * @night * (1 - @night) }

pub fn Weather.gloom(self) -> F32 { @cloud * @cloud }
