// The player can pick out the rumors of one color, which puts everything else in the shade.
import ../rules/dye { Dye }

const shade: F32 = 0.13

pub data Spotlight { on: Dye? = none }

pub fn Spotlight.lights(self, dye: Dye?) -> Bool { @on is none or @on == dye }

// What to multiply a color by, if it belongs to that dye or to none.
pub fn Spotlight.brightness(self, dye: Dye?) -> F32 {
  if @lights(dye) { 1 } else { shade }
}
