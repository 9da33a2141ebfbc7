// The six youngsters, and how they differ.
import ./memory { Quickness }

// Time in the burrow passes in ticks.
pub const ticks_a_second = 10

// Drowsiness is counted in points, and a youngster with this many nods off.
pub const full_drowsiness = 1000

pub type Points = Int where 0 <= it <= full_drowsiness
pub type Habit = Int where 0 <= it <= 100
pub type Seconds = Int where 1 <= it <= 60

// - `comfort` is the drowsiness that an expected step brings, and `fright` is what a surprise
//   costs.
// - `patience` is how many expected steps a curious youngster can bear between surprises.
// - `habit` is how much drowsier it comes to bed with each night.
// - `finds_voice` is the night on which it dares to start humming.
// - A nap is `deep_sleep` followed by `light_sleep`.
pub table Who | quickness: Quickness | comfort: Points | fright: Points | patience: Int?
    | deep_sleep: Seconds | light_sleep: Seconds | habit: Habit | finds_voice: Int {
  moss    | 20 | 55 | 10  | none | 45 | 5  | 90 | 3
  pip     | 35 | 35 | 0   | 5    | 30 | 5  | 10 | 3
  clover  | 35 | 42 | 30  | none | 28 | 8  | 70 | 2
  thimble | 30 | 48 | 110 | none | 26 | 10 | 45 | 4
  bramble | 25 | 27 | 0   | 8    | 40 | 5  | 5  | 4
  wren    | 30 | 40 | 40  | none | 12 | 12 | 55 | 2
}

pub fn Who.is_curious(self) -> Bool { @patience is not none }

pub fn Who.nap_ticks(self) -> Size { (@deep_sleep + @light_sleep) * ticks_a_second }
