// The lot that draws each jury after the first night's, for trials I to VII. To find one, run
// `stet eval site/src/lottery.stet 'next_fair_lot(Trial(2, :figs))'`.
import ./charges { Charge }

// Night 1 has no row, since its juries aren't drawn.
pub const first_drawn_night = 2

pub fn lot_for(night: Int, charge: Charge) -> Int { lots[night - first_drawn_night][Int(charge)] }

const lots = [
  [42, 1, 92, 5, 0, 10, 33],               // Night 2
  [92, 18, 179, 12, 2, 22, 58],            // Night 3
  [342, 22, 263, 13, 3, 135, 74],          // Night 4
  [449, 37, 279, 16, 6, 298, 101],         // Night 5
  [586, 44, 328, 33, 11, 353, 113],        // Night 6
  [1148, 52, 380, 44, 15, 368, 126],       // Night 7
  [1387, 53, 596, 48, 16, 576, 136],       // Night 8
  [1426, 62, 747, 54, 22, 588, 151],       // Night 9
  [1793, 67, 754, 65, 23, 681, 166],       // Night 10
  [2340, 80, 813, 68, 29, 811, 174],       // Night 11
  [2536, 82, 818, 72, 30, 885, 212],       // Night 12
  [2800, 106, 1280, 80, 31, 935, 235],     // Night 13
  [3301, 108, 1312, 102, 32, 1027, 354],   // Night 14
  [3392, 111, 1359, 129, 38, 1205, 389],   // Night 15
  [3531, 114, 1512, 141, 39, 1327, 390],   // Night 16
  [3600, 124, 1629, 153, 47, 1432, 452],   // Night 17
  [3617, 143, 1681, 157, 48, 1783, 455],   // Night 18
  [3704, 149, 1702, 161, 50, 1902, 480],   // Night 19
  [3778, 153, 1720, 163, 51, 1970, 584],   // Night 20
  [3905, 156, 1788, 168, 58, 2200, 1581],  // Night 21
  [4197, 165, 2215, 173, 59, 2232, 1687],  // Night 22
  [4739, 167, 2303, 183, 60, 2280, 1960],  // Night 23
  [4994, 190, 2506, 187, 61, 2335, 2377],  // Night 24
  [5204, 194, 2698, 189, 63, 3286, 2565],  // Night 25
  [5724, 196, 2699, 191, 64, 3900, 2585],  // Night 26
  [6349, 209, 3031, 193, 68, 4457, 3330],  // Night 27
  [6786, 212, 3094, 197, 70, 4911, 3976],  // Night 28
  [6853, 221, 3510, 210, 72, 5183, 4072],  // Night 29
  [6895, 248, 3524, 216, 75, 5963, 4495],  // Night 30
]
