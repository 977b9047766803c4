// Who sits on each jury, from the farthest to the nearest. The numbers were tuned so that holding
// the button down from the very first tick loses every trial, and patience can win every vote.
import ./shade { Shade }
import ./trades { Trade }

// `beat` is the nearest and the farthest distance, and `cup` the ticks raised and lowered.
pub fn juror(trade: Trade, beat: (Int, Int), lap: Int, cup: (Int, Int), head_start: Int) -> Shade {
  Shade { trade, nearest: beat.0, farthest: beat.1, lap, raised: cup.0, lowered: cup.1, head_start }
}

// Slow walkers, well apart, who seldom lower their cups.
pub const figs: List<Shade> = [
  juror(:baker, beat: (720, 880), lap: 730, cup: (390, 120), head_start: 630),
  juror(:potter, beat: (540, 700), lap: 640, cup: (310, 90), head_start: 660),
  juror(:weaver, beat: (360, 520), lap: 750, cup: (300, 110), head_start: 630),
  juror(:smith, beat: (180, 340), lap: 680, cup: (320, 100), head_start: 840),
  juror(:cobbler, beat: (20, 130), lap: 790, cup: (400, 110), head_start: 270),
]

// Their beats overlap, so water for one juror is reach lost for the next.
pub const rooster: List<Shade> = [
  juror(:fisher, beat: (680, 890), lap: 550, cup: (240, 140), head_start: 680),
  juror(:barber, beat: (520, 720), lap: 620, cup: (230, 130), head_start: 730),
  juror(:harper, beat: (330, 540), lap: 480, cup: (290, 120), head_start: 80),
  juror(:baker, beat: (160, 360), lap: 640, cup: (290, 120), head_start: 330),
  juror(:lampmaker, beat: (20, 150), lap: 530, cup: (270, 130), head_start: 50),
]

// Only three, with long beats and very deep cups.
pub const stump: List<Shade> = [
  juror(:oarsman, beat: (520, 890), lap: 670, cup: (320, 110), head_start: 560),
  juror(:smith, beat: (250, 610), lap: 720, cup: (420, 100), head_start: 680),
  juror(:fisher, beat: (20, 310), lap: 660, cup: (390, 110), head_start: 240),
]

// A restless crowd.
pub const noses: List<Shade> = [
  juror(:vintner, beat: (720, 900), lap: 540, cup: (280, 110), head_start: 430),
  juror(:beekeeper, beat: (590, 790), lap: 410, cup: (210, 130), head_start: 150),
  juror(:potter, beat: (460, 660), lap: 480, cup: (250, 140), head_start: 350),
  juror(:barber, beat: (330, 540), lap: 510, cup: (250, 120), head_start: 860),
  juror(:lampmaker, beat: (210, 410), lap: 500, cup: (200, 130), head_start: 780),
  juror(:weaver, beat: (100, 290), lap: 530, cup: (260, 110), head_start: 590),
  juror(:cobbler, beat: (20, 140), lap: 440, cup: (180, 130), head_start: 250),
]

// A chorus. They keep the same time, and their cups rise in a wave.
pub const snoring: List<Shade> = [
  juror(:harper, beat: (720, 900), lap: 440, cup: (220, 120), head_start: 300),
  juror(:baker, beat: (603, 783), lap: 440, cup: (220, 120), head_start: 330),
  juror(:weaver, beat: (486, 666), lap: 440, cup: (220, 120), head_start: 360),
  juror(:potter, beat: (370, 550), lap: 440, cup: (220, 120), head_start: 390),
  juror(:smith, beat: (253, 433), lap: 440, cup: (220, 120), head_start: 420),
  juror(:cobbler, beat: (136, 316), lap: 440, cup: (220, 120), head_start: 450),
  juror(:vintner, beat: (20, 200), lap: 440, cup: (220, 120), head_start: 480),
]

// Three stand far off, and four crowd your feet, so no majority is won with a strong stream.
pub const moon: List<Shade> = [
  juror(:beekeeper, beat: (730, 900), lap: 510, cup: (230, 120), head_start: 550),
  juror(:oarsman, beat: (650, 880), lap: 450, cup: (230, 130), head_start: 100),
  juror(:harper, beat: (560, 800), lap: 350, cup: (150, 110), head_start: 90),
  juror(:barber, beat: (190, 400), lap: 440, cup: (240, 100), head_start: 320),
  juror(:vintner, beat: (110, 330), lap: 410, cup: (190, 140), head_start: 540),
  juror(:potter, beat: (50, 230), lap: 400, cup: (170, 130), head_start: 880),
  juror(:lampmaker, beat: (20, 130), lap: 490, cup: (190, 120), head_start: 620),
]

// The whole street.
pub const living: List<Shade> = [
  juror(:oarsman, beat: (730, 910), lap: 430, cup: (230, 110), head_start: 430),
  juror(:smith, beat: (630, 840), lap: 360, cup: (190, 110), head_start: 810),
  juror(:beekeeper, beat: (540, 750), lap: 380, cup: (170, 110), head_start: 620),
  juror(:fisher, beat: (430, 660), lap: 380, cup: (210, 100), head_start: 470),
  juror(:vintner, beat: (340, 560), lap: 450, cup: (240, 130), head_start: 230),
  juror(:harper, beat: (240, 460), lap: 510, cup: (160, 120), head_start: 310),
  juror(:barber, beat: (150, 360), lap: 470, cup: (240, 130), head_start: 560),
  juror(:baker, beat: (70, 260), lap: 350, cup: (170, 120), head_start: 240),
  juror(:weaver, beat: (20, 140), lap: 490, cup: (230, 100), head_start: 140),
]
