// Who sits on each jury on the first night, from the farthest to the nearest. The numbers were
// tuned so that one unbroken hold loses every trial, and patience can win every vote. Each cup
// keeps time with its shade's walk, rising once or twice in a lap or three times in two, so that no
// wait for it is long. The later nights' juries are drawn after these, by lottery.stet.
import ./shade { Shade }
import ./trades { Trade }

// `beat` is the nearest and the farthest distance, and `cup` the ticks raised and lowered.
pub fn juror(trade: Trade, beat: (Int, Int), lap: Int, cup: (Int, Int), head_start: Int) -> Shade {
  Shade { trade, nearest: beat.0, farthest: beat.1, lap, raised: cup.0, lowered: cup.1, head_start }
}

// Slow walkers, well apart, who seldom lower their cups.
pub const figs: List<Shade> = [
  juror(:baker, beat: (720, 880), lap: 730, cup: (590, 140), head_start: 290),
  juror(:potter, beat: (540, 700), lap: 660, cup: (550, 110), head_start: 90),
  juror(:weaver, beat: (360, 520), lap: 800, cup: (300, 100), head_start: 370),
  juror(:smith, beat: (180, 340), lap: 700, cup: (270, 80), head_start: 630),
  juror(:cobbler, beat: (20, 130), lap: 820, cup: (330, 80), head_start: 450),
]

// Their beats overlap, so water for one juror is reach lost for the next.
pub const rooster: List<Shade> = [
  juror(:fisher, beat: (680, 890), lap: 550, cup: (370, 180), head_start: 600),
  juror(:barber, beat: (520, 720), lap: 640, cup: (210, 110), head_start: 720),
  juror(:harper, beat: (330, 540), lap: 480, cup: (350, 130), head_start: 200),
  juror(:baker, beat: (160, 360), lap: 680, cup: (240, 100), head_start: 590),
  juror(:lampmaker, beat: (20, 150), lap: 490, cup: (330, 160), head_start: 360),
]

// Only three, with long beats and very deep cups.
pub const stump: List<Shade> = [
  juror(:oarsman, beat: (520, 890), lap: 630, cup: (500, 130), head_start: 710),
  juror(:smith, beat: (250, 610), lap: 730, cup: (630, 100), head_start: 630),
  juror(:fisher, beat: (20, 310), lap: 670, cup: (540, 130), head_start: 410),
]

// A restless crowd.
pub const noses: List<Shade> = [
  juror(:vintner, beat: (720, 900), lap: 580, cup: (430, 150), head_start: 760),
  juror(:beekeeper, beat: (590, 790), lap: 420, cup: (170, 110), head_start: 410),
  juror(:potter, beat: (460, 660), lap: 440, cup: (280, 160), head_start: 240),
  juror(:barber, beat: (330, 540), lap: 460, cup: (320, 140), head_start: 770),
  juror(:lampmaker, beat: (210, 410), lap: 480, cup: (140, 100), head_start: 560),
  juror(:weaver, beat: (100, 290), lap: 560, cup: (420, 140), head_start: 660),
  juror(:cobbler, beat: (20, 140), lap: 450, cup: (170, 130), head_start: 270),
]

// A chorus. They keep the same time, and their cups rise in a wave.
pub const snoring: List<Shade> = [
  juror(:harper, beat: (720, 900), lap: 430, cup: (290, 140), head_start: 130),
  juror(:baker, beat: (603, 783), lap: 430, cup: (290, 140), head_start: 170),
  juror(:weaver, beat: (486, 666), lap: 430, cup: (290, 140), head_start: 210),
  juror(:potter, beat: (370, 550), lap: 430, cup: (290, 140), head_start: 250),
  juror(:smith, beat: (253, 433), lap: 430, cup: (290, 140), head_start: 290),
  juror(:cobbler, beat: (136, 316), lap: 430, cup: (290, 140), head_start: 330),
  juror(:vintner, beat: (20, 200), lap: 430, cup: (290, 140), head_start: 370),
]

// Three stand far off, and four crowd your feet, so no majority is won with a strong stream.
pub const moon: List<Shade> = [
  juror(:beekeeper, beat: (730, 900), lap: 490, cup: (320, 170), head_start: 210),
  juror(:oarsman, beat: (650, 880), lap: 420, cup: (280, 140), head_start: 420),
  juror(:harper, beat: (560, 800), lap: 360, cup: (140, 100), head_start: 310),
  juror(:barber, beat: (190, 400), lap: 450, cup: (340, 110), head_start: 570),
  juror(:vintner, beat: (110, 330), lap: 380, cup: (220, 160), head_start: 620),
  juror(:potter, beat: (50, 230), lap: 390, cup: (150, 110), head_start: 280),
  juror(:lampmaker, beat: (20, 130), lap: 500, cup: (150, 100), head_start: 330),
]

// The whole street.
pub const living: List<Shade> = [
  juror(:oarsman, beat: (730, 910), lap: 410, cup: (290, 120), head_start: 460),
  juror(:smith, beat: (630, 840), lap: 300, cup: (190, 110), head_start: 260),
  juror(:beekeeper, beat: (540, 750), lap: 450, cup: (180, 120), head_start: 430),
  juror(:fisher, beat: (430, 660), lap: 330, cup: (230, 100), head_start: 70),
  juror(:vintner, beat: (340, 560), lap: 430, cup: (270, 160), head_start: 280),
  juror(:harper, beat: (240, 460), lap: 580, cup: (170, 120), head_start: 90),
  juror(:barber, beat: (150, 360), lap: 480, cup: (340, 140), head_start: 640),
  juror(:baker, beat: (70, 260), lap: 360, cup: (130, 110), head_start: 420),
  juror(:weaver, beat: (20, 140), lap: 520, cup: (180, 80), head_start: 260),
]
