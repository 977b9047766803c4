// Draws a new jury for a charge, after the pattern of its first. A lot is the seed of the draw, so
// it always gives the same jury. Few lots give a fair one, and lottery.tests has the search for
// them.
import random { Rng }
import ./charges { Charge }
import ./shade { Shade }
import ./trades { Trade }

// No beat goes nearer or farther than the first night's do.
const street_start = 20
const street_end = 910

pub fn draw_jury(charge: Charge, lot: Int) -> List<Shade> {
  var urn = random.stream(lot, Int(charge))
  first_jury = charge.first_jury()
  trades = urn.sample(Trade.all.filter(trade => may_hear(trade, charge)), first_jury.size)
  var jury = List<Shade>()
  for seat, trade in trades {
    pacesetter = first_jury[urn.below(first_jury.size)]
    jury.push(draw_shade(edit urn, trade, first_jury[seat], pacesetter))
  }

  if charge == :snoring { as_chorus(jury, lag: from_to(edit urn, 25, 70)) } else { jury }
}

// The first trial is gentle, so nobody in it rushes or doubles back.
fn may_hear(trade: Trade, charge: Charge) -> Bool {
  charge != :figs or trade.gait is :stroll | :march | :limp
}

// It walks near the beat of the seat's first shade, and at about the pace of the pacesetter.
fn draw_shade(edit urn: Rng, trade: Trade, first: Shade, pacesetter: Shade) -> Shade {
  nearest = from_to(edit urn, max(first.nearest - 30, street_start), first.nearest + 20)
  farthest = from_to(edit urn, first.farthest - 30, min(first.farthest + 30, street_end))

  // The lap and the cup are both counted in halves of the cup's cycle, so they still keep time.
  cycle = pacesetter.raised + pacesetter.lowered
  percent = from_to(edit urn, 85, 115)
  half_cycle = cycle * percent / 200
  lap = half_cycle * (2 * pacesetter.lap / cycle)
  lowered = pacesetter.lowered * percent / 100 + from_to(edit urn, -10, 10)
  head_start = from_to(edit urn, 1, 2 * lap)
  Shade { trade, nearest, farthest, lap, raised: 2 * half_cycle - lowered, lowered, head_start }
}

// Spaces a jury evenly. All do as the farthest does, each `lag` ticks before the one beyond it.
fn as_chorus(jury: [Shade], lag: Int) -> List<Shade> {
  leader = jury[0]
  List.filled_by(jury.size, seat => {
    nearer = (leader.nearest - street_start) * seat / (jury.size - 1)
    Shade {
      ..leader,
      trade: jury[seat].trade,
      nearest: leader.nearest - nearer,
      farthest: leader.farthest - nearer,
      head_start: leader.head_start + lag * seat,
    }
  })
}

// Stet promises the same numbers in every release from `below`, but doesn't from `between`.
fn from_to(edit urn: Rng, low: Int, high: Int) -> Int { low + urn.below(high - low + 1) }
