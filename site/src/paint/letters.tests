import ../charges { Charge }
import ../jar { jarful }
import ../speeches { spoken }
import ../trades { Trade }
import ../trials { Trial }

fn can_letter(text: Str) -> Bool {
  inscribe(text).letters.size == text.bytes.count(byte => byte != ' ')
}

expect not can_letter("11 figs")
expect Trade.all.all(trade => can_letter(trade.name) and can_letter(trade.memory))

test "the alphabet has every letter of every title and speech" {
  charge = Charge.all[each(0..Charge.all.size)]
  var hearing = Trial(1, charge).open()
  for _ in 0..jarful { hearing.tick(true) }
  expect can_letter(charge.title) and spoken(charge, hearing).all(word => can_letter(word.text))
}
