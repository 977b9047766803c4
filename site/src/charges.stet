// The seven charges, which are the same every night.
import ./hearing { Cupful }
import ./first_juries
import ./shade { Shade }

pub table Charge | numeral: Str | title: Str          | first_cupful: Cupful {
  figs           | "I"          | "The Sacred Figs"   | 80
  rooster        | "II"         | "The Plucked Man"   | 105
  stump          | "III"        | "The Olive Stump"   | 210
  noses          | "IV"         | "The Stone Noses"   | 90
  snoring        | "V"          | "The Tragic Snore"  | 100
  moon           | "VI"         | "The Moon Insulted" | 95
  living         | "VII"        | "Being Alive"       | 95
}

// Each night hears them in the table's order.
pub const charge_count = Charge.all.size
pub const first_charge = Charge.all[0]
pub const last_charge = Charge.all[charge_count - 1]

pub fn Charge.accusation(self) -> Str {
  match self {
    :figs => "You are charged with eating eleven figs that belonged to the goddess."
    :rooster => "You are charged with plucking a rooster and enrolling it as a citizen."
    :stump => "You are charged with moving a holy stump. The jury is small, and very thirsty."
    :noses => "You are charged with knocking the nose off every statue in the street."
    :snoring => "You are charged with snoring through a tragedy. The jury was the chorus."
    :moon => "You are charged with calling the moon a rock, and within her hearing."
    :living => "You are charged with going on living without them."
  }
}

pub fn Charge.pardon(self) -> Str {
  match self {
    :figs => "The court finds that the figs fell. Someone slips you a twelfth."
    :rooster => "You go free, and the rooster is called for jury service."
    :stump => "The stool is declared holy. You may keep it, but you may not sit."
    :noses => "The court rules that statues are meant to look like that."
    :snoring => "The chorus admits that it was asleep as well."
    :moon => "The moon lets it go, and walks you home."
    :living => "They give you leave to go on. In the morning, you repaint their signs."
  }
}

pub fn Charge.sentence(self) -> Str {
  match self {
    :figs => "You are to stand in the orchard as a scarecrow until harvest."
    :rooster => "You are to put every feather back where you found it."
    :stump => "You are to sit in the field and be the stump."
    :noses => "The court will take yours, as a first payment."
    :snoring => "You are to see the other two hundred plays."
    :moon => "You are banished to wherever it is cloudy."
    :living => "Nobody can place you. They start on a sign, and leave the trade blank."
  }
}

pub fn Charge.first_jury(self) -> List<Shade> {
  match self {
    :figs => first_juries.figs
    :rooster => first_juries.rooster
    :stump => first_juries.stump
    :noses => first_juries.noses
    :snoring => first_juries.snoring
    :moon => first_juries.moon
    :living => first_juries.living
  }
}
