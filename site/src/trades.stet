// What the jurors did for a living, how that left them walking, and what they remember of you.
import ./shade { Gait }

pub table Trade | gait: Gait | memory: Str {
  baker         | :stroll    | "The child who stole my crusts!"
  potter        | :stroll    | "I made your first cup!"
  weaver        | :march     | "I wove your swaddling!"
  smith         | :limp      | "You worked my bellows!"
  cobbler       | :stroll    | "I would know those feet!"
  fisher        | :haul      | "You threw my eels back!"
  vintner       | :stagger   | "My best customer!"
  barber        | :dart      | "I nicked that very ear!"
  beekeeper     | :dart      | "You told my bees I had died."
  harper        | :march     | "You danced, badly!"
  oarsman       | :haul      | "You were sick in my boat!"
  lampmaker     | :limp      | "You left a light on for me."
}

pub fn Trade.title(self) -> Text { @name[..1].upper_ascii() + @name[1..] }
