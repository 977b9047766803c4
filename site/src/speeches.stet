// What you say. A speech is spread over the whole jar, and each word rides on one drop.
import ./hearing { Hearing }
import ./jar { jarful }
import ./charges { Charge }

pub data Word { key drop: Int, text: Text }

const speeches: List<List<Word>> = Charge.all.map(charge => spread(speech(charge)))

// The words that have left the jar.
pub fn spoken(charge: Charge, hearing: Hearing) -> List<Word> {
  speeches[Int(charge)].filter(word => word.drop < hearing.poured_at.size)
}

pub fn Word.is_heard(self, hearing: Hearing) -> Bool { hearing.fates.get(@drop) is some(:cup(_)) }

// A longer word takes more water to say.
fn spread(text: Str) -> List<Word> {
  var words = List<Word>(), letters = 0
  for word in text.words() {
    words.push(Word { drop: letters * jarful / text.size, text: word })
    letters += word.size + 1
  }

  words
}

fn speech(charge: Charge) -> Str {
  match charge {
    :figs => """
      Shades of Athens, look at my face! You knew it when it was small and sticky. I do not deny
      the figs. They hung over the wall, and I stood under it, yawning. Is it a crime to yawn? Is
      it a crime eleven times? I grew up in your doorways. I ran your errands. I cried at your
      funerals and stayed for the food. They were very ripe. I am sorry. They were so ripe.
      """
    :rooster => """
      Jurors, the great Plato says that a man is a thing with two legs and no feathers. I merely
      took him at his word. Since then my rooster has risen early, attended the assembly, and
      shouted without listening. Show me the citizen who has done more! Twice he was nearly made
      a general. If I go, who will knit his little cloak? The nights are cold. He has only me.
      He is so bald.
      """
    :stump => """
      Honored three, they say that a sacred stump once stood in my field, and that now it does
      not. I ask you, who saw it go? My accuser says that I moved it by night, with oxen, in
      perfect silence. Have you met an ox? It is true that I own a new stool. It is true that the
      stool has roots. Many stools do. It has put out a leaf. I water it. Just a drop.
      """
    :noses => """
      Athenians, on the night in question I was at a quiet supper with forty friends. We discussed
      virtue. I walked home carrying a ladder, as anyone might, and whenever someone called my name
      I turned around. I am well liked. I turned around a great deal. And what is a nose to a god?
      You have all managed without. I kept the pieces. They are in this bag. I have some glue.
      """
    :snoring => """
      O chorus, O sleepless ones, hear me! It was the ninth hour of the third play. The king had
      been dying since lunch. What you took for a snore was a groan of pity, and the whistle that
      followed it was terror. I shut my eyes as Oedipus did, from having seen too much. You of all
      people know how sweet it is to rest. The sun was warm. The stone was soft. So soft.
      """
    :moon => """
      You at the back, and you, madam, overhead! Yes, I said a rock. But some of my dearest things
      are rocks. The Acropolis is one. I only meant that she is cold and far away, and has no light
      of her own, and still comes out each night to see us home. I thought that you would
      understand. You near ones, come closer. I said a rock. I meant, a good rock. The best.
      """
    :living => """
      Neighbors, this time I did it. The morning after each of you died, I got up and was hungry.
      I bought my bread from someone else. I let the rain get at your signs. Once I laughed for a
      whole evening and never thought of you. But I still step over the place where your dog lay.
      I still know who sold what. I will come soon enough. Leave me a little water. A little more.
      Not yet.
      """
  }
}
