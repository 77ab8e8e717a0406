// The minotaur's collection, which he shows in the dead ends, and what the visitor thinks of it.
import random
import ../rules/grid { Room }
import ../rules/tour { Tour }

pub table Exhibit | title: Str {
  amphora         | "An amphora"
  axe             | "The double axe"
  lyre            | "Orpheus’s lyre"
  wing            | "Icarus’s spare wing"
  yarn            | "Ariadne’s ball of thread"
  helmet          | "A hero’s helmet"
  horse           | "A wooden horse"
  owl             | "Athena’s owl"
  column          | "A column"
  trident         | "Poseidon’s trident"
  ship            | "The ship of Theseus"
  pomegranate     | "Persephone’s pomegranate"
  box             | "Pandora’s box"
  boulder         | "Sisyphus’s boulder"
  mirror          | "Narcissus’s mirror"
}

table remarks(exhibit: Exhibit) -> [Str; 2] {
  :amphora     => ["A bull with a china shop. How brave.", "It was already chipped."]
  :axe         => ["He says it’s for firewood.", "I can see both sides of it."]
  :lyre        => ["Walked out and didn’t look back.", "Moved me, and some of the masonry."]
  :wing        => ["Should be kept out of direct sunlight.", "Never used, unlike the other two."]
  :yarn        => ["I seem to have caught my sleeve on it.", "Surely this is cheating."]
  :helmet      => ["Labeled “lost property”. Didn’t ask.", "One careful owner, briefly."]
  :horse       => ["I’m sure it coughed.", "A gift, apparently. Roomier than it looks."]
  :owl         => ["Not stuffed. Sorry, owl.", "It knew the way out and wouldn’t say."]
  :column      => ["Capital!", "Admired it for ages. It holds up the roof."]
  :trident     => ["The rest of the cutlery must be enormous.", "Still dripping."]
  :ship        => ["Not the same since they restored it.", "All original, apart from the parts."]
  :pomegranate => ["Had six seeds. Hope that’s all right.", "On display spring and summer only."]
  :box         => ["Only had a little peek.", "Nearly empty, but one lives in hope."]
  :boulder     => ["Was at the other end a minute ago.", "The label says “work in progress”."]
  :mirror      => ["Easily the finest portrait here.", "Could have stayed all day."]
}

pub data Display { key step: Int, room: Room, exhibit: Exhibit, remark: Text }

// Lists the displays in the order that she sees them. If there are more dead ends than exhibits,
// the last stay bare.
pub fn arrange(walk: Tour, seed: Int) -> List<Display> {
  var rng = random.new(seed), stock: List<Exhibit> = Exhibit.all
  rng.shuffle(edit stock)

  var displays = List<Display>()
  for step in 1..=walk.last_step() {
    room = walk.room_at(step)
    if walk.visits(room).size > 1 { continue }
    exhibit = stock.pop() else break
    displays.push(Display { step, room, exhibit, remark: remarks(exhibit)[rng.below(2)] })
  }

  displays
}
