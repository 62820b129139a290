// Names for bays and their coves.
import random { Rng }

// A bay's coves run through the alphabet, so that a letter is enough to mark each one.
const cove_words: List<List<Text>> = [
  ["Alder", "Anchor", "Auk", "Abbot"],
  ["Bramble", "Beacon", "Brandy", "Bosun"],
  ["Curlew", "Cockle", "Chapel", "Cinder"],
  ["Dunlin", "Dory", "Dulse", "Dogfish"],
  ["Eider", "Echo", "Elver", "Ember"],
  ["Fulmar", "Ferry", "Fennel", "Flint"],
  ["Gannet", "Gorse", "Garnet", "Galley"],
  ["Heron", "Hermit", "Hazel", "Herring"],
]

const cove_kinds: List<Text> = ["Cove", "Cove", "Cove", "Pool", "Haven", "Hole"]

const bay_words: List<Text> = [
  "Lantern", "Moonwater", "Medusa", "Selkie", "Candlemas", "Tern", "Saltbell", "Pilgrim", "Mirror",
  "Thimble", "Vesper", "Marram", "Kittiwake", "Halcyon", "Samphire", "Sixpenny", "Glimmer",
]

const bay_kinds: List<Text> = ["Bay", "Sound", "Firth"]

pub fn bay_name(number: Size) -> Text {
  "{bay_words[number % bay_words.size]} {bay_kinds[number % bay_kinds.size]}"
}

pub fn cove_name(edit rng: Rng, index: Size) -> Text {
  "{pick(edit rng, cove_words[index])} {pick(edit rng, cove_kinds)}"
}

fn pick(edit rng: Rng, words: [Text]) -> Text { words[rng.below(words.size)] }

test "coves are named in the order of the alphabet" (seed: u32) {
  var rng = random.new(seed)
  expect List.filled_by(8, index => Text(cove_name(edit rng, index).first_bytes(1))).join("")
    == "ABCDEFGH"
}
