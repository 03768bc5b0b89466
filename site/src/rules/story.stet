// Names, rumors and encounters, for the game master to use or ignore.
import random
import ./room { Room }
import ./sketch { one_of }

pub data Story { title: Text, rumor: Text, finale: Text }

const moods = [
  "Drowned", "Whispering", "Sunless", "Crooked", "Hungry", "Ashen", "Weeping", "Hollow", "Gilded",
  "Unquiet",
]

const places = [
  "Vaults", "Halls", "Undercroft", "Warrens", "Stair", "Catacombs", "Delve", "Foundations",
]

const ranks = ["Abbess", "King", "Old Mother", "Warden", "Saint", "Baron", "Doctor", "Queen"]

const owners = [
  "Orrin", "Maud", "Vesper", "Grell", "Ysolde", "Hob", "Tarn", "Sorrel", "Quill", "Marrow",
]

const prizes = [
  "a bell that wakes the dead",
  "a crown that remembers its wearers",
  "the last dragon's egg",
  "a lantern that shows yesterday",
  "the deed to the moon",
  "a sword that ends arguments",
  "a seed of the first tree",
  "the river's true name",
]

const guardians = [
  "a blind wyrm",
  "a knight made of candle wax",
  "a very patient basilisk",
  "a spider as old as the hill",
  "a giant in chains",
  "its first owner's ghost",
]

pub fn story_of(seed: u32) -> Story {
  var rng = random.new(seed)
  owner = "{one_of(ranks, edit rng)} {one_of(owners, edit rng)}"
  prize = one_of(prizes, edit rng)
  Story {
    title: "The {one_of(moods, edit rng)} {one_of(places, edit rng)} of {owner}",
    rumor: "They say that {owner} hid {prize} here, three floors down.",
    finale: "Here at last is {prize}, guarded by {one_of(guardians, edit rng)}.",
  }
}

const cellar_folk = ["goblins", "bandits", "deserters", "kobolds", "rat catchers", "wererats"]
const crypt_folk = ["skeletons", "ghouls", "cultists", "grave robbers", "wights", "mummified monks"]

const deep_folk = [
  "troglodytes", "mushroom folk", "cave trolls", "deep gnomes", "toad priests", "lost dwarves",
]

const doings = [
  "are arguing over a map",
  "are asleep, with one on watch",
  "lie in ambush",
  "are hiding from something worse",
  "are holding a trial",
  "want to trade",
  "are digging up the floor",
  "are tending a wounded friend",
  "demand a toll",
  "are sharing out loot, badly",
  "take the party for their relief",
  "are rehearsing a ritual",
]

const triggers = [
  "A tripwire", "A loose stone", "A tempting purse", "Any loud noise", "A naked flame",
  "A faded rune",
]

const perils = [
  "drops a net",
  "looses a volley of darts",
  "lets out sleeping gas",
  "sounds a distant gong",
  "brings down rocks",
  "wakes a swarm of bats",
]

// It depends on the room alone, so a pinned room keeps its encounter. Many rooms have none.
pub fn encounter(room: Room) -> Text? {
  if room.is_secret() { return none }
  var rng = random.new(room.seed)
  folk = one_of([cellar_folk, crypt_folk, deep_folk][room.floor], edit rng)
  match rng.below(10) {
    0..=3 => "{one_of(["Two", "Three", "Four", "Five", "Six"], edit rng)} {folk} {one_of(doings, edit rng)}."
    4 | 5 => "{one_of(triggers, edit rng)} {one_of(perils, edit rng)}."
    else => none
  }
}

const trinkets = [
  "a potion of healing",
  "a silver dagger",
  "a map of somewhere else",
  "a ring that's always warm",
  "a glass eye that blinks",
  "a scroll, sealed with black wax",
  "a rope that knots itself",
  "a pair of loaded dice",
  "a fistful of garnets",
  "a candle that burns under water",
]

pub fn treasure(room: Room) -> Text {
  var rng = random.stream(room.seed, 1)
  "A search turns up {10 * (room.floor + 1) * rng.between(3, 12)} gold and {one_of(trinkets, edit rng)}."
}
