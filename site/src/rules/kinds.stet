// What a room can be: its name, what's drawn in it, what to read out, and where a key would be.
import json { Json }

pub type Furnishing =
  | pillars
  | barrels
  | crates
  | table
  | beds
  | shelves
  | statues
  | coffins
  | altar
  | pool
  | circle
  | pit
  | rubble
  | mushrooms
  | chest

// Where a kind of room belongs. The first three are the floors, from the top.
pub type Setting = cellars | crypts | deeps | hidden

pub table Kind | setting: Setting | title: Str | furnishing: Furnishing | sight: Str
    | hiding_place: Str {
  guardroom    | :cellars | "Guardroom"          | :table     | "A card game lies abandoned, and one hand holds five queens." | "nailed under the table"
  wine_cellar  | :cellars | "Wine Cellar"        | :barrels   | "Every cask has turned to vinegar but one."                   | "sunk in the one good cask"
  barracks     | :cellars | "Barracks"           | :beds      | "The bunks are neatly made, with boots still beside them."    | "in the toe of a boot"
  armory       | :cellars | "Armory"             | :shelves   | "The racked spears have all been bent the same way."          | "inside a dented helmet"
  kitchen      | :cellars | "Kitchen"            | :table     | "A black pot simmers over a hearth that is stone cold."       | "at the bottom of the pot"
  cistern      | :cellars | "Cistern"            | :pool      | "The still water reflects a ceiling that isn't this one."     | "on a chain under the water"
  storeroom    | :cellars | "Storeroom"          | :crates    | "The crates are addressed to a town that burned long ago."    | "packed in straw"
  great_hall   | :cellars | "Hall of Banners"    | :pillars   | "Rotten banners stir, though there is no draft."              | "sewn into a banner's hem"
  oubliette    | :cellars | "Oubliette"          | :pit       | "Tally marks climb out of the pit and across the floor."      | "on a ledge down the pit"
  muniments    | :cellars | "Record Room"        | :shelves   | "Damp ledgers list everyone who has come in, up to today."    | "in a hollow ledger"
  cave_in      | :cellars | "Fallen Gallery"     | :rubble    | "Half the roof is down. Someone has started to dig it out."   | "in the fist of a buried mason"
  chapel       | :cellars | "Soldiers' Chapel"   | :altar     | "The saint over the altar has been turned to face the wall."  | "under the altar cloth"
  trophies     | :cellars | "Trophy Room"        | :statues   | "Stuffed beasts crowd the plinths. One label has no beast."   | "down the bear's throat"
  brewery      | :cellars | "Brewhouse"          | :barrels   | "The yeast has outgrown its vats, and breathes slowly."       | "wedged in a bunghole"
  infirmary    | :cellars | "Infirmary"          | :beds      | "Every cot has straps, and every strap is snapped."           | "rolled in a bandage"
  drill_hall   | :cellars | "Drill Hall"         | :pillars   | "Straw dummies stand in ranks, wearing very good armor."      | "in a dummy's straw heart"

  ossuary      | :crypts  | "Ossuary"            | :shelves   | "Skulls fill the shelves, sorted by cause of death."          | "between a skull's teeth"
  knights_tomb | :crypts  | "Knights' Tomb"      | :coffins   | "The stone knights lie with their hands over their ears."     | "under a stone shield"
  embalming    | :crypts  | "Embalming Room"     | :table     | "The tools are laid out clean. The slab is still wet."        | "in a jar of brine"
  shrine       | :crypts  | "Candle Shrine"      | :altar     | "One candle is burning for each member of the party."         | "set in the thickest candle"
  mourners     | :crypts  | "Hall of Mourners"   | :statues   | "Veiled statues weep real water into worn channels."          | "behind a marble veil"
  summoning    | :crypts  | "Summoning Room"     | :circle    | "The chalk circle is perfect but for one scuffed inch."       | "under the middle flagstone"
  font         | :crypts  | "Black Font"         | :pool      | "The basin is full of ink, and words surface in it."          | "in the basin's drain"
  nave         | :crypts  | "Sunken Nave"        | :pillars   | "Each echo comes back a moment before the sound."             | "on top of a pillar"
  scriptorium  | :crypts  | "Scriptorium"        | :shelves   | "A lone quill is still copying out the same apology."         | "in a dry inkwell"
  plague_pit   | :crypts  | "Plague Pit"         | :pit       | "Quicklime crusts the rim. A new rope hangs over it."         | "tied to the end of the rope"
  family_vault | :crypts  | "Family Vault"       | :coffins   | "The coffins bear one surname, and all the same date."        | "in the smallest coffin"
  urns         | :crypts  | "Room of Urns"       | :barrels   | "The urns whisper, and fall silent when looked at."           | "buried in a bishop's ashes"
  cells        | :crypts  | "Monks' Dormitory"   | :beds      | "Each stone bed is worn to the shape of its sleeper."         | "knotted into a hair shirt"
  robbed_tomb  | :crypts  | "Robbed Tomb"        | :rubble    | "The tomb has been smashed open from the inside."             | "in a robber's dropped sack"
  wake         | :crypts  | "Funeral Feast"      | :table     | "The guests are bones, but the bread is warm."                | "baked into a loaf"
  kings        | :crypts  | "Gallery of Kings"   | :statues   | "Each king has the head of the one before."                   | "on a prong of the last crown"

  fungus       | :deeps   | "Fungus Garden"      | :mushrooms | "Pale caps grow in tidy rows. Somebody weeds them."           | "grown into a mushroom's stalk"
  mere         | :deeps   | "Blind Mere"         | :pool      | "Eyeless fish gather wherever the party stands."              | "inside the fattest fish"
  chasm        | :deeps   | "The Throat"         | :pit       | "Warm air rises from the hole, stops, and is drawn back."     | "on a spike below the lip"
  crystals     | :deeps   | "Crystal Grotto"     | :rubble    | "The crystals hum the last tune that was sung here."          | "sealed in a crystal"
  idol         | :deeps   | "Toad Idol"          | :altar     | "A squat idol grins over offerings of left shoes."            | "under the idol's tongue"
  stones       | :deeps   | "Standing Stones"    | :circle    | "The ring is aligned to a sunrise that it has never seen."    | "buried by the tallest stone"
  camp         | :deeps   | "Lost Expedition"    | :crates    | "The last line of the journal reads, 'Oh, it's only'."        | "marking a page of the journal"
  columns      | :deeps   | "Dripping Forest"    | :pillars   | "Wet columns of stone have closed over old armor."            | "half sunk in a stalagmite"
  nest         | :deeps   | "Nest"               | :rubble    | "Broken shells lie about, each as large as a shield."         | "woven into the nest"
  spring       | :deeps   | "Hot Spring"         | :pool      | "Steam hides the far side. A towel lies folded on this one."  | "folded in the towel"
  petrified    | :deeps   | "The Petrified"      | :statues   | "Lifelike statues all shield their eyes from one corner."     | "on a stone thief's belt"
  spores       | :deeps   | "Spore Hollow"       | :mushrooms | "Glowing spores drift like snow, and settle on the warm."     | "inside a puffball"
  forge        | :deeps   | "Old Forge"          | :altar     | "The anvil was made for someone twelve feet tall."            | "still in its mold"
  barrows      | :deeps   | "First Barrows"      | :coffins   | "These graves are too long, and have too many corners."       | "among the grave goods"
  market       | :deeps   | "Goblin Market"      | :barrels   | "The stalls are shut. The prices are in teeth and names."     | "in a stall's cashbox"
  orrery       | :deeps   | "Buried Orrery"      | :circle    | "Brass worlds grind round a sun of black glass."              | "jammed in the gears"

  treasury     | :hidden  | "Forgotten Treasury" | :chest     | "The coins show a queen whom no history mentions."            | "under the coins"
  priest_hole  | :hidden  | "Priest Hole"        | :beds      | "Its last tenant is still waiting for the all clear."         | "in a prayer book"
  study        | :hidden  | "Heretic's Study"    | :shelves   | "The banned books are shelved by how right they were."        | "behind the books"
  cache        | :hidden  | "Smugglers' Cache"   | :crates    | "Silk, brandy, and a note: 'Back Tuesday.'"                   | "in a bolt of silk"
  reliquary    | :hidden  | "Reliquary"          | :altar     | "A saint's finger points steadily at the nearest liar."       | "under the finger"
  true_tomb    | :hidden  | "The True Tomb"      | :coffins   | "All the other tombs were built to distract from this one."   | "round the corpse's neck"
  wishing_well | :hidden  | "Wishing Well"       | :pool      | "It has one wish left, and is saving it."                     | "among the pennies"
  hoard        | :hidden  | "Miser's Hoard"      | :chest     | "A skeleton hugs the chest, and won't willingly let go."      | "in the miser's ribs"
}

pub Kind is Json

pub fn kinds_in(setting: Setting) -> List<Kind> { Kind.all.filter(kind => kind.setting == setting) }
