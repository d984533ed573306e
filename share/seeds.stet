// What growers and librarians type in. A form shows the message that follows each `where`.
import unicode

pub type Name = Text
  where not unicode.trim(it).is_empty() and it.char_count() <= 60,
    "Enter a name of up to 60 characters."

pub type Note = Text where it.char_count() <= 500, "Keep this to 500 characters."

pub type Reason = Text
  where not it.is_blank() and it.char_count() <= 200, "Give a reason of up to 200 characters."

// These limits are far beyond any garden, and keep the blend's arithmetic from overflowing.
pub type SeedCount = Int where 1 <= it <= 100_000_000, "Enter from 1 to 100,000,000 seeds."
pub type PlantCount = Int where 1 <= it <= 100_000, "Enter from 1 to 100,000 plants."

// How many of the seeds that were asked for have come.
pub type SeedsCame = Int where 0 <= it, "Enter a whole number of seeds, or 0 if none are coming."

// How many of their seeds a grower keeps to sow, which the library never asks for.
pub type HeldBack = Int where 0 <= it, "Enter a whole number of seeds, or leave this blank."

pub data Variety { crop: Name, name: Name }

// Capitals, spaces and invisible marks make no difference to a key.
pub fn Variety.key(self) -> (Text, Text) { (name_key(@crop), name_key(@name)) }

pub fn name_key(name: Str) -> Text {
  visible = unicode.split_where(name, c => c.is_space() or unicode.is_default_ignorable(c))
  unicode.name_key(visible.join(""))
}

expect name_key(" Black  KRIM ") == name_key("Black Krim")
expect name_key("Black Krim") != name_key("Black Cherry")

// The size of a batch, and the fewest parent plants that it should represent.
pub data Target { seeds: SeedCount, fewest_plants: PlantCount }
  where fewest_plants <= seeds, "A batch needs at least one seed for each parent plant."

// How many seeds a grower saved, and how many plants those came from.
pub data Harvest { seeds: SeedCount, plants: PlantCount }
  where plants <= seeds,
    "There can't be more plants than seeds. Count only the plants that you saved seed from."

// What a grower who is asked for seed is told, so that each plant that's counted is in their share.
pub fn Harvest.how_to_take(self) -> Text? {
  if @plants == 1 { return none }
  "Take them as evenly as you can from your {@plants.with_commas()} plants. If your seed is already mixed, stir it well first."
}

expect Harvest { seeds: 9, plants: 1 }.how_to_take() is none
expect Harvest { seeds: 9, plants: 2 }.how_to_take()?.contains("your 2 plants.") == true
expect Harvest { seeds: 9_000, plants: 1_200 }.how_to_take()?.contains("your 1,200 plants.") == true

// What a grower is told while a further top-up could ask them for seed.
pub const top_up_warning = "If other seed doesn't arrive, we may ask for some of what you keep, but never for what you hold back."

pub fn seeds_text(count: Int) -> Text { count.with_noun("seed", "seeds") }
pub fn plants_text(count: Int) -> Text { count.with_noun("plant", "plants") }
