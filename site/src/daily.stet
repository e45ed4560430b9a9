// What's ordered on each date.
//
// A saved pot holds only its commission's date, so nothing here may change what a date orders.
// That's why the words aren't drawn from the whole list, which can grow.
import time { Date }
import ./forms { Form }

// The forms take turns, and a day takes one word from each of its form's three racks. Those hold 9,
// 10 and 11 words, so every choice of three comes up once before any comes again.
pub const cycle_days = 4 * 9 * 10 * 11

type Day = Int where 0 <= it < cycle_days

data Racks { first: [Str; 9], second: [Str; 10], third: [Str; 11] }

// Every word would topple its form's bare wheel, and none is in two racks.
fn racks_of(form: Form) -> Racks {
  match form {
    :bowl => Racks {
      first: [
        "ALMOND", "TOMATO", "SUGAR", "BANANA", "NUTMEG", "YOGURT", "CARAMEL", "ORANGE", "CINNAMON",
      ],
      second: [
        "DOUGH", "CARROT", "SALMON", "RHUBARB", "BROTH", "SQUASH", "PRAWN", "CABBAGE", "GOURD",
        "CUCUMBER",
      ],
      third: [
        "SIMMER", "CRUMB", "BANQUET", "WARM", "LEMONADE", "AROMA", "MUNCH", "SUNDAY", "BUBBLE",
        "SMOKE", "YUMMY",
      ],
    }
    :jar => Racks {
      first: ["BADGER", "ZEBRA", "MOOSE", "CAMEL", "RABBIT", "JAGUAR", "PANDA", "DONKEY", "MONKEY"],
      second: [
        "BROOK", "JUNGLE", "MARSH", "CANYON", "ORCHARD", "TUNDRA", "FOREST", "BURROW", "LAGOON",
        "SWAMP",
      ],
      third: [
        "HERON", "MOTH", "SPARROW", "FROG", "MAGPIE", "WREN", "PARROT", "CROW", "PENGUIN", "SWAN",
        "ROBIN",
      ],
    }
    :vase => Racks {
      first: [
        "CLOVER", "PEONY", "JASMINE", "ROSE", "HEATHER", "CROCUS", "PANSY", "LAVENDER", "ORCHID",
      ],
      second: [
        "MAPLE", "ASPEN", "WALNUT", "CEDAR", "ROWAN", "HAZEL", "SPRUCE", "BEECH", "LAUREL", "LARCH",
      ],
      third: [
        "DAWN", "HARVEST", "FROST", "SUNBEAM", "AUTUMN", "BREEZE", "DUSK", "SHOWER", "MORNING",
        "SPRING", "SUNSET",
      ],
    }
    :bottle => Racks {
      first: ["ANCHOR", "OCEAN", "CANOE", "ISLAND", "VOYAGE", "FERRY", "BEACON", "YACHT", "KAYAK"],
      second: [
        "GOBLIN", "CANDLE", "QUEST", "AMULET", "KNIGHT", "RUNE", "LANTERN", "OGRE", "TREASURE",
        "GOBLET",
      ],
      third: [
        "PEARL", "COBALT", "RUBY", "TOPAZ", "CORAL", "GOLD", "EMERALD", "ONYX", "COPPER", "JEWEL",
        "QUARTZ",
      ],
    }
  }
}

// Nothing else about a date matters, so trying one cycle tries every date.
fn day_of(date: Date) -> Day { date.day_number().floor_mod(cycle_days) }

pub fn form_on(date: Date) -> Form { Form.all[day_of(date) % 4] }

pub fn words_on(date: Date) -> List<Text> {
  racks = racks_of(form_on(date))
  round = day_of(date) / 4
  [racks.first[round % 9], racks.second[round % 10], racks.third[round % 11]]
}
