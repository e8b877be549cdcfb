// Makes up a tour group.
import random { Rng }
import ../rules/gap { Build }

// The guide is always the first of the group.
pub const guide = 0

pub type GroupSize = Int where 1 <= it <= 33

pub type Headwear = hair | bun | cap | sun_hat

// The page has this many colors for skin, and as many for hair.
const shades = 5

pub data Looks { skin: Size, hair: Size, headwear: Headwear }

// People who travel together have the same `party`, and are next to each other in the group.
// `vigor` is how hard the legs push to get up to speed.
pub data Profile { name: Text, build: Build, looks: Looks, party: Int, vigor: F64 = 4.5 }

const names: List<Text> = [
  "Ada", "Bao", "Cosmo", "Dot", "Emeka", "Fern", "Gus", "Hana", "Ivo", "Juno", "Kofi", "Lulu",
  "Milo", "Nell", "Otto", "Pia", "Quinn", "Ravi", "Suki", "Theo", "Uma", "Vik", "Wren", "Ximena",
  "Yusuf", "Zelda", "Arlo", "Bea", "Chidi", "Dev", "Edie", "Finn", "Greta", "Hugo", "Inez",
]

pub fn make_group(size: GroupSize, edit rng: Rng) -> List<Profile> {
  var shuffled = names
  rng.shuffle(edit shuffled)

  var group: List<Profile> = [the_guide()], party = 0
  while group.size < size {
    party += 1
    for is_child in party_members(party) {
      if group.size == size { break }
      build = random_build(is_child, edit rng)
      looks = random_looks(edit rng)
      group.push(Profile { name: shuffled[group.size - 1], build, looks, party })
    }
  }

  group
}

fn the_guide() -> Profile {
  Profile {
    name: "Marguerite",
    build: Build { girth: 64, pace: 150, nerve: 90 },
    looks: Looks { skin: 1, hair: 0, headwear: :bun },
    party: 0,
    vigor: 8.0,  // She has had years of practice at getting through a crowd.
  }
}

// Whether each member is a child. There are couples, families and people who travel alone.
fn party_members(party: Int) -> List<Bool> {
  match party % 4 {
    0 => [false]
    2 => [false, true, false]
    else => [false, false]
  }
}

fn random_build(is_child: Bool, edit rng: Rng) -> Build {
  if is_child {
    Build { girth: 39 + rng.below(5), pace: 140 + rng.below(51), nerve: 40 + rng.below(61) }
  } else {
    Build { girth: 53 + rng.below(14), pace: 85 + rng.below(81), nerve: rng.below(101) }
  }
}

fn random_looks(edit rng: Rng) -> Looks {
  headwear = Headwear.all[rng.below(Headwear.all.size)]
  Looks { skin: rng.below(shades), hair: rng.below(shades), headwear }
}
