// Small items that fill out a page. None mentions a shop, a public work or anything that can happen
// only once, so they can't disagree with the history, or with each other.
import ./calendar { Season }

// Families that never keep a shop.
pub const families: List<Text> = [
  "Ames", "Birdsall", "Crabtree", "Dinsmore", "Gault", "Hatch", "Loomis", "Peabody", "Pruitt",
  "Stubbs", "Tuttle",
]

// Each item is a heading and a body, in which # stands for a family.
type Item = (Text, Text)

const classifieds: List<Item> = [
  ("Lost", "One brown glove. Finder may have the other. Ask for Mr. #."),
  ("For Sale", "Cornet, hardly played. Apply to the neighbors of Mr. #."),
  ("Wanted", "Steady boy to mind geese. Must be a fast runner. # farm."),
  ("Piano Lessons", "Miss # has room for two more pupils, if they are gifted."),
  ("Found", "Set of teeth, third pew. Owner may describe them to Mrs. #."),
  ("Kittens", "Free to a good home, or a fair one. See Mrs. #."),
  ("Room and Board", "Quiet house. No cards, no dogs, no opinions. Mrs. #."),
  ("Will Trade", "Rowboat for a good ladder. The # place, up the hill."),
  ("Stove Wood", "Cut, split and nearly dry. Leave word at the # farm."),
  ("Notice", "The party who has my wheelbarrow is known. J. #."),
  ("Wells Dug", "Any depth. Water not guaranteed. # and sons."),
  ("For Sale", "Encyclopedia, A to M. Suit a beginner. Mr. #."),
  ("Strayed", "Red heifer. Answers to nothing. Reward at the # farm."),
]

const gossip: List<Item> = [
  ("Visitors", "Mrs. # has her sister staying for the week. Mr. # has gone fishing."),
  ("Whist", "The Tuesday club met with Mrs. #, who also kept score and won."),
  (
    "A Large Egg",
    "Mr. # left an egg at this office measuring eight inches around. It was very good.",
  ),
  ("Choir", "Practice is on Thursday this week. Miss # asks that the tenors attend."),
  ("On the Mend", "Mr. # is about again after his disagreement with a mule."),
  ("Debating Society", "Mr. # spoke for two hours on Wednesday in favor of brevity."),
  ("Home Again", "The # family are back from the city, and do not think much of it."),
  ("Lodge Supper", "Sixty sat down to oysters on Saturday. Mr. # found a button."),
  ("Reading Circle", "The circle met at the # home. It is hoped to discuss the book next time."),
  ("Subscribers", "Mr. # has paid for his paper in turnips. Others are asked not to."),
]

fn seasonal(season: Season) -> List<Item> {
  match season {
    :winter => [
      ("Skating", "The ice on the mill pond will not yet bear, reports Mr. #, from his bed."),
      ("Cold Snap", "Mrs. # brought in her washing on Monday and stood it in the corner."),
      ("Taffy Pull", "The young people met at the # home, and have mostly been separated."),
    ]
    :spring => [
      ("Robins", "Miss # saw a robin on Monday, and wishes it known that she saw it first."),
      ("The Roads", "Mr. # has lost a boot in the mud of the north road. Drivers, take care."),
      ("Gardens", "Mr. # put in his peas on Tuesday. The crows took them up on Wednesday."),
    ]
    :summer => [
      ("Picnic", "The Sunday school went to #'s Grove, and the same number came back."),
      ("Bees", "A swarm has settled on the # porch. Callers should use the back door."),
      ("Angling", "The pike that Mr. # lost on Saturday has since reached four feet."),
    ]
    :fall => [
      ("Preserves", "Mrs. # has put up ninety quarts of pickles. Her family is bearing up."),
      ("Hunting", "Mr. # was out after duck this week. No harm was done."),
      ("Cider", "The press is going at the # farm, where the deacon calls daily."),
    ]
  }
}

// Numbers that are close together give different items.
fn pick(items: [Item], number: Size) -> Item {
  (heading, body) = items[number % items.size]
  (heading, body.replace("#", families[number % families.size]))
}

pub fn classified(number: Size) -> (Text, Text) { pick(classifieds, number) }

pub fn town_note(number: Size, season: Season) -> (Text, Text) {
  pick(gossip + seasonal(season), number)
}
