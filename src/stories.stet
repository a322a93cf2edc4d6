// What became of a shop, as the paper and the patron tell it.
import ./town { Fate, Firm }

pub data Story {
  portent: Text,  // printed in the shop's last weeks
  heading: Text,
  farewell: Text,  // the paragraph that answers the question
  reaction: Text,  // what the patron says on reading it
}

pub fn of(firm: Firm, fate: Fate) -> Story {
  (shop, owner) = (firm.name(), firm.owner())
  (he, his, him) = if firm.gender is :man { ("he", "his", "him") } else { ("she", "her", "her") }

  match fate {
    :fire => Story {
      portent: "The fire warden has again spoken to {owner} about the flue at {shop}. Business goes on as usual.",
      heading: "A Night Alarm",
      farewell: "{shop} will not reopen after this week's chimney fire. {owner} let the stock burn in order to carry out the lodger's two children, and then went back for their cat.",
      reaction: "So that's how {he} got those scars. And all {he} ever said was that {he} had been careless.",
    }
    :legacy => Story {
      portent: "A lawyer from the city was seen at the counter of {shop} on Tuesday. He bought nothing.",
      heading: "Kindness Repaid",
      farewell: "{owner} shut {shop} for good this week. The shabby stranger whom {he} let sit by the stove on cold days has left {him} ninety thousand dollars and a parrot.",
      reaction: "The parrot! We still have the parrot! Nobody ever knew where it came from.",
    }
    :marriage => Story {
      portent: "Customers at {shop} report that {owner} has taken to whistling, and gives the wrong change.",
      heading: "By the Night Train",
      farewell: "A card in the window of {shop} this week reads Closed Forever, Gone to Be Married. {owner} had been playing chess by mail with the other party for nine years.",
      reaction: "There was a chessboard in the parlor that we weren't allowed to touch. Now I know why.",
    }
    :circus => Story {
      portent: "{owner} has been seen juggling behind the counter at {shop}, and is up to five.",
      heading: "A Change of Career",
      farewell: "{owner} locked up {shop} for the last time this week, and has joined the Bellini Brothers Circus, where {he} will be billed as the Great {firm.surname}.",
      reaction: "We were told that {he} traveled in canvas goods. Well, I suppose {he} did.",
    }
    :generosity => Story {
      portent: "{shop} is open as usual, but would be grateful if a few accounts could be settled.",
      heading: "Accounts Closed",
      farewell: "{shop} failed this week, having carried forty families on credit. Asked by the bank for their names, {owner} said that the ledger had fallen in the river.",
      reaction: "The family always said that {he} had no head for business. I shall be correcting them.",
    }
    :invention => Story {
      portent: "Neighbors of {shop} complain of hammering after hours. {owner} will say only that it nearly works.",
      heading: "It Works",
      farewell: "{shop} closed its doors this week. {owner} has sold {his} patent folding umbrella to a Chicago concern, and goes there to teach them how to unfold it.",
      reaction: "So the crate of umbrellas in the attic is an heirloom. And I nearly threw it out.",
    }
    :lighthouse => Story {
      portent: "{owner} has hung a sea chart in {shop}, and studies it between customers.",
      heading: "Gone to the Coast",
      farewell: "{owner} gave away the last of the stock at {shop} this week, and has left to keep the light at Gannet Rock. Friends say that {he} has never seen the sea.",
      reaction: "All those postcards of a lighthouse, and never a word on them. They were from {him}!",
    }
    :homeland => Story {
      portent: "A letter with foreign stamps has come to {shop}. {owner} keeps it by the till, and reads it often.",
      heading: "Found at Last",
      farewell: "{owner} sold the fittings of {shop} this week to pay for a passage to the old country. The sister whom {he} had mourned since childhood is alive, and has a spare room.",
      reaction: "A sister! Then I may have cousins over there. Where do you keep the atlases?",
    }
    :spring => Story {
      portent: "{shop} asks its customers to excuse the damp floor, and to keep to the planks.",
      heading: "Water in the Cellar",
      farewell: "{shop} closed for good this week, a spring having burst into the cellar. {owner} has had it piped out of town, and will bottle it there as Dr. {firm.surname}'s Tonic.",
      reaction: "Do you mean to say that {he} wasn't a real doctor? We all took that stuff for years.",
    }
    :orchard => Story {
      portent: "The window of {shop} is full of apple seedlings. They are not for sale, but all else is.",
      heading: "Back to the Land",
      farewell: "{owner} took down the sign of {shop} this week, and has bought thirty stony acres upstate. Told that apples will never grow there, {he} said that we would see.",
      reaction: "I learned to climb in those trees. I thought that they had always been there.",
    }
  }
}
