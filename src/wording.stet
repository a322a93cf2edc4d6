// Puts a notice into words. It isn't given the town, so it can print only the notice's own facts.
import ./calendar { Issue }
import ./filler
import ./news { News, Years }
import ./paper { Notice }
import ./stories
import ./town { Firm, PublicWork, Trade }

pub data Paragraph { heading: Text, body: Text }

table slogans(trade: Trade) -> [Str; 2] {
  :baker        => ["Rye and rolls, hot at six.", "Our crust is our character."]
  :barber       => ["Conversation optional.", "Two chairs. No long waits."]
  :bookseller   => ["Long novels for long nights.", "Browsers tolerated."]
  :butcher      => ["No secrets in our sausage.", "Honest weight, thumbs off."]
  :cobbler      => ["Soles saved while you wait.", "We stand behind your heels."]
  :confectioner => ["Fudge mends most quarrels.", "Peppermints for long sermons."]
  :druggist     => ["We can read your doctor's hand.", "Liniment for man or horse."]
  :florist      => ["Whatever you did, try roses.", "Ferns that forgive neglect."]
  :grocer       => ["Prunes are in.", "Coffee ground as you like it."]
  :ironmonger   => ["Nails by the pound or singly.", "We have the part somewhere."]
  :launderer    => ["Your own shirts returned.", "No stain discussed."]
  :mechanic     => ["Cheaper than a horse.", "Punctures mended, bells tuned."]
  :milliner     => ["Be seen from the back pew.", "Feathers for every occasion."]
  :photographer => ["Likenesses, or better.", "Babies taken quickly."]
  :tailor       => ["Trousers let out discreetly.", "A suit to outlast you."]
  :watchmaker   => ["Lose your last excuse.", "Cuckoos cured."]
}

pub fn paragraph(notice: Notice, issue: Issue) -> Paragraph uses nothing {
  (heading, body) = match notice {
    :about(firm, item) => shop_news(firm, item, issue)
    :filler(:advertisements, number) => filler.classified(number)
    :filler(:town_notes, number) => filler.town_note(number, calendar.season_of(issue))
  }

  Paragraph { heading, body }
}

fn shop_news(firm: Firm, item: News, issue: Issue) -> (Text, Text) {
  shop = firm.name()

  // This varies the wording between weeks, and between shops.
  turn = issue + shop.bytes.sum(byte => Int(byte))

  match item {
    :advertisement(address, since, formerly) => {
      slogan = slogans(firm.trade)[turn % 2]
      moved = if formerly is some(before) { "\nFormerly at {before}." } else { "" }
      (shop, "{slogan}\nAt {address} since {since}.{moved}")
    }
    :to_let(address, none) =>
      ("Store to Let", "{address}, empty since {shop} went out of business.")
    :to_let(address, some(moved_to)) =>
      ("Store to Let", "{address}, empty since {shop} went to {moved_to}, where it trades now.")
    :opening(address) =>
      ("New in Town", "{firm.owner()} has just opened {shop} at {address}, and invites inspection.")
    :removal(from, to) =>
      ("Change of Address", "{shop} has just moved from {from}, and is open at {to}.")
    :anniversary(address, years) => (
      "An Anniversary",
      "{shop} has lately completed {years.with_noun("year", "years")} at {address}. {celebrations[turn % celebrations.size]}",
    )
    :portent(fate) => ("Heard About Town", stories.of(firm, fate).portent)
    :farewell(fate) => {
      story = stories.of(firm, fate)
      (story.heading, story.farewell)
    }
    :thanks(weeks) => (
      "Card of Thanks",
      "The {firm.surname} family thanks all who have written since {shop} closed, {weeks.with_noun("week", "weeks")} ago.",
    )
    :memory(work, years_after) => {
      when = year_by_landmark(work, years_after)
      match turn % 7 {
        0 => ("A Wager Settled", "To end a dispute at the lodge: {shop} closed {when}.")
        1 => (
          "Still Missed",
          "A reader writes that nothing has been right since {shop} closed, {when}.",
        )
        2 => ("Please Call", "A parcel is still unclaimed from {shop}, which closed {when}.")
        3 => (
          "Answers to Readers",
          "To Curious: {shop} closed {when}. Your other question is not fit to print.",
        )
        4 => (
          "School Essays",
          "The sixth grade, writing on Our Town, finds that {shop} closed {when}.",
        )
        5 => (
          "Behind the Times",
          "A traveling man asked the way on Monday to {shop}, which closed {when}.",
        )
        else => ("Turned Up", "A barn has yielded a sign from {shop}, which closed {when}.")
      }
    }
  }
}

const celebrations: List<Text> = [
  "There was cake.",
  "The awning has been washed.",
  "We wish it many more.",
]

pub fn year_by_landmark(work: PublicWork, years_after: Years) -> Text {
  relation = match years_after {
    0 => "the same year that"
    1 => "the year after"
    -1 => "the year before"
    else => "{years_after.abs()} years {if years_after > 0 { "after" } else { "before" }}"
  }

  "{relation} the {work.title} opened"
}
