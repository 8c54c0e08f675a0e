// What the manager fills in to set up a game. A form shows the message that follows each `where`.
import unicode
import ./scoresheet { Quarter, Score, Side }

pub type Title = Text
  where not it.is_blank() and it.char_count() <= 60, "Enter a title of up to 60 characters."

pub type TeamName = Text
  where not it.is_blank() and it.char_count() <= 24, "Enter a team of up to 24 characters."

pub type Prize = Text
  where not it.is_blank() and it.char_count() <= 60, "Enter a prize of up to 60 characters."

// How many squares each customer may claim.
pub type Allowance = Int where 1 <= it <= 100, "Choose from 1 to 100 squares."

pub data Teams { home: TeamName, away: TeamName }

// Each quarter's own prize, before any is passed on to it.
pub data Prizes { first: Prize, second: Prize, third: Prize, fourth: Prize }

pub spec fn Prizes.of_quarter(self, quarter: Quarter) -> Text {
  match quarter {
    1 => @first
    2 => @second
    3 => @third
    4 => @fourth
  }
}

// Whether `names` is the prizes of the quarters from `first` through `last`, in that order.
pub spec fn Prizes.are_listed(self, names: [Text], first: Quarter, last: Quarter) -> Bool {
  names.size == last - first + 1 and every quarter: Quarter {
    if first <= quarter <= last { names[quarter - first] == @of_quarter(quarter) }
  }
}

pub fn Prizes.of_quarters(self, first: Quarter, last: Quarter) -> List<Text> {
  require first <= last
  claim @are_listed(result, first, last)

  in_order: List<Text> = [@first, @second, @third, @fourth]
  in_order[first - 1..last].list()
}

pub data Details {
  title: Title,
  teams: Teams,
  kickoff: Moment,
  allowance: Allowance,
  prizes: Prizes,
  closing_time: Moment? = none,
}

pub fn Teams.name_of(self, side: Side) -> Text {
  if side is :home { @home } else { @away }
}

pub fn Teams.matchup(self) -> Text { "{@away} at {@home}" }

pub fn Teams.with_score(self, score: Score) -> Text { "{@away} {score.away}, {@home} {score.home}" }

pub fn Teams.are_alike(self) -> Bool { unicode.name_key(@home) == unicode.name_key(@away) }

// The terms are what people claimed their squares on, so they're fixed once claims have closed.
pub fn Details.has_same_terms(self, other: Details) -> Bool {
  @teams == other.teams
    and @prizes == other.prizes
    and @allowance == other.allowance
    and @closing_time == other.closing_time
}
