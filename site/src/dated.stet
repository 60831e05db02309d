// Replies give a date as two fields, `year` and `part`. A tab that's open across a release is
// refused if a reply's fields change, so they stay apart there, and the page pairs them here.
import ../../share/months { Date }
import ../../src/books { Page }
import ../../src/memories { Anchor, Follower }
import ../../src/sharing { Row }

pub trait Dated { date(self) -> Date }

pub Anchor is Dated {
  fn date(self) -> Date { Date { year: @year, part: @part } }
}

pub Follower is Dated {
  fn date(self) -> Date { Date { year: @year, part: @part } }
}

pub Page is Dated {
  fn date(self) -> Date { Date { year: @year, part: @part } }
}

pub Row is Dated {
  fn date(self) -> Date { Date { year: @year, part: @part } }
}
