// Short ways to write the values that tests need.
import big { Integer }
import ./dates { Date }

pub fn whole(n: Int) -> Integer { Integer.from_int(n) }

pub fn date(year: Int, month: Int, day: Int) -> Date { Date { year: whole(year), month, day } }
