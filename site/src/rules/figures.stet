// What a song did in one week, and what that costs the label.

pub table Channel | label: Str    | singular: Str | noun: Str {
  plays           | "Radio plays" | "play"        | "plays"
  sales           | "Shop sales"  | "sale"        | "sales"
  concerts        | "Concerts"    | "concert"     | "concerts"
}

pub data PerChannel<T: Copy + Owned> { plays: T, sales: T, concerts: T }

pub fn PerChannel.get(self, channel: Channel) -> T {
  match channel {
    :plays => @plays
    :sales => @sales
    :concerts => @concerts
  }
}

pub fn PerChannel.set(edit self, channel: Channel, value: T) {
  match channel {
    :plays => @plays = value
    :sales => @sales = value
    :concerts => @concerts = value
  }
}

pub const max_amount = 12

// A play, a sale and a concert all cost the same, so money is counted in bookings.
pub const pounds_per_booking = 10

pub type Amount = Int where 0 <= it <= max_amount
pub type Figures = PerChannel<Amount>

pub const silence = Figures { plays: 0, sales: 0, concerts: 0 }

pub fn bookings(figures: Figures) -> Int { figures.plays + figures.sales + figures.concerts }

pub fn pounds(count: Int) -> Text { "£{count * pounds_per_booking}" }
