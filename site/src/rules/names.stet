// The songs and artists are all invented.

pub const our_artist = "The Variables"
pub const first_single = "Test Pressing"
pub const second_single = "Told You So"

pub const titles: List<Text> = [
  "Neon Allotment", "Last Tram Home", "Velvet Kettle", "Static on Sunday", "Moth to a Fridge",
  "Disco Forecast", "Postcard Weather", "Tin Foil Moon", "Borrowed Bicycle", "Launderette Waltz",
  "Glitter Tax", "Polite Thunder", "Pier Pressure", "Midnight Marmalade", "Wrong Platform",
  "Lava Lamp Heart", "Ring Road Romeo", "Second-Hand Sun", "Umbrella for Two", "Carpet Galaxy",
]

pub const artists: List<Text> = [
  "Dot Matrix Choir", "Juno Parsnip", "The Spare Keys", "Marlo & the Moths", "Captain Cardigan",
  "The Late Fees", "Ottoline Vex", "Soft Bollard", "The Damp Matches", "Rex Flamingo",
  "Sister Semaphore", "Bus Shelter Five", "Nils Tambourine", "The Small Print", "Opal Turnstile",
  "Teatime Riot", "Lulu Longwave", "The Odd Socks", "Gus Gramophone", "Velcro Sunset",
]
