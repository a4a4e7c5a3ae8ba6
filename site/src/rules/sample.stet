// The dossier that a first visit opens with. The painting, the people and the documents are
// invented.
import ./dossier { Dossier, Painting }
import ./evidence { DateVerb, Fact }
import ./period { Period }
import ./typed_period

pub fn ferry() -> Dossier {
  build() catch _ { panic("the sample has a fact that makes no sense") }
}

fn dates(typed: Str) -> Period {
  typed_period.parse(typed) else panic("the sample has a bad date")
}

fn dated(clip: Int, verb: DateVerb, typed: Str) -> Fact { :dated(clip, verb, dates(typed)) }

fn build() -> Dossier {
  var file = Dossier(Painting {
    title: "The Ferry at Dusk",
    artist: "Hélène Marchais",
    details: "Oil on canvas, 61 × 82 cm. An invented example.",
  })

  marchais = file.add_clip("Hélène Marchais", :artist)
  harcourt = file.add_clip("Sir Edmund Harcourt", :purchase)
  clara = file.add_clip("Clara Lindauer", :purchase)
  ernst = file.add_clip("Ernst Lindauer", :inheritance)
  amsler = file.add_clip("Walter Amsler", :acquisition)
  whitlock = file.add_clip("Whitlock family", :purchase)

  studio = file.add_clip("Marchais studio", :possession)
  northgate = file.add_clip("Northgate Gallery", :loan)
  household = file.add_clip("Lindauer household", :possession)
  kranz = file.add_clip("Spedition Kranz", :storage)
  kunsthalle = file.add_clip("Kunsthalle Seefeld", :loan)
  whitlock_house = file.add_clip("Whitlock household", :possession)
  museum = file.add_clip("Lake Museum", :loan, is_temporary: true)

  paris = file.add_clip("Paris", :location)
  london = file.add_clip("London", :location)
  vienna = file.add_clip("Vienna", :location)
  zurich = file.add_clip("Zürich", :location)
  boston = file.add_clip("Boston", :location)
  chicago = file.add_clip("Chicago", :location, is_temporary: true)

  _ = file.add_source(
    "The artist's account book",
    "“Le Bac, finished 3 October 1874. Sold to Sir E. Harcourt, and sent to London.”",
    [
      :made(dates("3 October 1874")),
      dated(marchais, :began, "3 October 1874"),
      :linked(marchais, :passed_to, harcourt),
      dated(harcourt, :began, "12 March 1881"),
      :linked(studio, :began_with, marchais),
      :linked(paris, :began_with, marchais),
      :linked(studio, :ended_with, paris),
      dated(paris, :ended, "April 1881"),
      :linked(paris, :passed_to, london),
    ],
  )
  _ = file.add_source(
    "Northgate Gallery catalogue, 1895",
    "No. 47, “lent by Sir Edmund Harcourt”.",
    [
      dated(northgate, :began, "4 May 1895"), dated(northgate, :ended, "27 July 1895"),
      :linked(northgate, :within, harcourt), :linked(northgate, :within, london),
    ],
  )
  _ = file.add_source(
    "Undated letter from Clara Lindauer",
    "“I have bought the Ferry from Sir Edmund himself, and it comes from London this week.”",
    [
      :linked(harcourt, :passed_to, clara), :linked(london, :passed_to, vienna),
      :linked(vienna, :began_during, clara), :linked(household, :began_with, vienna),
    ],
  )
  _ = file.add_source(
    "Will of Clara Lindauer, 1921",
    "“To my son Ernst, the French river picture in the dining room.”",
    [dated(clara, :seen, "9 June 1921"), dated(household, :seen, "9 June 1921")],
  )
  _ = file.add_source("Probate file, Vienna, 1926", "", [
    dated(clara, :ended, "17 February 1926"),
    :linked(clara, :passed_to, ernst),
  ])
  _ = file.add_source(
    "Warehouse receipt, 1936",
    "One crate, collected from the flat of Dr Ernst Lindauer.",
    [
      dated(kranz, :began, "2 October 1936"), :linked(kranz, :began_during, ernst),
      :linked(household, :passed_to, kranz), :linked(kranz, :within, vienna),
    ],
  )
  _ = file.add_source(
    "Kunsthalle Seefeld loan register",
    "On long loan from W. Amsler. It doesn't say where he got it.",
    [
      dated(kunsthalle, :began, "April 1951"), dated(kunsthalle, :ended, "1962"),
      :linked(kunsthalle, :within, amsler), :linked(kunsthalle, :within, zurich),
    ],
  )
  _ = file.add_source(
    "Amsler sale, Zürich, 1968",
    "Lot 112. The auctioneer's copy names the buyer.",
    [:linked(amsler, :passed_to, whitlock), dated(whitlock, :began, "21 November 1968")],
  )
  _ = file.add_source(
    "Whitlock family papers",
    "A customs entry of 1969, and insurance schedules up to 2026.",
    [
      :linked(zurich, :passed_to, boston),
      dated(boston, :began, "February 1969"),
      :linked(whitlock_house, :began_with, boston),
      dated(whitlock, :seen, "2026"),
      dated(whitlock_house, :seen, "2026"),
      dated(boston, :seen, "2026"),
    ],
  )
  _ = file.add_source("Lake Museum catalogue, 1994", "No. 18, “private collection, Boston”.", [
    dated(museum, :began, "17 September 1994"),
    dated(museum, :ended, "23 April 1995"),
    :linked(chicago, :began_with, museum),
    :linked(chicago, :ended_with, museum),
  ])

  // These two are left for the visitor to try. One tightens the chain, and the other breaks it.
  inventory = file.add_source(
    "Harcourt House inventory, 1908",
    "“Morning room: Marchais, a ferry.”",
    [dated(harcourt, :seen, "1908")],
  )
  memoir = file.add_source(
    "A dealer's memoir, 1957",
    "“Frau Lindauer bought it in 1893, as I well remember.”",
    [dated(clara, :began, "1893")],
  )
  file.set_aside(inventory, true)
  file.set_aside(memoir, true)
  file
}
