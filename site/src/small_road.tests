// A road for the page tests, which is simple enough to work out by hand. It's 10 m wide, its banks
// are upright, and it's 2 m above or below the ground, so each meter of it has 20 m³. Where it
// changes between two stations 20 m apart, there's a wedge of 100 m³ on either side.
//
//   0+000 to 0+100   peat      2,000 dug
//   0+100 to 0+410   sand      6,100 dug, which packs to 5,490
//   0+410 to 0+990             11,400 needed
//   1+000            the river Tarn, with no bridge yet
//   0+990 to 1+200   rock      4,100 dug, of which 100 is sand on the near bank
import test_tabs { BrowserTab }
import ./page_helpers { open_project }
import ./project { Project }
import ./survey { Height, River, Station, Survey }
import ./volumes { Slopes }

fn station(at: Int, ground: Height, soil: Str) -> Station {
  Station { at, ground, road: 100, width: 10, soil }
}

pub fn small_project() -> Project {
  stations: List<Station> = [
    station(0, 102, "peat"),
    station(100, 102, "sand"),
    station(400, 102, "sand"),
    station(420, 98, "sand"),
    station(980, 98, "sand"),
    station(1000, 102, "rock"),
    station(1200, 102, "rock"),
  ]
  Project {
    name: "Small road",
    survey: Survey { stations },
    rivers: [River { name: "Tarn", at: 1000 }],
    slopes: Slopes { cutting: 0, embankment: 0 },
    reach: 1000,
  }
}

pub fn open_small_road() -> BrowserTab { open_project(small_project()) }
