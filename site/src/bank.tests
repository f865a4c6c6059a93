// The owner's plainest road for the page tests. It's one embankment of sand, 2 m high and 10 m
// wide, which buys 28 m³ for each meter.
import ./chainage { Chainage }
import ./project { Project }
import ./survey { River, Station, Survey }

// It has a station at each of the chainages.
pub fn bank(chainages: List<Chainage> = [0, 1000], rivers: List<River> = []) -> Project {
  stations = chainages.map(at => Station { at, ground: 100, road: 102, width: 10, soil: "sand" })
  Project { name: "The bank", survey: Survey { stations }, rivers }
}

// The same as a survey to load.
pub fn bank_survey(from: Int, to: Int) -> Text {
  "chainage,ground,road,width,soil\n{from},100,102,10,sand\n{to},100,102,10,sand"
}
