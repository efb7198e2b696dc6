import json { Json }
import ./examples { Example }
import ./heights_file { read_heights }
import ./rules/marks { Marks }
import ./rules/profile { Profile }
import ./units { Unit }

pub data Upload { name: Text, text: Text, station_unit: Unit, height_unit: Unit }
pub Upload is Json

// Where a route comes from. This is what the browser keeps between visits.
pub type Source = example(Example) | upload(Upload)
pub Source is Json

// `problem` is why a route that was saved would be refused today.
pub data Route { source: Source, name: Text, profile: Profile, problem: Text? = none }

// The marks that a route comes with.
pub fn Route.own_marks(self) -> Marks {
  if @source is :example(example) { example.marks() } else { Marks() }
}

pub fn example_route(example: Example) -> Route {
  Route { source: :example(example), name: example.title, profile: example.profile() }
}

pub fn Source.route(self, checks_commas: Bool = true) -> Route {
  match self {
    :example(example) => example_route(example)
    :upload(upload) => Route {
      source: self,
      name: if upload.name.is_blank() { "Unnamed route" } else { upload.name.trim() },
      profile: read_heights(
        upload.text,
        upload.station_unit,
        upload.height_unit,
        checks_commas: checks_commas,
      ),
    }
  }
}

// A route that was saved before commas were checked still opens, and is read as it was then.
pub fn Source.reopened(self) -> Route {
  @route() catch problem {
    Route { ..@route(checks_commas: false), problem: problem.message }
  }
}
