import json { Json }
import ./examples { Example }
import ./heights_file { read_heights }
import ./rules/profile { Profile }
import ./units { Unit }

pub data Upload { name: Text, text: Text, station_unit: Unit, height_unit: Unit }
pub Upload is Json

// Where a route comes from. This is what the browser keeps between visits.
pub type Source = example(Example) | upload(Upload)
pub Source is Json

pub data Route { name: Text, profile: Profile, is_example: Bool }

pub fn example_route(example: Example) -> Route {
  Route { name: example.title, profile: example.profile(), is_example: true }
}

pub fn Source.route(self) -> Route {
  match self {
    :example(example) => example_route(example)
    :upload(upload) => Route {
      name: if upload.name.is_blank() { "Unnamed route" } else { upload.name.trim() },
      profile: read_heights(upload.text, upload.station_unit, upload.height_unit),
      is_example: false,
    }
  }
}
