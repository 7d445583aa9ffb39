import ./girder { Girder }
import ./space { Heading, Level, Square }

pub fn at(name: Str) -> Square { Square.from_name(name) else panic("not a square") }

pub fn girder_at(middle: Str, level: Level, facing: Heading) -> Girder {
  Girder { middle: at(middle), level, facing }
}

pub fn load_at(middle: Str, level: Level, facing: Heading) -> Girder {
  Girder { middle: at(middle), level, facing, is_load: true }
}
