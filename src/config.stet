// What the pool's owner declares in pool.json.
import json { Json }

// A region's name is also the name of its folder in a sandbox.
pub type RegionName = Text where is_folder_name(it), "has to be usable as a folder's name"

pub type SandboxCount = Int where it >= 1

pub data Region {
  name: RegionName,
  load: Text,  // a shell command that fills its working folder
  load_seconds: u32,
  remove_seconds: u32 = 0,
}

pub data Config { sandboxes: SandboxCount, regions: List<Region> }
  where has_distinct_names(regions), "two regions have the same name"

pub Region is Json
pub Config is Json

pub data BadFile { file: Text, cause: json.Error }

BadFile is Shown {
  fn text(self) -> LogLine { "{@file}: {@cause}" }
}

pub data UnknownRegion { name: Text }

UnknownRegion is Shown {
  fn text(self) -> LogLine { "pool.json has no region named {@name}" }
}

fn is_folder_name(name: Str) -> Bool {
  1 <= name.size <= 255 and name != "." and name != ".." and not name.has('/') and not name.has(0)
}

fn has_distinct_names(regions: [Region]) -> Bool {
  Set.of(regions.map(region => copy region.name)).size == regions.size
}

// A misspelled field is refused, since it could otherwise turn into a cost of 0.
pub fn parse(source: [u8]) -> Config { json.decode_strict<Config>(source) }

// Returns the regions with these names, each once, in the order that they were declared.
pub fn Config.select(self, names: [Text]) -> List<Region> {
  claim fails == any name in names {
    every region in @regions { region.name != name }
  }

  claim if succeeds {
    every region: Region {
      result.has(region) == (@regions.has(region) and names.has(region.name))
    }
  }

  for name in names {
    if not @regions.any(region => region.name == name) { fail UnknownRegion { name } }
  }

  @regions.filter(region => names.has(region.name))
}
