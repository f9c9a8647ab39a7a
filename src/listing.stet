// The samples that a suite's file lists.
import json { Json }

// A sample's name is also part of its log's.
pub type SampleName = Text
  where is_sample_name(it), "has to be 1 to 100 ASCII letters, digits, dots, dashes or underscores"

pub type CommandLine = List<Text> where it.size > 0, "can't be empty"
pub type TimeoutSeconds = F64 where it >= 1.0, "must be at least 1"

// A file's path from the top of a sandbox.
pub type KeptPath = Text
  where is_kept_path(it), "can't be empty, start or end with a slash, or have a .. part"

pub data Listed {
  name: SampleName,
  command: CommandLine,
  regions: List<Text> = [],
  timeout_seconds: TimeoutSeconds? = none,
  keep: List<KeptPath> = [],
}

data Listing { samples: List<Listed> } where samples.size > 0, "there are no samples"

pub Listed is Json
Listing is Json

pub data RepeatedName { name: Text }

RepeatedName is Shown {
  fn text(self) -> LogLine { "two samples are named {@name}" }
}

fn is_sample_name(name: Str) -> Bool {
  1 <= name.size <= 100
    and name.bytes.all(byte => byte is 'a'..='z' | 'A'..='Z' | '0'..='9' | '.' | '-' | '_')
}

fn is_kept_path(path: Str) -> Bool {
  not (path.is_empty() or path.starts_with("/") or path.ends_with("/") or path.split('/').has(".."))
}

pub fn parse(source: [u8]) -> List<Listed> {
  // Otherwise two samples would share a log, and their results couldn't be told apart.
  claim if succeeds {
    every later in 0..result.size {
      every earlier in 0..later { result[earlier].name != result[later].name }
    }
  }

  samples = json.decode_strict<Listing>(source).samples
  var names = Set<Text>()
  for sample in samples {
    if not names.add(sample.name) { fail RepeatedName { name: sample.name } }
  }

  samples
}

pub fn Listed.limit(self, usual: Duration) -> Duration {
  seconds = @timeout_seconds else return usual

  // Only tens of thousands of years are too long for a Duration.
  Duration.from_float_seconds(seconds) else forever
}
