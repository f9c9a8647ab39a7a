// The table that `sandpool status` prints.
import unicode
import ./pool { Sighting }

pub fn format(sightings: [Sighting]) -> Text {
  var rows: List<List<Text>> = [["Sandbox", "State", "Regions"]]
  for seen in sightings {
    regions = seen.record.regions.map(loaded => copy loaded.name).sorted()
    rows.push(["{seen.number}", describe_state(seen), regions.join(" ")])
  }

  unicode.format_table(rows, [])
}

fn describe_state(seen: Sighting) -> Text {
  match (seen.is_free, seen.record.state) {
    (true, :clean) => "free"
    (true, :changing) => "abandoned"
    (true, :lent(run)) => "abandoned by {run.sample}"
    (false, :clean | :changing) => "being prepared"
    (false, :lent(run)) => "lent to {run.sample}"
  }
}
