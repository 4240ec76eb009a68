// The lines that tell a handheld what to show.
import ./site { Site }

pub fn site_map(site: Site) -> Text {
  var lines = ""
  for space in site.spaces {
    kind: Text = match space.kind {
      :kennel => "kennel {space.capacity}"
      :passage => "passage {space.capacity}"
      :yard(dogs_per_handler) => "yard {space.capacity} {dogs_per_handler}"
      :outside => continue
    }

    lines.add("SPACE {space.name} {kind}\n")
  }

  for name, gate in site.gates {
    lines.add("GATE {name} {site.name_of(gate.one_side)} {site.name_of(gate.other_side)}\n")
  }

  lines
}
