// Writes out what's in the notebook, for the dancer to read.
import ./beats
import ./steps { Step }
import ./weight { Footwork, Load }

// Writes a step as `define` reads it.
pub fn definition(step: Step) -> Text {
  var line = "{step.name} {footwork_text(step.footwork)}"
  lead_in = step.rhythm.onsets[0]
  if lead_in > 0 { line.add(" rest:{beats.fraction(lead_in)}") }
  for i, sound in step.sounds {
    line.add(" {sound}:{beats.fraction(step.rhythm.time_after(i))}")
  }

  line
}

fn footwork_text(footwork: Footwork) -> Text {
  takes_any = Load.all.all(load => footwork.needs.has(load))
  needs: Text = if takes_any { "any" } else { footwork.needs.map(load => load.name).join(",") }
  "{needs} -> {footwork.leaves?.name else "same"}"
}
