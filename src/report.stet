// Puts what the program prints into words.
import ./design { Design }
import ./drawing
import ./proportions { Proportions }

pub fn describe_design(asked: Proportions, design: Design) -> Text {
  junctions = design.junction_count().with_noun("junction")
  returning = design.round - design.proportions.total
  returns = if returning == 0 { "None" } else { "In all, {returning}/{design.round}" }

  """
    A marble run for {asked.text()}, with {junctions}

    {drawing.draw(design)}
    Each ○ is a junction with four exits. Beside each outlet is its share of the
    launches from the top. {returns} of them go back to be launched again.

    """
}
