// How figures are written.
import ./disclosure { Tonnes }

pub fn weight(tonnes: Tonnes) -> Text {
  (whole, tenths) = (tonnes.units / 10, tonnes.units % 10)
  if tenths == 0 { "{whole.with_commas()} t" } else { "{whole.with_commas()}.{tenths} t" }
}

expect weight(1_200.0) == "1,200 t" and weight(0.5) == "0.5 t"

// This rounds up, so that a share that's over a limit never looks within it.
pub fn share(part: Tonnes, total: Tonnes) -> Text {
  require total > 0

  tenths = (part.units * 1_000).ceil_div(total.units)
  "{tenths / 10}.{tenths % 10}%"
}

expect share(1.0, 2.0) == "50.0%" and share(5_000.1, 10_000.0) == "50.1%"
