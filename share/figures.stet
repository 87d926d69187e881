// How figures are written.
import ./disclosure { Tonnes }

pub fn weight(tonnes: Tonnes) -> Text {
  (whole, tenths) = (tonnes.units / 10, tonnes.units % 10)
  if tenths == 0 { "{whole.with_commas()} t" } else { "{whole.with_commas()}.{tenths} t" }
}

expect weight(1_200.0) == "1,200 t" and weight(0.5) == "0.5 t"
