// A model of the printed text: what the summary, the refusals and the warnings should say. It calls
// nothing of the program's.

// A length as the plan's sentences give it.
pub fn mm(microns: Int) -> Text {
  fraction = "{(microns % 1000).zero_pad(3)}"
  places = if microns % 10 != 0 { 3 } else if microns % 100 != 0 { 2 } else { 1 }
  if microns % 1000 == 0 { "{microns / 1000}" } else { "{microns / 1000}.{fraction[..places]}" }
}
