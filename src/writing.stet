// Writes the farm's own offer lines, which carry no price.
import printf { replace_control_chars }
import ./entries { read_entries }
import ./farm { Farm }
import ./measures { short_text }
import ./offer { Offer }
import ./unreadable { Unreadable }

// Fails if the line would read back as anything else, as it could if one of the farm's names
// happened to span two of its parts.
pub fn offer_line(farm: Farm, offer: Offer) -> Text {
  // What's read back has to be what's printed, and the report prints no tab or control character.
  line = replace_control_chars(parts_of(offer).join(" ").words().list().join(" "))
  if read_entries(farm, line) is [entry] and entry.reading == :offer(offer) { return line }
  fail Unreadable { reason: "the farm's abbreviations would change the meaning of \"{line}\"" }
}

fn parts_of(offer: Offer) -> List<Text> {
  var parts: List<Text> = [offer.cut.code, offer.grade.code()]

  // The unit is written even if it's the usual one, since the buyer doesn't have the farm's file.
  if offer.count_unit is some(unit) { parts.push("per {unit.name}") }

  packing = offer.packing
  if packing.pack is some(pack) {
    parts.push("{pack.blocks}x{short_text(pack.quantity)}{pack.unit.name}")
  }

  for term in packing.terms { parts.push(term.code) }
  if packing.glaze > 0 or packing.counted is :glazed {
    parts.push("{short_text(packing.glaze)}% glaze")
  }

  if packing.weighed is :deglazed { parts.push("net weight") }
  if packing.counted is :glazed { parts.push("frozen count") }
  parts
}
