// The server that's being placed, and what the search makes of it.
import ./draft { Draft, Field, free_name }
import ./presets { Preset, first_example }
import ./ranking
import ./sample_hall { sample_hall }

pub live hall = sample_hall

pub var draft = Draft(first_example)

pub live server = @draft.server(@hall)
pub live offers = if @server is some(wanted) { ranking.ranked_offers(@hall, wanted) } else { [] }
pub live finalists = ranking.finalists(@offers)

pub fn set_name(name: Str) { @draft.name = name }

pub fn set_number(field: Field, typed: Str) { @draft.numbers[Int(field)] = typed }

pub fn set_apart_from(names: List<Text>) { @draft.apart_from = names }

pub fn start_from(preset: Preset) {
  @draft = Draft(preset.server())
  @draft.name = free_name(@draft.name, @hall)
}
