// The form that describes a new server. The results follow it as it's typed.
import widgets/combobox { MultiSelect, Option }
import ./desk
import ./holds
import ./draft { Draft, Field }
import ./floor { rack_name }
import ./marks { is_understood, typed_rival }
import ./order { max_count }
import ./presets { Preset }

pub view ServerForm() {
  <section class="server-form" aria-labelledby="form-title">
    <h2 id="form-title">"New server"</h2>
    <div class="segmented" role="group" aria-label="Start from">
      for preset in Preset.all {
        <button
          class="small"
          aria-pressed={desk.draft.numbers == Draft(preset.server()).numbers}
          on.click={desk.start_from(preset)}
        >
          {preset.label}
        </button>
      }
    </div>
    <NameField/>
    <OrderFields/>
    <div class="fields">
      for field in [Field.height, :depth, :weight, :draw] { <FigureField field={field}/> }
    </div>
    <fieldset>
      <legend>"Network cables"</legend>
      <div class="fields three">
        for field in [Field.copper, :fiber, :reach] { <FigureField field={field}/> }
      </div>
    </fieldset>
    <ApartField key={desk.times_filled}/>
  </section>
}

view NameField() {
  live problem = desk.draft.name_problem(holds.hall)

  <div class="field">
    <label for="name">"Name"</label>
    <input
      id="name"
      autocomplete="off"
      autocapitalize="none"
      spellcheck="false"
      aria-invalid={@problem is not none}
      aria-describedby="name-problem"
      value={desk.draft.name}
      on.input={desk.set_name(value)}
    />
    if @problem is some(message) { <small id="name-problem" class="problem">{message}</small> }
  </div>
}

view OrderFields() {
  live is_twin = desk.draft.is_twin()

  <div class="fields order">
    <NumberField
      id="count"
      label="How many"
      typed={desk.draft.how_many}
      is_wrong={desk.draft.count() is none}
      advice="{ask_for_number(1, max_count)}."
      on.type={desk.set_how_many(value)}
    />
    <NumberField
      id="limit"
      label="Most lost with one rack"
      placeholder="No limit"
      disabled={@is_twin}
      typed={if @is_twin { "1" } else { desk.draft.most_lost }}
      is_wrong={desk.draft.is_limit_wrong()}
      advice="{ask_for_number(1, max_count)}, or leave it blank."
      hint={if @is_twin { "Twins are all kept apart." } else { none }}
      on.type={desk.set_most_lost(value)}
    />
  </div>
}

view FigureField(field: Field) {
  <NumberField
    id="field-{field.name}"
    label={field.label}
    unit={field.unit}
    typed={desk.draft.numbers[Int(field)]}
    is_wrong={desk.draft.number(field) is none}
    advice="{ask_for_number(field.least, field.most)}."
    on.type={desk.set_number(field, value)}
  />
}

fn ask_for_number(least: Int, most: Int) -> Text {
  "Use a whole number from {least} to {most.with_commas()}"
}

// The advice shows while the field is wrong, and any hint shows otherwise.
view NumberField(
  id: HtmlName,
  label: Str,
  typed: Str,
  is_wrong: Bool,
  advice: Str,
  unit: Str? = none,
  hint: Str? = none,
  on.type: Text,
  ...input,
) {
  <div class="field">
    <label for={id}>{label}</label>
    <div class={if unit is none { "unitless" } else { "input" }}>
      <input
        id={id}
        inputmode="numeric"
        autocomplete="off"
        aria-invalid={is_wrong}
        aria-describedby="unit-{id} note-{id}"
        value={typed}
        on.input={on.type(value)}
        ...
      />
      if unit is some(symbol) { <span id="unit-{id}">{symbol}</span> }
    </div>
    if is_wrong {
      <small id="note-{id}" class="problem">{advice}</small>
    } else if hint is some(message) {
      <small id="note-{id}" class="muted">{message}</small>
    }
  </div>
}

view ApartField() {
  live named = typed_rival(desk.rival_query, holds.hall)
  live is_unmatched = not is_understood(desk.rival_query, holds.hall)

  <div class="field">
    <label for="apart">"Keep apart from"</label>
    <MultiSelect
      id="apart"
      placeholder="Find a machine"
      no_options={
        if @named is some(name) {
          "{name} is already marked."
        } else {
          "No other machine has that name."
        }
      }
      chosen={desk.draft.marks.names.map(name => option_for(name))}
      options={desk.draft.marks.suggestions(desk.rival_query, holds.hall)
        .map(name => option_for(name))}
      on.search={desk.set_rival_query(value)}
      on.change={desk.set_apart_from(value.map(option => option.value))}
    >
      view row(option) { <Located name={option.value}/> }
      view chip(option) { <Located name={option.value}/> }
    </MultiSelect>
    if @is_unmatched {
      <small class="unmatched">
        "“{desk.rival_query.trim()}” doesn't count until you pick a machine."
      </small>
    } else {
      <small class="muted">
        "They'll never depend on the same rack, for its slots or for its switch."
      </small>
    }
  </div>
}

view Located(name: Str) {
  <span>"{name} " <small class="muted">{whereabouts(name)}</small></span>
}

fn whereabouts(name: Str) -> Text {
  machine =
    holds.hall.machines.first_where(it => it.server.name == name) else return "not in the hall"
  "in {rack_name(machine.rack)}"
}

fn option_for(name: Str) -> Option { Option { value: name, label: name } }
