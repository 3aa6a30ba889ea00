// A form that ends with a shot's puppets. The field for those is only to be had from here, so no
// form can lose a name that's still typed in it.
import editing { Draft }
import text_search
import widgets/combobox { MultiSelect, Option }
import ../../src/puppets
import ./controls { FormButtons }

// `children` are the other fields, and `cast` is part of the draft that the form `edits`.
pub view CastForm(
  edit cast: Draft<List<Text>>,
  shows_cast: Bool = true,
  submit: Str,
  children: view(),
  on.cancel,
  ...form,
) {
  live picker = cast_picker(@cast.value() else [], on.change: @cast.set(value))

  // The form can be sent from inside the field. This runs before the caller's `on.submit` reads the
  // draft.
  <form on.submit={@picker.keep_typed()} ...>
    children()
    if shows_cast { <CastField picker={@picker}/> }
    <FormButtons submit={submit} on.cancel={on.cancel()}/>
  </form>
}

helper cast_picker(ids: List<Text>, on.change: List<Text>) {
  live labels = Server.puppets.labels()
  pub live all = (@labels else []).map(puppet => Option { value: puppet.id, label: puppet.name })
  var typed = ""

  // Enter picks the first of these.
  pub live offered = @all
    .filter(option => text_search.contains(option.label, @typed.trim()))
    .sorted_by(option => not is_called(option, @typed))

  // What was entered keeps its chip even if it isn't listed, so that it can be taken out.
  var entered: List<Option> = []
  live known = @all + @entered
  pub live chosen = ids.filter_map(id => @known.first_where(option => option.value == id))

  pub fn search(text: Str) { @typed = text }

  pub fn choose(options: List<Option>) {
    @entered = options
    on.change(options.map(option => option.value))
  }

  // The field drops what wasn't picked from its list, and the shot would then wear nothing. A name
  // that isn't a puppet's is kept too, so the server refuses the shot until it's put right.
  pub fn keep_typed() {
    if @typed.is_blank() { return }
    entry = @all.first_where(option => is_called(option, @typed))
      else Option { value: @typed, label: @typed }
    if ids.has(entry.value) { return }
    on.change(ids + [entry.value])
    @entered.push(entry)
  }
}

view CastField(picker: cast_picker) {
  <div class="field">
    <label for="cast">"Puppets in the shot"</label>
    <MultiSelect
      id="cast"
      chosen={picker.chosen}
      options={picker.offered}
      on.search={picker.search(value)}
      on.change={picker.choose(value)}
      on.blur={picker.keep_typed()}
    >
      view chip(option) {
        {option.label}
        if not picker.all.has(option) { <span class="danger">" (not listed)"</span> }
      }
    </MultiSelect>
  </div>
}

fn is_called(puppet: Option, name: Str) -> Bool {
  text_search.equals_no_case(puppet.label.trim(), name.trim())
}
