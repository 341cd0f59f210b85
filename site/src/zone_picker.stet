// The field in which a host searches for a time zone.
import editing { Draft }
import text_search
import tzdata
import widgets/combobox

// This is worked out as the page is built, so the zones' rules aren't sent to the browser.
const zone_names: List<Text> = tzdata.names()

// Give it a `name` in a form that's sent by its fields' names, or else a part of the form's
// `draft`. Stet has a select for each. `search` is what's being typed, which may not be a zone.
pub view ZonePicker(
  default_zone: Text,
  name: HtmlName? = none,
  edit draft: Draft<Text?> = Draft<Text?>.blank(),
  edit search: Text = "",
) {
  live options = zones_matching(@search)

  <label>
    "Time zone"
    if name is some(field_name) {
      <combobox.SearchableSelect
        name={field_name}
        initial={as_option(default_zone)}
        options={@options}
        style.width="100%"
        on.search={@search = value}
        required
      />
    } else {
      <combobox.SelectField
        value={edit @draft}
        saved={as_option(default_zone)}
        options={@options}
        style.width="100%"
        on.search={@search = value}
        required
      />
    }
  </label>
}

// A draft keeps its last zone while the field has words that aren't one, so ask this first.
pub fn is_zone_picked(zone_name: Str, search: Str) -> Bool {
  zone_name != "" and (search == "" or search.equals_no_case_ascii(zone_name))
}

fn zones_matching(search: Str) -> List<combobox.Option> {
  words = search.replace("_", " ")
  zone_names.filter(name => text_search.contains(name.replace("_", " "), words)).map(as_option)
}

fn as_option(zone_name: Text) -> combobox.Option {
  combobox.Option { value: zone_name, label: zone_name }
}
