// The fields for a project's settings, whether it's new or being changed.
import editing { Draft }
import ../../share/places { Place }
import ../../share/project { Settings }
import ./layout { Field }

pub view SettingsFields(edit settings: Draft<Settings>) {
  <Field label="Project name" value={edit @settings.name} required/>
  <Field label="Client's company" value={edit @settings.client} required/>
  <div class="pair">
    <PlaceField label="Team's time zone" place={edit @settings.team_place}/>
    <PlaceField label="Client's time zone" place={edit @settings.client_place}/>
  </div>
}

view PlaceField(label: Str, edit place: Draft<Place>) {
  <label>
    {label}
    <select value={edit @place}>
      for choice in Place.all {
        <option value={choice.name}>{choice.label}</option>
      }
    </select>
  </label>
}
