import icons { Icon }
import ../rules/sheet { Sheet }
import ../words/events
import ./event_dialog { EventDialog }

pub view EventLog(sheet: Sheet) {
  var is_adding = false
  var editing: Int? = none

  <section>
    <header>
      <h2>"Storms and pruning"</h2>
      <button on.click={@is_adding = true}>
        <Icon name={icons.plus}/>"Log a storm or pruning"
      </button>
    </header>
    if sheet.season.events.is_empty() {
      <p class="muted">
        "None logged. They explain falling counts, and take lost branches out of the sample."
      </p>
    }
    <ul class="list events">
      for (id, logged) in sheet.season.events_by_date() key id {
        <li>
          <Icon name={if logged.kind == :storm { icons.cloud_rain_wind } else { icons.scissors }}/>
          <div>
            <span>{events.title(logged)}</span><small>{events.detail(sheet.season, logged)}</small>
          </div>
          <button
            class="ghost icon small"
            aria-label="Edit {events.title(logged)}"
            on.click={@editing = id}
          >
            <Icon name={icons.pencil}/>
          </button>
        </li>
      }
    </ul>
    if @is_adding {
      <EventDialog sheet={sheet} on.close={@is_adding = false}/>
    }
    if @editing is some(id) {
      <EventDialog
        key={id}
        sheet={sheet}
        id={id}
        edited={copy sheet.season.events.get(id)}
        on.close={@editing = none}
      />
    }
  </section>
}
