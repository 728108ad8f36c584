// All of a project's work, in a table.
import icons { Icon }
import locale
import extra/data_table { DataTable, FilterOption, Query }
import ../../share/hours
import ../../share/places { Place }
import ../../src/projects
import ../../src/work_log { ShownStanding, ShownWork }
import ./author_parts { AuthorName }
import ./project_layout { ProjectLayout }
import ./work_menu { WorkMenu }
import ./work_parts { BasisChips, DeletionTime, LoggingTime, StandingBadge, WorkHours, WorkText }

fn columns() -> List<data_table.Column> {
  standings = ShownStanding.all.map(it => FilterOption { value: it.name, label: it.label })
  [
    data_table.column("summary", "Work", cell_class: "wrap"),
    data_table.column("day", "Day"),
    data_table.column("author", "Developer"),
    data_table.column("bases", "Built on", sortable: false, cell_class: "wrap"),
    data_table.column("hours", "Hours", numeric: true),
    data_table.column("standing", "Standing", options: standings),
    data_table.actions_column("Change"),
  ]
}

view WorkScreen(
  project_id: Text,
  edit search: Text = "",
  edit filter: Text = "",
  edit sort: Text = "",
  edit page: Int = 1,
  edit page_size: Int = 25,
) at "/projects/{project_id}/work" in ProjectLayout {
  live project = await Server.projects.open(project_id)
  live found = await Server.work_log.search(project_id, Query {
    search: @search,
    filter: @filter,
    sort: @sort,
    page: @page,
    page_size: @page_size,
  })

  live counted = @found.page.total - @found.deleted_count
  live query = Query {
    search: @search,
    filter: @filter,
    sort: @sort,
    page: @page,
    page_size: @page_size,
  }

  live table = data_table.table(
    @found.page.rows,
    entry => entry.id,
    columns(),
    @query,
    default_sort: "-day",
    server_total: @found.page.total,
    is_loading: @found.page.query != @query,
    on.query: (@search, @filter, @sort, @page, @page_size) = value.parts(),
  )

  <title>"Work · {@project.settings.name}"</title>
  <main class="flow">
    <header>
      <hgroup>
        <h1>"Work"</h1>
        <p>
          "{hours.text(@found.hours)} in {@counted.with_noun("entry", "entries")}"
          if @found.deleted_count > 0 { ", and {@found.deleted_count.with_commas()} deleted" }
        </p>
      </hgroup>
      <div class="row">
        <a class="button" href="/projects/{project_id}/work.csv" download>
          <Icon name={icons.download}/>"Download all"
        </a>
        if @project.may_build {
          <a class="button primary" href="/projects/{project_id}/log-work">
            <Icon name={icons.clock_plus}/>"Log work"
          </a>
        }
      </div>
    </header>
    <DataTable table={@table} label="Work" class="in-pane" empty="No work has been logged yet.">
      view cell(entry, field) {
        <WorkCell
          project_id={project_id}
          team_place={@project.settings.team_place}
          entry={entry}
          field={field}
        />
      }
    </DataTable>
  </main>
}

view WorkCell(project_id: Text, team_place: Place, entry: ShownWork, field: Str) {
  match field {
    "summary" => <div>
      <span class="summary"><WorkText entry={entry} text={entry.details.summary}/></span>
      <LoggingTime entry={entry} team_place={team_place}/>
      <DeletionTime entry={entry}/>
    </div>
    "day" => "{locale.date(entry.details.day)}"
    "author" => <AuthorName author={entry.author}/>
    "bases" => <BasisChips project_id={project_id} bases={entry.bases}/>
    "hours" => <WorkHours entry={entry}/>
    "standing" => <StandingBadge entry={entry}/>
    else => if entry.may_correct { <WorkMenu project_id={project_id} entry={entry}/> }
  }
}
