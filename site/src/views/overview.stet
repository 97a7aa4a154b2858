// How much of the product is cleared, in all and by component.
import ../rules/clearance { ComponentReport, total_tally }
import ../rules/mosaic { Tile, mosaic_of }
import ../rules/tally { Tally }
import ../state
import ../navigation
import ../details
import ../wording { counted }
import ./parts { StatusLabel }

const components_at_first = 14

table Share   | label: Str {
  agreed      | "Agreed"
  rewritten   | "Rewritten"
  waiting     | "Waiting"
  unreachable | "Unreachable"
  refused     | "Refused"
}

fn lines_in(tally: Tally, share: Share) -> Int {
  match share {
    :agreed => tally.agreed
    :rewritten => tally.rewritten
    :waiting => tally.waiting
    :unreachable => tally.unreachable
    :refused => tally.refused
  }
}

pub view Overview() {
  var shows_all = false

  live count = state.components.size

  <section class="overview" aria-label="Clearance">
    <Progress/>
    <ul class="components">
      for component in state.components.first_items(
        if @shows_all { @count } else { components_at_first }
      )
          key component.name {
        <Component report={component}/>
      }
    </ul>
    if @count > components_at_first {
      <button class="ghost small" on.click={@shows_all = not @shows_all}>
        if @shows_all { "Show only the largest components" } else { "Show all {@count} components" }
      </button>
    }
  </section>
}

view Progress() {
  live tally = total_tally(state.files)
  live files = state.files.count(file => file.status == :cleared)
  live components = state.components.count(component => component.status == :cleared)

  <div class="figures">
    <p class="headline">
      <strong>"{@components} of {counted(state.components.size, "component")} cleared"</strong>
      " "
      <span>"{@files.with_commas()} of {counted(state.files.size, "file")}"</span>
    </p>
    <ul class="legend" aria-label="Lines">
      <li>"{counted(@tally.total(), "line")}:"</li>
      for share in Share.all {
        <li class="dot is-{share.name}">
          "{share.label} " <b>{lines_in(@tally, share).with_commas()}</b>
        </li>
      }
    </ul>
  </div>
  <div class="bar" aria-hidden="true">
    for share in Share.all {
      lines = lines_in(@tally, share)
      if lines > 0 {
        <div class="is-{share.name}" style.flex-grow="{lines}"></div>
      }
    }
  </div>
}

view Component(report: ComponentReport) {
  <li class="component is-{report.status.name}">
    <h2>
      <button class="plain name" on.click={navigation.show_component(report.name)}>
        {report.name}
      </button>
    </h2>
    <span class="percent" data-tip="Lines that are agreed or rewritten">
      "{report.tally.percent_covered()}%"
    </span>
    <div class="mosaic" aria-hidden="true">
      for at, tile in mosaic_of(report.files) key at { <FileTile tile={tile}/> }
    </div>
    <StatusLabel status={report.status}/>
    <small>{outlook(report)}</small>
  </li>
}

fn outlook(report: ComponentReport) -> Text {
  match report.status {
    :cleared => counted(report.tally.total(), "line")
    :cheap | :waiting => "{counted(report.tally.open(), "line")} to go"
    :blocked => "{counted(report.tally.refused + report.tally.unreachable, "line")} stuck"
  }
}

view FileTile(tile: Tile) {
  live name = match tile.content {
    :file(path) => path
    :smaller_files(count) => counted(count, "smaller file")
  }

  <div
    class="tile is-{tile.status.name}"
    role="presentation"
    class.faded={
      navigation.lit_paths is some(lit) and tile.content is :file(path) and not lit.has(path)
    }
    class.opens={tile.content is :file(_)}
    data-tip="{@name} · {counted(tile.lines, "line")} · {tile.status.label}"
    style.left="{tile.area.x}%"
    style.top="{tile.area.y}%"
    style.width="{tile.area.width}%"
    style.height="{tile.area.height}%"
    on.click={if tile.content is :file(path) { details.open(:file(path)) }}
  >
    <span>
      {if tile.content is :file(path) { base_name(path) } else { @name }}
    </span>
  </div>
}

fn base_name(path: Str) -> Text { path.cut_last('/').1 else path }
