// The tabs under the overview.
import widgets/tabs
import ../state
import ./ask_next { AskNext }
import ./columns { Columns }

table Section | label: Str {
  board       | "Board"
  ask_next    | "Ask next"
}

pub view Sections() {
  var selected = Section.board

  <tabs.Tabs
    id="sections"
    aria-label="Sections"
    items={Section.all}
    selected={@selected}
    on.select={@selected = value}
  >
    view label(section) { {section.label} }
  </tabs.Tabs>
  <tabs.Panel id="sections" class="section">
    match @selected {
      :board => <Columns/>
      :ask_next => <AskNext/>
    }
  </tabs.Panel>
}
