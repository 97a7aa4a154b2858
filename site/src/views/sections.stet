// The tabs under the overview.
import widgets/tabs
import ../state
import ./ask_next { AskNext }
import ./columns { Columns }
import ./rewrite_list { RewriteList }

table Section | label: Str {
  board       | "Board"
  ask_next    | "Ask next"
  rewrites    | "Rewrites"
}

pub view Sections() {
  var selected = Section.board

  <tabs.Tabs
    id="sections"
    aria-label="Sections"
    items={Section.all}
    selected={@selected}
    on.select={@selected = value}
  >
    view label(section) { <span>{section.label}</span> }
  </tabs.Tabs>
  <tabs.Panel id="sections" class="section">
    match @selected {
      :board => <Columns/>
      :ask_next => <AskNext/>
      :rewrites => <RewriteList/>
    }
  </tabs.Panel>
}
