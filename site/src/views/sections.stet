// The tabs under the overview.
import widgets/tabs
import ../state
import ../navigation { Section }
import ./file_list { FileList }
import ../wording { counted }
import ./aliases { Aliases }
import ./ask_next { AskNext }
import ./lanes { Lanes }
import ./rewrite_list { RewriteList }

pub view Sections() {
  <tabs.Tabs
    id="sections"
    aria-label="Sections"
    items={Section.all}
    selected={navigation.section}
    on.select={navigation.show(value)}
  >
    view label(section) {
      <span>{section.label}</span>
      if section == :aliases { <AliasBadge/> }
    }
  </tabs.Tabs>
  <tabs.Panel id="sections" class="section">
    match navigation.section {
      :board => <Lanes/>
      :ask_next => <AskNext/>
      :files => <FileList/>
      :rewrites => <RewriteList/>
      :aliases => <Aliases/>
    }
  </tabs.Panel>
}

view AliasBadge() {
  if not state.conflicts.is_empty() {
    <span class="badge danger">{counted(state.conflicts.size, "conflict")}</span>
  } else if not state.lookalikes.is_empty() {
    <span class="badge">"{state.lookalikes.size}" <span class="wide-only">" to check"</span></span>
  }
}
