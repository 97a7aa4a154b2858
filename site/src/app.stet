// A board that tracks contributors' answers to a license change.
import widgets/tooltips
import ./state
import ./views/overview { Overview }
import ./views/columns { Columns }

view Page() {
  <main class="page">
    <h1>{state.project.title}</h1>
    <Overview/>
    <Columns/>
    <tooltips.Tooltips/>
  </main>
}
