import icons { Icon }
import widgets/dialog
import widgets/tabs
import widgets/toasts
import widgets/tooltips
import ./screens { Screen }
import ./store
import ./views/compare_screen { CompareScreen }
import ./views/estimates_screen { EstimatesScreen }
import ./views/groups_screen { GroupsScreen }
import ./views/read_screen { ReadScreen }
import ./views/report_screen { ReportScreen }
import ./views/search_screen { SearchScreen }
import ./views/study_menu { ExampleNotice, StudyMenu }
import ./views/welcome { Welcome }

live has_study = not store.study.groups.is_empty()

view Page() {
  <div
    class="app"
    on.keydown={if @has_study and screens.current == :reading { read_screen.press(event) }}
  >
    <header class="top">
      <span class="brand"><Icon name={icons.highlighter}/>"Launch Review Sampler"</span>
      if @has_study {
        <tabs.Tabs
          id="screens"
          aria-label="Screens"
          items={Screen.all}
          selected={screens.current}
          on.select={screens.show(value)}
        >
          view label(screen) { {screen.label} }
        </tabs.Tabs>
        if not store.is_example { <StudyMenu/> }
      }
    </header>
    if store.is_example { <ExampleNotice/> }
    if store.is_loading {
      <main aria-busy="true"></main>
    } else if @has_study {
      <main><tabs.Panel id="screens"><CurrentScreen key={store.edition}/></tabs.Panel></main>
    } else {
      <Welcome/>
    }
    <dialog.ConfirmDialog/>
    <toasts.ToastList/>
    <tooltips.Tooltips/>
  </div>
}

view CurrentScreen() {
  match screens.current {
    :reading => <ReadScreen/>
    :estimates => <EstimatesScreen/>
    :compare => <CompareScreen/>
    :groups => <GroupsScreen/>
    :search => <SearchScreen/>
    :report => <ReportScreen/>
  }
}
