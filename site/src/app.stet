import icons { Icon }
import widgets/dialog
import widgets/tabs
import widgets/toasts
import widgets/tooltips
import ./count_problems { CountProblems }
import ./crowd_panel { CrowdPanel }
import ./desk { Pane }
import ./editor { Editor }
import ./file_menu { FileMenu }
import ./follow_up { FollowUp, PublishedNote }
import ./guidance { NextStep, SmallPrint }
import ./head_counts { HeadCounts }
import ./link_bar { LinkBar }
import ./loose_list { LooseList }
import ./notebook
import ./published { PublishedStories }
import ./saved
import ./source_list { SourceList }
import ./suggestion_list { SuggestionList }
import ./suggestions { Suggestion }
import ./undo_buttons { UndoButtons }
import ./unread_work { UnreadNotice }
import ./wording_dialog { WordingDialog }
import ./wording_tab { WordingTab }

// Erasing is the one step that Undo can't take back.
claim before saved.erase() { dialog.confirm returned true }

claim before desk.start_follow_up() { dialog.confirm returned true }
claim before desk.remove_published(_, _) { dialog.confirm returned true }

// A button only applies a suggestion whose count was drawn along with it.
claim before desk.reword(used) { Suggestion.shown_count(used) called }

view Page() {
  <div class="app" on.keydown={if not event.in_text_field { _ = undo_buttons.press(event) }}>
    <header class="masthead">
      <h1><Icon name={icons.venetian_mask}/>"Unnamed"</h1>
      <p>"How many people could your source be?"</p>
      <div class="tools"><UndoButtons/><FileMenu/></div>
    </header>
    <UnreadNotice/>
    <main class="desk tint-{notebook.tint(desk.shown?.source else 0)}"><Work/><Side/></main>
    <SmallPrint/>
    <CountProblems/>
    <WordingDialog/>
    <dialog.ConfirmDialog/>
    <toasts.ToastList/>
    <tooltips.Tooltips/>
  </div>
}

view Work() {
  <div class="work">
    <tabs.Tabs
      id="panes"
      aria-label="Notebook"
      items={Pane.all}
      selected={desk.pane}
      on.select={desk.open_pane(value)}
    >
      view label(pane) { {pane.label} }
    </tabs.Tabs>
    <tabs.Panel id="panes">
      match desk.pane {
        :story => { <NextStep/><PublishedNote/><LinkBar/><Editor/><FollowUp/> }
        :published => <PublishedStories/>
        :head_counts => <HeadCounts/>
        :wording => <WordingTab/>
      }
    </tabs.Panel>
  </div>
}

view Side() {
  <aside class="side">
    <SourceList/>
    if desk.shown is some(shown) {
      <CrowdPanel shown={shown}/>
      if desk.pane == :story or desk.place != :draft {
        <div class="advice"><SuggestionList shown={shown}/><LooseList/></div>
      }
    }
  </aside>
}
