import icons { Icon }
import widgets/tooltips
import ./crowd_panel { CrowdPanel }
import ./desk
import ./editor { Editor }
import ./link_bar { LinkBar }
import ./loose_list { LooseList }
import ./source_list { SourceList }
import ./suggestion_list { SuggestionList }
import ./undo_buttons { UndoButtons }

view Page() {
  <div class="app" on.keydown={if not event.in_text_field { _ = undo_buttons.press(event) }}>
    <header class="masthead">
      <h1><Icon name={icons.venetian_mask}/>"Unnamed"</h1>
      <p>"How many people could your source be?"</p>
      <div class="tools"><UndoButtons/></div>
    </header>
    <main class="desk">
      <div class="work"><LinkBar/><Editor/></div>
      <aside class="side tint-{(desk.shown?.source else 0) % 6}">
        <SourceList/>
        if desk.shown is some(shown) { <CrowdPanel shown={shown}/> }
        <div class="advice">
          if desk.shown is some(shown) { <SuggestionList shown={shown}/> }
          <LooseList/>
        </div>
      </aside>
    </main>
    <tooltips.Tooltips/>
  </div>
}
