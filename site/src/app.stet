import uploads
import ./views/masthead { Masthead, Notices }
import ./state/log
import ./views/sidebar { Sidebar }
import ./views/summary { Summary }
import ./views/timeline { Timeline }

view Page() {
  <uploads.DropZone class="app" on.files={masthead.open_first(value)}>
    <Masthead/>
    <main><Notices/><Summary/><Timeline key={log.opened_count}/></main>
    <Sidebar key={log.opened_count}/>
  </uploads.DropZone>
}
